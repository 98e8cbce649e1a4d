import ./geometry { Point }
import ./robot { Pose }
import ./samples { SmallFootprint, SmallRect, points_of, rect, small_room }

test "a post splits only the lanes that it blocks" {
  room = Room.new(rect(0, 0, 100, 20), [rect(50, 10, 50, 10)])
  found = corridors(room, Footprint { front: 8, back: 2, left: 3, right: 1 }, :east)
  expect found.map(strip => strip.rect())
    == [rect(3, 7, 41, 11), rect(3, 2, 91, 6), rect(3, 12, 91, 16), rect(53, 7, 91, 11)]
}

test "each free pose is in one corridor, along with the free poses ahead and behind" (
  obstacles: List<SmallRect>,
  load: SmallFootprint,
  heading: Heading,
) {
  room = small_room(obstacles)
  found = corridors(room, load.footprint(), heading)
  (dx, dy) = if heading is :east | :west { (1, 0) } else { (0, 1) }
  for at in points_of(room.floor.grown(1, 1)) {
    (pose, next) =
      (Pose { at, heading }, Pose { at: Point { x: at.x + dx, y: at.y + dy }, heading })
    holders = found.filter(strip => strip.has(pose))
    expect holders.size == if room.can_stand(load.footprint(), pose) { 1 } else { 0 }
    for strip in holders {
      expect strip.has(next) == room.can_stand(load.footprint(), next)
    }
  }
}
