import ./samples { SmallFootprint, SmallRect, points_of, rect, small_room }

test "an empty floor has one area for each heading that fits" {
  room = Room.new(rect(0, 0, 10, 100), [])
  expect free_areas(room, Footprint { front: 8, back: 2, left: 3, right: 1 }) == [
    FreeArea { rect: rect(4, 3, 8, 91), heading: :north },
    FreeArea { rect: rect(2, 9, 6, 97), heading: :south },
  ]
}

test "a pose is in one area if the robot can stand there, and otherwise in none" (
  obstacles: List<SmallRect>,
  load: SmallFootprint,
  heading: Heading,
) {
  room = small_room(obstacles)
  areas = free_areas(room, load.footprint())
  for at in points_of(room.floor.grown(1, 1)) {
    pose = Pose { at, heading }
    expected = if room.can_stand(load.footprint(), pose) { 1 } else { 0 }
    expect areas.count(area => area.has(pose)) == expected
  }
}
