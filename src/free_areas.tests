import ./samples { SmallFootprint, SmallRect, points_of, rect, small_room }

test "an empty floor has one area for each heading that fits" {
  room = Room.new(rect(0, 0, 10, 100), [])
  expect free_areas(room, Footprint { front: 8, back: 2, left: 3, right: 1 }) == [
    FreeArea { rect: rect(4, 3, 8, 91), heading: :north },
    FreeArea { rect: rect(2, 9, 6, 97), heading: :south },
  ]
}

test "a pose is in one area if the robot can stand there, and otherwise in none" (
  obstacles: List<SmallRect>,
  load: SmallFootprint,
  heading: Heading,
) {
  room = small_room(obstacles)
  areas = free_areas(room, load.footprint())
  for at in points_of(room.floor.grown(1, 1)) {
    pose = Pose { at, heading }
    expected = if room.can_stand(load.footprint(), pose) { 1 } else { 0 }
    expect areas.count(area => area.has(pose)) == expected
  }
}

const pallet = Footprint { front: 1200, back: 500, left: 600, right: 550 }

// Square rooms, one inside another, with a door in the middle of each one's south wall.
fn nested_rooms(count: Int, pitch: Int) -> List<Rect> {
  var walls = List<Rect>()
  for i in 1..=count {
    half = i * pitch
    walls.extend([
      rect(-half, -half, -half, half),
      rect(half, -half, half, half),
      rect(-half, half, half, half),
      rect(-half, -half, -pitch / 3, -half),
      rect(pitch / 3, -half, half, -half),
    ])
  }

  walls
}

// The search's time and memory grow with the number of areas.
fn areas_per_obstacle(obstacles: [Rect]) -> Int {
  var floor = obstacles[0]
  for obstacle in obstacles { floor = floor.hull(obstacle) }
  free_areas(Room.new(floor.grown(5000, 5000), obstacles), pallet).size / obstacles.size
}

// A dozen for each heading.
const most_areas_per_obstacle = 48

test "rooms inside rooms don't shred the floor" {
  expect areas_per_obstacle(nested_rooms(1000, 4000)) <= most_areas_per_obstacle
}
