import ./samples { rect }

const long_load = Footprint { front: 4, back: 4, left: 1, right: 1 }

fn room_with_post() -> Room { Room.new(rect(0, 0, 40, 20), [rect(20, 10, 20, 10)]) }

fn can_stand(x: Int, y: Int, heading: Heading) -> Bool {
  room_with_post().can_stand(long_load, Pose { at: Point { x, y }, heading })
}

test "a robot may not touch a wall, or be beyond one" {
  expect can_stand(5, 2, :east) and can_stand(35, 18, :east)
  expect not can_stand(4, 2, :east) and not can_stand(5, 1, :east)
  expect not can_stand(36, 18, :east) and not can_stand(35, 19, :east)
  expect not can_stand(100, 100, :east)
}

test "whether a robot fits depends on its heading" {
  expect can_stand(18, 10, :north) and not can_stand(18, 10, :east)
}

test "a path is blocked by a post between its ends" {
  expect not room_with_post().is_clear_along(long_load, :east, rect(5, 11, 35, 11))
  expect room_with_post().is_clear_along(long_load, :east, rect(5, 12, 35, 12))
}

test "a turn needs the circle, and not the square around it" {
  circle = Circle.around(long_load)
  expect room_with_post().can_turn(circle, Point { x: 17, y: 7 })
  expect not room_with_post().can_turn(circle, Point { x: 16, y: 9 })
  expect not room_with_post().can_turn(circle, Point { x: 4, y: 10 })
}
