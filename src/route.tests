import ./samples { pose, rect }

const long_load = Footprint { front: 4, back: 4, left: 1, right: 1 }
const start = pose(5, 5, :east)

fn room_with_rack() -> Room { Room.new(rect(0, 0, 40, 30), [rect(20, 0, 22, 10)]) }

fn can_follow_with(rest: [Pose]) -> Bool {
  can_follow(room_with_rack(), long_load, start, [start] + rest)
}

test "a route may go around a rack, and turn in the open" {
  expect can_follow_with([])
  expect can_follow_with([pose(5, 12, :east), pose(30, 12, :east), pose(30, 12, :south)])
}

test "a route may not cross a rack, cut a corner, or turn in a tight place or on the move" {
  expect not can_follow_with([pose(30, 5, :east)])
  expect not can_follow_with([pose(6, 6, :east)])
  expect not can_follow_with([pose(5, 4, :east), pose(5, 4, :west)])
  expect not can_follow_with([pose(5, 6, :north)])
}

test "a route begins at the start, where the robot has to fit" {
  expect not can_follow(room_with_rack(), long_load, start, [])
  expect not can_follow(room_with_rack(), long_load, start, [pose(6, 5, :east)])
  expect not can_follow(room_with_rack(), long_load, pose(4, 5, :east), [pose(4, 5, :east)])
}

test "straightening leaves only the corners and turns that are needed" {
  waypoints = [
    start,
    pose(9, 8, :east),
    pose(14, 12, :east),
    pose(25, 12, :east),
    pose(30, 12, :east),
    pose(30, 12, :south),
    pose(30, 9, :south),
    pose(30, 6, :south),
  ]
  expect straightened(room_with_rack(), long_load, waypoints)
    == [start, pose(5, 12, :east), pose(30, 12, :east), pose(30, 12, :south), pose(30, 6, :south)]
}

test "a turn moves to where it lets the robot drive forward" {
  waypoints = [start, pose(9, 12, :north), pose(9, 20, :north)]
  expect straightened(room_with_rack(), long_load, waypoints)
    == [start, pose(9, 5, :east), pose(9, 5, :north), pose(9, 20, :north)]
}

test "a needless trip out and back is dropped" {
  waypoints = [pose(30, 12, :south), pose(30, 20, :south), pose(30, 6, :south)]
  expect straightened(room_with_rack(), long_load, waypoints)
    == [pose(30, 12, :south), pose(30, 6, :south)]
}

test "a straight run becomes one move, however many waypoints it has" {
  room = Room.new(rect(0, 0, 2000, 30), [])
  waypoints = List.filled_by(1000, i => pose(5 + i, 5 + i % 2, :east)) + [pose(1500, 5, :east)]
  expect straightened(room, long_load, waypoints) == [start, pose(1500, 5, :east)]
}

test "driving and turning aren't sliding, but a millimeter to either side is" {
  expect not has_slide([start, pose(2, 5, :east), pose(2, 5, :north), pose(2, 9, :north)])
  expect has_slide([start, pose(9, 5, :east), pose(9, each(4, 6), :east)])
  expect has_slide([start, pose(5, 5, :south), pose(each(4, 6), 5, :south)])
}
