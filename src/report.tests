import ./robot { Footprint }
import ./samples { pose, rect }

test "a move is named by where it goes, as the robot sees it" {
  route = [
    pose(0, 0, :north),
    pose(0, 5, :north),
    pose(-3, 5, :north),
    pose(-3, 5, :west),
    pose(4, 5, :west),
    pose(4, 6, :west),
    pose(4, 6, :south),
    pose(6, 6, :south),
  ]
  expect directions(route, "") == """
    start at (0, 0) facing north
    drive forward 5 mm to (0, 5)
    slide left 3 mm to (-3, 5)
    turn to face west
    drive backward 7 mm to (4, 5)
    slide right 1 mm to (4, 6)
    turn to face south
    slide left 2 mm to (6, 6)

    """
}

test "a load doesn't fit at a station only if it fits at none of its stops" {
  // A fence closes off the east end, where the load fits up to x = 96.
  room = Room.new(rect(0, 0, 100, 20), [rect(50, 0, 50, 20)])
  footprint = Footprint { front: 3, back: 1, left: 1, right: 1 }
  plan = Plan.new(room, footprint, :sliding, pose(10, 10, :east), [])
  dock = Goal { at: Point { x: 100, y: 10 }, heading: :east }
  expect why_unreachable(plan, Goal { ..dock, stop_short: 3 }, none) == :blocked_station
  expect why_unreachable(plan, Goal { ..dock, stop_short: 4 }, none) == :no_route
  expect why_unreachable(plan, Goal { ..dock, stop_short: 50 }, none) == :no_route
}

test "a load that fits only on the far side of a fence doesn't fit at the station" {
  room = Room.new(rect(0, 0, 100, 20), [rect(97, 0, 97, 20)])
  footprint = Footprint { front: 3, back: 1, left: 1, right: 1 }
  plan = Plan.new(room, footprint, :sliding, pose(10, 10, :east), [])
  dock = Goal { at: Point { x: 100, y: 10 }, heading: :east, stop_short: 50 }
  expect why_unreachable(plan, dock, none) == :blocked_station
}
