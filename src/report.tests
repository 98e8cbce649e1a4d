import ./samples { pose }

test "a move is named by where it goes, as the robot sees it" {
  route = [
    pose(0, 0, :north),
    pose(0, 5, :north),
    pose(-3, 5, :north),
    pose(-3, 5, :west),
    pose(4, 5, :west),
    pose(4, 6, :west),
    pose(4, 6, :south),
    pose(6, 6, :south),
  ]
  expect directions(route, "") == """
    start at (0, 0) facing north
    drive forward 5 mm to (0, 5)
    slide left 3 mm to (-3, 5)
    turn to face west
    drive backward 7 mm to (4, 5)
    slide right 1 mm to (4, 6)
    turn to face south
    slide left 2 mm to (6, 6)

    """
}
