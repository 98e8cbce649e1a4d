import ./samples { SmallRect, points_of, rect }

const lopsided = Footprint { front: 4, back: 1, left: 3, right: 2 }

test "the outline turns with the heading" {
  expect lopsided.outline(:east) == rect(-1, -2, 4, 3)
  expect lopsided.outline(:north) == rect(-3, -1, 2, 4)
  expect lopsided.outline(:west) == rect(-4, -3, 1, 2)
  expect lopsided.outline(:south) == rect(-2, -4, 3, 1)
}

test "the pivot is forbidden just where the footprint would meet the obstacle" (
  obstacle: SmallRect,
  heading: Heading,
) {
  forbidden = lopsided.forbidden_area(heading, obstacle.rect())
  for at in points_of(obstacle.rect().grown(6, 6)) {
    under_robot = lopsided.swept_area(heading, Rect.spanning(at, at))
    expect forbidden.has(at) == under_robot.meets(obstacle.rect())
  }
}
