import ./geometry { max_millimeters }
import ./samples { rect }

const origin = Point { x: 0, y: 0 }

test "a circle that only touches is blocked" {
  circle = Circle.around(Footprint { front: 400, back: 100, left: 200, right: 300 })
  expect circle.meets(origin, rect(500, -10, 600, 10))
  expect not circle.meets(origin, rect(501, -10, 600, 10))
  expect circle.meets(origin, rect(-900, -900, -300, -400))
  expect not circle.meets(origin, rect(-900, -900, -301, -400))
}

test "the test is exact where floats would round" {
  far = max_millimeters
  circle = Circle.around(Footprint { front: far, back: 0, left: 0, right: 0 })
  expect circle.meets(origin, rect(far, 0, far, 0))
  expect not circle.meets(origin, rect(far, 1, far, 1))
}

test "the longest distance doesn't overflow" {
  far = max_millimeters
  circle = Circle.around(Footprint { front: far, back: far, left: far, right: far })
  expect not circle.meets(Point { x: -far, y: -far }, rect(far, far, far, far))
}
