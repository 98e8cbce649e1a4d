import ./samples { SmallRect, points_of, rect }

test "rectangles meet if they share a point" (a: SmallRect, b: SmallRect) {
  expect a.rect().meets(b.rect()) == points_of(a.rect()).any(point => b.rect().has(point))
}

test "each point outside a hole is in exactly one piece" (hole: SmallRect) {
  whole = rect(3, 3, 12, 12)
  if not whole.meets(hole.rect()) { return }

  pieces = whole.without(hole.rect())
  for point in points_of(whole.grown(1, 1)) {
    is_left = whole.has(point) and not hole.rect().has(point)
    expect pieces.count(piece => piece.has(point)) == if is_left { 1 } else { 0 }
  }
}

test "each point is in exactly one half" (small: SmallRect) {
  whole = small.rect()
  for point in points_of(whole.grown(1, 1)) {
    expect whole.halves().count(half => half.has(point)) == if whole.has(point) { 1 } else { 0 }
  }
}

expect rect(0, 0, 4, 4).nearest_to(Point { x: 9, y: 2 }) == Point { x: 4, y: 2 }
expect Point { x: -1, y: 2 }.distance_to(Point { x: 2, y: -2 }) == 7
