import ./samples { SmallRect, points_of, rect }

fn expect_same_as_scan(rects: [Rect], area: Rect) {
  found = RectIndex.new(copy rects).meeting(area).map(i => rects[i])
  expect found == rects.filter(each_rect => each_rect.meets(area))
}

test "finds what a scan finds" (rects: List<SmallRect>, area: SmallRect) {
  expect_same_as_scan(rects.map(small => small.rect()), area.rect())
}

test "finds what a scan finds, through several levels" (area: SmallRect) {
  tiles = points_of(rect(-5, -5, 20, 20)).map(point => Rect.spanning(point, point).grown(1, 0))
  expect_same_as_scan(tiles.sorted_by(z_order), area.rect())
}

test "finds a rectangle where it now is, after it's replaced" (moved: SmallRect, area: SmallRect) {
  var rects = List.filled_by(100, i => rect(i % 10, i / 10, i % 10 + 1, i / 10))
  var index = RectIndex.new(rects)
  for at in [0, 7, 8, 63, 99] {
    rects[at] = moved.rect()
    index.replace(at, moved.rect())
    expect index.meeting(area.rect()).map(i => rects[i])
      == rects.filter(other => other.meets(area.rect()))
  }
}
