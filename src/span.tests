import ./samples { Small, Thin }

data SmallSpan { low: Small, length: Thin }

fn SmallSpan.span(self) -> Span { Span { low: @low, high: @low + @length } }

test "the gaps are what no cover has, in as few spans as possible" (
  whole: SmallSpan,
  drawn: List<SmallSpan>,
) {
  covers = drawn.map(small => small.span())
  gaps = whole.span().gaps(covers)
  for at in -1..25 {
    is_gap = whole.span().has(at) and not covers.any(cover => cover.has(at))
    expect gaps.any(gap => gap.has(at)) == is_gap
  }

  for i in 1..gaps.size { expect gaps[i - 1].high + 1 < gaps[i].low }
}
