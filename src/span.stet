// Ranges of whole millimeters along one axis.

import ./geometry { max_millimeters }

// A span includes both of its ends.
pub data Span { low: Int, high: Int } where low <= high

pub spec fn Span.is_in_range(self) -> Bool { -max_millimeters <= @low and @high <= max_millimeters }

pub spec fn Span.count(self) -> Int { @high - @low + 1 }

pub spec fn Span.encloses(self, other: Span) -> Bool { @low <= other.low and other.high <= @high }

pub spec fn is_covered(at: Int, spans: [Span]) -> Bool {
  any span in spans { span.has(at) }
}

pub fn Span.has(self, at: Int) -> Bool { @low <= at <= @high }

pub fn Span.meets(self, other: Span) -> Bool { @low <= other.high and other.low <= @high }

pub fn Span.nearest_to(self, at: Int) -> Int { at.clamp(@low, @high) }

// How far `at` is from the span's nearest end, or 0 if it's inside.
pub fn Span.distance_to(self, at: Int) -> Int {
  proved require @is_in_range(), -max_millimeters <= at <= max_millimeters

  (@nearest_to(at) - at).abs()
}

// The parts of this span that are in none of `covers`, from low to high.
pub fn Span.gaps(self, take covers: List<Span>) -> List<Span> {
  claim never panics
  claim every gap in result { @encloses(gap) }
  claim every at: Int {
    is_covered(at, result) == (@has(at) and not is_covered(at, old covers))
  }

  claim result.sum(gap => gap.count())
      + (if (old covers).any(cover => @meets(cover)) { 1 } else { 0 })
    <= @count()

  covers.sort_by(cover => cover.low)
  var gaps = List<Span>(), from = @low
  for done, cover in covers {
    invariant @has(from), every gap in gaps { @low <= gap.low and gap.high < from }
    invariant every i in 0..done { covers[i].high < from }
    invariant every at: Int {
      is_covered(at, gaps) == (@low <= at < from and not is_covered(at, covers))
    }

    invariant gaps.sum(gap => gap.count()) + (if from > @low { 1 } else { 0 }) <= from - @low

    if cover.low > @high { break }
    if cover.low > from { gaps.push(Span { low: from, high: cover.low - 1 }) }
    if cover.high >= @high { return gaps }
    from = max(from, cover.high + 1)
  }

  gaps.push(Span { low: from, high: @high })
  gaps
}
