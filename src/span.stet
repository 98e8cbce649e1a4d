// Ranges of whole millimeters along one axis.

// A span includes both of its ends.
pub data Span { low: Int, high: Int } where low <= high

pub fn Span.has(self, at: Int) -> Bool { @low <= at <= @high }

pub fn Span.meets(self, other: Span) -> Bool { @low <= other.high and other.low <= @high }

pub fn Span.nearest_to(self, at: Int) -> Int { at.clamp(@low, @high) }

// How far `at` is from the span's nearest end, or 0 if it's inside.
pub fn Span.distance_to(self, at: Int) -> Int { (@nearest_to(at) - at).abs() }

// The parts of this span that are in none of `covers`, from low to high.
pub fn Span.gaps(self, take covers: List<Span>) -> List<Span> {
  covers.sort_by(cover => cover.low)
  var gaps = List<Span>(), from = @low
  for cover in covers {
    if cover.low > @high { break }
    if cover.low > from { gaps.push(Span { low: from, high: cover.low - 1 }) }
    if cover.high >= @high { return gaps }
    from = max(from, cover.high + 1)
  }

  gaps.push(Span { low: from, high: @high })
  gaps
}
