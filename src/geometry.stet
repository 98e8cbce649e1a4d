// Points and upright rectangles, in whole millimeters. x grows to the east, and y to the north.

pub data Point { x: Int, y: Int }

// A rectangle includes its edges, so it may be as thin as a line or as small as a point.
pub data Rect { west: Int, south: Int, east: Int, north: Int } where west <= east and south <= north

// A thousand kilometers. Within this, a squared distance always fits in an Int.
pub const max_millimeters = 1_000_000_000

pub fn Point.is_in_range(self) -> Bool {
  -max_millimeters <= @x <= max_millimeters and -max_millimeters <= @y <= max_millimeters
}

pub spec fn Rect.is_in_range(self) -> Bool {
  -max_millimeters <= min(@west, @south) and max(@east, @north) <= max_millimeters
}

pub spec fn are_in_range(rects: [Rect]) -> Bool {
  every rect in rects { rect.is_in_range() }
}

// The length of a trip that follows the axes.
pub spec fn millimeters_between(a: Point, b: Point) -> Int {
  max(a.x - b.x, b.x - a.x) + max(a.y - b.y, b.y - a.y)
}

pub fn Point.distance_to(self, other: Point) -> Int {
  proved require @is_in_range(), other.is_in_range()
  claim never panics
  claim result == millimeters_between(self, other)

  (@x - other.x).abs() + (@y - other.y).abs()
}

// The smallest rectangle that has both points.
pub fn Rect.spanning(a: Point, b: Point) -> Rect {
  Rect { west: min(a.x, b.x), south: min(a.y, b.y), east: max(a.x, b.x), north: max(a.y, b.y) }
}

pub fn Rect.has(self, point: Point) -> Bool {
  @west <= point.x <= @east and @south <= point.y <= @north
}

pub fn Rect.encloses(self, other: Rect) -> Bool {
  @west <= other.west and other.east <= @east and @south <= other.south and other.north <= @north
}

// Whether the two share a point, even if they only touch.
pub fn Rect.meets(self, other: Rect) -> Bool {
  @west <= other.east and other.west <= @east and @south <= other.north and other.south <= @north
}

// Every cut makes this smaller, which is why cutting comes to an end.
pub spec fn Rect.width_plus_depth(self) -> Int { @east - @west + @north - @south }

pub fn Rect.center(self) -> Point {
  claim @has(result)

  Point { x: @west + (@east - @west) / 2, y: @south + (@north - @south) / 2 }
}

pub fn Rect.nearest_to(self, point: Point) -> Point {
  claim @has(result)

  Point { x: point.x.clamp(@west, @east), y: point.y.clamp(@south, @north) }
}

// Moves the west and east edges out by `dx`, and the other two by `dy`.
pub fn Rect.grown(self, dx: Int, dy: Int) -> Rect {
  require dx >= 0, dy >= 0

  Rect { west: @west - dx, south: @south - dy, east: @east + dx, north: @north + dy }
}

// The smallest rectangle that encloses both.
pub fn Rect.hull(self, other: Rect) -> Rect {
  Rect {
    west: min(@west, other.west),
    south: min(@south, other.south),
    east: max(@east, other.east),
    north: max(@north, other.north),
  }
}

pub fn Rect.intersection(self, other: Rect) -> Rect {
  require @meets(other)
  claim every point: Point { result.has(point) == (@has(point) and other.has(point)) }

  Rect {
    west: max(@west, other.west),
    south: max(@south, other.south),
    east: min(@east, other.east),
    north: min(@north, other.north),
  }
}

// Cuts what lies outside `hole` into at most four rectangles.
pub fn Rect.without(self, hole: Rect) -> List<Rect> {
  require @meets(hole)
  claim every piece in result { @encloses(piece) and not piece.meets(hole) }
  claim every piece in result { piece.width_plus_depth() < @width_plus_depth() }
  claim every point: Point {
    if @has(point) and not hole.has(point) {
      any piece in result { piece.has(point) }
    }
  }

  cut = @intersection(hole)
  var pieces = List<Rect>()
  if @west < cut.west { pieces.push(Rect { ..self, east: cut.west - 1 }) }
  if cut.east < @east { pieces.push(Rect { ..self, west: cut.east + 1 }) }
  if @south < cut.south {
    pieces.push(Rect { ..cut, south: @south, north: cut.south - 1 })
  }

  if cut.north < @north {
    pieces.push(Rect { ..cut, south: cut.north + 1, north: @north })
  }

  pieces
}

// Cuts the rectangle across its longer side. A single point stays whole.
pub fn Rect.halves(self) -> List<Rect> {
  middle = @center()
  if @east - @west > @north - @south {
    [Rect { ..self, east: middle.x }, Rect { ..self, west: middle.x + 1 }]
  } else if @north > @south {
    [Rect { ..self, north: middle.y }, Rect { ..self, south: middle.y + 1 }]
  } else {
    [self]
  }
}
