// The circle that a footprint stays inside while it turns. Its radius is seldom a whole number, so
// only the radius's square is kept, and every test compares squares.
import ./geometry { Point, Rect, max_millimeters }
import ./robot { Footprint, Heading, Pose, offset }

pub type Circle { pub readonly radius_squared: Int } where radius_squared >= 0
  claim @radius_squared <= 2 * max_millimeters * max_millimeters

// The smallest circle about the pivot that encloses the footprint.
pub fn Circle.around(footprint: Footprint) -> Circle {
  claim result.radius_squared == farthest_corner_squared(footprint)

  along = max(footprint.front, footprint.back)
  across = max(footprint.left, footprint.right)
  Circle { radius_squared: along * along + across * across }
}

pub spec fn length_squared(dx: Int, dy: Int) -> Int { dx * dx + dy * dy }

pub spec fn farthest_corner_squared(footprint: Footprint) -> Int {
  max(
    max(
      length_squared(footprint.front, footprint.left),
      length_squared(footprint.front, footprint.right),
    ),
    max(
      length_squared(footprint.back, footprint.left),
      length_squared(footprint.back, footprint.right),
    ),
  )
}

pub spec fn Circle.touches(self, center: Point, obstacle: Rect) -> Bool {
  opaque
  length_squared(
    offset(center.x, obstacle.west, obstacle.east),
    offset(center.y, obstacle.south, obstacle.north),
  ) <= @radius_squared
}

// How far apart a point and a rectangle are along each axis.
fn gaps(point: Point, obstacle: Rect) -> (Int, Int) {
  nearest = obstacle.nearest_to(point)
  ((nearest.x - point.x).abs(), (nearest.y - point.y).abs())
}

pub fn Circle.meets(self, center: Point, obstacle: Rect) -> Bool {
  proved require center.is_in_range(), obstacle.is_in_range()
  claim never panics
  claim result == @touches(center, obstacle)

  (dx, dy) = gaps(center, obstacle)
  dx * dx + dy * dy <= @radius_squared
}

// Whether the circle touches the obstacle from all of `centers`, as it does if it touches from
// their corners.
pub fn Circle.meets_from_all(self, centers: Rect, obstacle: Rect) -> Bool {
  proved require centers.is_in_range(), obstacle.is_in_range()
  claim never panics
  claim if result {
    every center: Point {
      if centers.has(center) { @touches(center, obstacle) }
    }
  } by {
    corner = Point {
      x: if obstacle.west - centers.west > centers.east - obstacle.east {
        centers.west
      } else {
        centers.east
      },
      y: if obstacle.south - centers.south > centers.north - obstacle.north {
        centers.south
      } else {
        centers.north
      },
    }

    prove @touches(corner, obstacle)
    prove every center: Point {
      if centers.has(center) { @touches(center, obstacle) }
    } by {
      shorter_sides(
        offset(center.x, obstacle.west, obstacle.east),
        offset(center.y, obstacle.south, obstacle.north),
        offset(corner.x, obstacle.west, obstacle.east),
        offset(corner.y, obstacle.south, obstacle.north),
      )
    }
  }

  [centers.west, centers.east].all(x => {
    [centers.south, centers.north].all(y => @meets(Point { x, y }, obstacle))
  })
}

// A rectangle that meets every obstacle that the circle touches from any of `centers`.
pub fn Circle.bounds(self, centers: Rect) -> Rect {
  proved require centers.is_in_range()
  claim never panics
  claim every center: Point, obstacle: Rect {
    if centers.has(center) and @touches(center, obstacle) { result.meets(obstacle) }
  }

  radius = @radius_squared.isqrt()
  prove every center: Point, obstacle: Rect {
    if centers.has(center) and @touches(center, obstacle) {
      centers.grown(radius, radius).meets(obstacle)
    }
  } by {
    sides_within_radius(
      offset(center.x, obstacle.west, obstacle.east),
      offset(center.y, obstacle.south, obstacle.north),
      radius,
    )
  }

  centers.grown(radius, radius)
}

// Given one center from which the circle touches the obstacle, returns a rectangle of such centers.
// They all make up a rounded rectangle, and this is the part that reaches farthest on `center`'s
// side.
pub fn Circle.blocked_around(self, center: Point, obstacle: Rect) -> Rect {
  proved require center.is_in_range(), obstacle.is_in_range(), @touches(center, obstacle)
  claim never panics
  claim result.has(center)
  claim every other: Point {
    if result.has(other) { @touches(other, obstacle) }
  }

  (dx, dy) = gaps(center, obstacle)
  prove length_squared(dx, dy) <= @radius_squared
  (x_reach, y_reach) = if dx >= dy { (@half_chord(dy), dy) } else { (dx, @half_chord(dx)) }
  prove every other: Point {
    if obstacle.grown(x_reach, y_reach).has(other) { @touches(other, obstacle) }
  } by {
    shorter_sides(
      offset(other.x, obstacle.west, obstacle.east),
      offset(other.y, obstacle.south, obstacle.north),
      x_reach,
      y_reach,
    )
  }

  obstacle.grown(x_reach, y_reach)
}

// How far the circle reaches to each side along a line that's `distance` from its center.
pub fn Circle.half_chord(self, distance: Int) -> Int {
  proved require length_squared(0, distance) <= @radius_squared
  claim never panics
  claim length_squared(result, distance) <= @radius_squared
  claim every along: Int {
    if length_squared(along, distance) <= @radius_squared { along <= result }
  }

  (@radius_squared - distance * distance).isqrt()
}

// Whatever its angle, a footprint that turns inside a clear circle touches no point of the
// obstacle. Turning keeps a part's distance from the pivot, so it's enough that every point of the
// obstacle is farther away than every part. Both are measured in 1/scale mm, to cover fractions of
// a millimeter.
pub proof fn no_angle_touches(
  footprint: Footprint,
  circle: Circle,
  pivot: Point,
  obstacle: Rect,
  scale: Int,
  part: Point,
  point: Point,
) {
  require circle.radius_squared == farthest_corner_squared(footprint)
  require not circle.touches(pivot, obstacle), scale >= 1
  require -footprint.back * scale <= part.x <= footprint.front * scale
  require -footprint.right * scale <= part.y <= footprint.left * scale
  require obstacle.west * scale <= point.x <= obstacle.east * scale
  require obstacle.south * scale <= point.y <= obstacle.north * scale
  claim length_squared(part.x, part.y)
    < length_squared(point.x - pivot.x * scale, point.y - pivot.y * scale)

  along = max(footprint.front, footprint.back)
  across = max(footprint.left, footprint.right)
  dx = offset(pivot.x, obstacle.west, obstacle.east)
  dy = offset(pivot.y, obstacle.south, obstacle.north)
  shorter_sides(part.x, part.y, along * scale, across * scale)
  scaling_keeps_order(along, across, dx, dy, scale)
  shorter_sides(dx * scale, dy * scale, point.x - pivot.x * scale, point.y - pivot.y * scale)
}

proof fn shorter_sides(dx: Int, dy: Int, longer_dx: Int, longer_dy: Int) {
  require max(dx, -dx) <= max(longer_dx, -longer_dx), max(dy, -dy) <= max(longer_dy, -longer_dy)
  claim length_squared(dx, dy) <= length_squared(longer_dx, longer_dy)
}

proof fn sides_within_radius(dx: Int, dy: Int, radius: Int) {
  require radius >= 0, length_squared(dx, dy) < (radius + 1) * (radius + 1)
  claim -radius <= dx <= radius, -radius <= dy <= radius
}

proof fn scaling_keeps_order(a: Int, b: Int, c: Int, d: Int, scale: Int) {
  require length_squared(a, b) < length_squared(c, d), scale >= 1
  claim length_squared(a * scale, b * scale) < length_squared(c * scale, d * scale)
}
