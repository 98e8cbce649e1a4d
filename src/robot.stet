// The loaded robot's shape, and when it touches one obstacle, standing or turning.
import ./geometry { Point, Rect, max_millimeters }

pub type Extent = Int where 0 <= it <= max_millimeters

// How far the robot and its load reach from the pivot, which is the point that it turns about.
pub data Footprint { front: Extent, back: Extent, left: Extent, right: Extent }

// Every robot drives forward and backward, and turns on the spot. Some also slide sideways.
pub type Motion = sliding | driving_only

// In counterclockwise order, so the next one is always a quarter turn to the left.
pub type Heading = east | north | west | south

pub table Heading.opposite(self) -> Heading {
  :east  => :west
  :north => :south
  :west  => :east
  :south => :north
}

// Where the pivot is, and which way the front points.
pub data Pose { at: Point, heading: Heading }

// How far ahead of the robot, and how far to its left, is the point that's `dx` to the east of its
// pivot and `dy` to the north.
pub spec fn as_seen(heading: Heading, dx: Int, dy: Int) -> (Int, Int) {
  match heading {
    :east => (dx, dy)
    :north => (dy, -dx)
    :west => (-dx, -dy)
    :south => (-dy, dx)
  }
}

pub spec fn Footprint.covers(self, heading: Heading, dx: Int, dy: Int) -> Bool {
  (ahead, leftward) = as_seen(heading, dx, dy)
  -@back <= ahead <= @front and -@right <= leftward <= @left
}

// The step from `at` to the nearest number in `low..=high`.
pub spec fn offset(at: Int, low: Int, high: Int) -> Int {
  if at < low { low - at } else if at > high { high - at } else { 0 }
}

// Whether the footprint covers the obstacle's nearest point. If not, it covers none of them, as
// `no_point_is_covered` shows.
pub spec fn Footprint.touches(self, pose: Pose, obstacle: Rect) -> Bool {
  @covers(
    pose.heading,
    offset(pose.at.x, obstacle.west, obstacle.east),
    offset(pose.at.y, obstacle.south, obstacle.north),
  )
}

pub proof fn no_point_is_covered(footprint: Footprint, pose: Pose, obstacle: Rect, point: Point) {
  require not footprint.touches(pose, obstacle), obstacle.has(point)
  claim not footprint.covers(pose.heading, point.x - pose.at.x, point.y - pose.at.y)
}

// The footprint's outline with its pivot at the origin.
pub fn Footprint.outline(self, heading: Heading) -> Rect {
  match heading {
    :east => Rect { west: -@back, south: -@right, east: @front, north: @left }
    :north => Rect { west: -@left, south: -@back, east: @right, north: @front }
    :west => Rect { west: -@front, south: -@left, east: @back, north: @right }
    :south => Rect { west: -@right, south: -@front, east: @left, north: @back }
  }
}

// Grows an obstacle into the area where the pivot may not be.
pub fn Footprint.forbidden_area(self, heading: Heading, obstacle: Rect) -> Rect {
  claim every at: Point { result.has(at) == @touches(Pose { at, heading }, obstacle) }

  outline = @outline(heading)
  Rect {
    west: obstacle.west - outline.east,
    south: obstacle.south - outline.north,
    east: obstacle.east - outline.west,
    north: obstacle.north - outline.south,
  }
}

// All the floor that the footprint passes over while its pivot is somewhere in `path`.
pub fn Footprint.swept_area(self, heading: Heading, path: Rect) -> Rect {
  // It's no larger than that: from somewhere on the path, the footprint touches whatever it meets.
  claim every obstacle: Rect {
    at = path.nearest_to(Point { x: obstacle.west, y: obstacle.south })
    if result.meets(obstacle) { @touches(Pose { at, heading }, obstacle) }
  }

  outline = @outline(heading)
  Rect {
    west: path.west + outline.west,
    south: path.south + outline.south,
    east: path.east + outline.east,
    north: path.north + outline.north,
  }
}
