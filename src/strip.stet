// A robot that can't slide stays in its lane, which is the line that its pivot drives along. A lane
// is named by its y if the robot faces east or west, and otherwise by its x. The other coordinate
// is the robot's place along the lane.
import ./geometry { Point, Rect }
import ./robot { Heading, Pose }
import ./span { Span }

// The same stretch of some neighboring lanes, for one heading.
pub data Strip { heading: Heading, lanes: Span, stretch: Span }

pub spec fn lane_of(heading: Heading, at: Point) -> Int {
  if heading is :north | :south { at.x } else { at.y }
}

pub spec fn place_of(heading: Heading, at: Point) -> Int {
  if heading is :north | :south { at.y } else { at.x }
}

pub spec fn point_at(heading: Heading, lane: Int, place: Int) -> Point {
  if heading is :north | :south { Point { x: lane, y: place } } else { Point { x: place, y: lane } }
}

pub spec fn Strip.is_in_range(self) -> Bool { @lanes.is_in_range() and @stretch.is_in_range() }

pub spec fn is_held(pose: Pose, strips: [Strip]) -> Bool {
  any strip in strips { strip.has(pose) }
}

// Swaps x and y where that's needed to make x the lane and y the place. Doing it twice undoes it.
pub fn upright(heading: Heading, rect: Rect) -> Rect {
  match heading {
    :north | :south => rect
    :east | :west => Rect { west: rect.south, south: rect.west, east: rect.north, north: rect.east }
  }
}

pub fn Strip.of_upright(heading: Heading, rect: Rect) -> Strip {
  Strip {
    heading,
    lanes: Span { low: rect.west, high: rect.east },
    stretch: Span { low: rect.south, high: rect.north },
  }
}

pub fn Strip.of(heading: Heading, rect: Rect) -> Strip {
  Strip.of_upright(heading, upright(heading, rect))
}

pub fn Strip.rect(self) -> Rect {
  upright(@heading, Rect {
    west: @lanes.low,
    south: @stretch.low,
    east: @lanes.high,
    north: @stretch.high,
  })
}

pub fn Strip.has(self, pose: Pose) -> Bool { @heading == pose.heading and @rect().has(pose.at) }

// The same stretch of just the lane that `at` is in.
pub fn Strip.lane_through(self, at: Point) -> Strip {
  Strip { ..self, lanes: Strip.of(@heading, Rect.spanning(at, at)).lanes }
}

// The same poses in fewer strips, by joining those that lie side by side and have the same ends.
pub fn joined(take strips: List<Strip>) -> List<Strip> {
  claim never panics
  claim every pose: Pose { is_held(pose, result) == is_held(pose, old strips) }
  claim every wide in result { wide.is_made_of(old strips) }

  strips.sort_by(strip => {
    (Int(strip.heading), strip.stretch.low, strip.stretch.high, strip.lanes.low)
  })

  var wider = List<Strip>()
  for done, strip in strips {
    invariant every pose: Pose { is_held(pose, wider) == is_held(pose, strips[..done]) }

    if wider.last() is some(last) and last.is_just_before(strip) {
      wider[wider.size - 1] = Strip { ..last, lanes: Span { ..last.lanes, high: strip.lanes.high } }
    } else {
      wider.push(strip)
    }
  }

  wider
}

// Whether each of this strip's lanes is in one of `strips`, with the same ends.
pub spec fn Strip.is_made_of(self, strips: [Strip]) -> Bool {
  every pose: Pose {
    if @has(pose) {
      any strip in strips { strip.has(pose) and strip.stretch == @stretch }
    }
  }
}

fn Strip.is_just_before(self, other: Strip) -> Bool {
  @heading == other.heading
    and @stretch == other.stretch
    and @lanes.high < other.lanes.low
    and @lanes.high + 1 == other.lanes.low
}
