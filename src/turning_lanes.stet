// Finds just which lanes have a place to turn. One clear point is enough for its own lane, and is
// no use to the lane beside it, so nothing here is rounded or sampled.
import ./circle { Circle }
import ./room { Room }
import ./span { Span }
import ./strip { Strip }

// The lanes of `window` that have a point in its stretch where the whole circle is clear.
pub fn turning_lanes(room: Room, circle: Circle, window: Strip) -> List<Span> {
  open_lanes(circle, barriers_near(room, circle, window), window.lanes, window.stretch)
}

// The parts of the window's stretch where the circle is clear in all of its lanes.
pub fn turning_places(room: Room, circle: Circle, window: Strip) -> List<Span> {
  clear_in_all(circle, barriers_near(room, circle, window), window.lanes, window.stretch)
}

// Parts of the window's stretch that hold all of its places to turn, and perhaps some others.
pub fn possible_places(room: Room, circle: Circle, window: Strip) -> List<Span> {
  maybe_clear(circle, barriers_near(room, circle, window), window.lanes, window.stretch)
}

// The barriers that the circle could touch from the window, by their lanes and places.
fn barriers_near(room: Room, circle: Circle, window: Strip) -> List<Strip> {
  room.barriers.meeting(circle.bounds(window.rect()))
    .map(i => Strip.of(window.heading, room.barriers.rects[i]))
}

// Settles all the lanes at once if it can, and otherwise halves them. So its time depends on how
// often the answer changes, and hardly on how many lanes there are.
fn open_lanes(circle: Circle, barriers: [Strip], lanes: Span, stretch: Span) -> List<Span> {
  if not clear_in_all(circle, barriers, lanes, stretch).is_empty() { return [lanes] }
  if lanes.low == lanes.high or maybe_clear(circle, barriers, lanes, stretch).is_empty() {
    return []
  }

  middle = lanes.low + (lanes.high - lanes.low) / 2
  open_lanes(circle, barriers, Span { ..lanes, high: middle }, stretch)
    + open_lanes(circle, barriers, Span { ..lanes, low: middle + 1 }, stretch)
}

// A barrier blocks the most in the lane that's nearest to it.
fn clear_in_all(circle: Circle, barriers: [Strip], lanes: Span, stretch: Span) -> List<Span> {
  stretch.gaps(barriers.filter_map(barrier => {
    blocked_places(circle, barrier, lanes.nearest_to(barrier.lanes.low))
  }))
}

// A barrier blocks the least in the lane that's farthest from it.
fn maybe_clear(circle: Circle, barriers: [Strip], lanes: Span, stretch: Span) -> List<Span> {
  stretch.gaps(barriers.filter_map(barrier => {
    is_low_farther = barrier.lanes.distance_to(lanes.low) > barrier.lanes.distance_to(lanes.high)
    blocked_places(circle, barrier, if is_low_farther { lanes.low } else { lanes.high })
  }))
}

// The places in one lane from which the circle touches the barrier.
fn blocked_places(circle: Circle, barrier: Strip, lane: Int) -> Span? {
  distance = barrier.lanes.distance_to(lane)
  if distance * distance > circle.radius_squared { return none }

  reach = circle.half_chord(distance)
  Span { low: barrier.stretch.low - reach, high: barrier.stretch.high + reach }
}
