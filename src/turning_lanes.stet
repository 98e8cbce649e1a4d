// Finds just which lanes have a place to turn. One clear point is enough for its own lane, and is
// no use to the lane beside it, so nothing here is rounded or sampled.
part proofs/turning_lanes

import ./circle { Circle, length_squared }
import ./geometry { Point }
import ./robot { offset }
import ./room { Room }
import ./span { Span, is_covered }
import ./strip { Strip, lane_of, place_of, point_at }

// Whether one of the window's lanes has a point in its stretch where the whole circle is clear.
pub spec fn has_turn(room: Room, circle: Circle, window: Strip, lane: Int) -> Bool {
  any at: Point {
    window.rect().has(at) and lane_of(window.heading, at) == lane and room.may_turn(circle, at)
  }
}

// The window's lanes that have a place to turn.
pub fn turning_lanes(room: Room, circle: Circle, window: Strip) -> List<Span> {
  proved require window.is_in_range()
  claim never panics except ["deep recursion"]
  claim every lanes in result { window.lanes.encloses(lanes) }
  claim every lane: Int {
    is_covered(lane, result) == has_turn(room, circle, window, lane)
  }

  claim result.size <= window.lanes.count()

  barriers = barriers_near(room, circle, window)
  open = open_lanes(circle, barriers, window.lanes, window.stretch)
  prove every lane: Int {
    if is_covered(lane, open) { has_turn(room, circle, window, lane) }
  } by {
    open_lane_has_turn(room, circle, window, barriers, lane)
  }

  open
}

// The parts of the window's stretch where the circle is clear in all of its lanes.
pub fn turning_places(room: Room, circle: Circle, window: Strip) -> List<Span> {
  proved require window.is_in_range()
  claim never panics except ["deep recursion"]
  claim every places in result { window.stretch.encloses(places) }
  claim every at: Point {
    if window.rect().has(at) and is_covered(place_of(window.heading, at), result) {
      room.may_turn(circle, at)
    }
  }

  claim if window.lanes.count() == 1 and has_turn(room, circle, window, window.lanes.low) {
    result.size > 0
  }

  clear_in_all(circle, barriers_near(room, circle, window), window.lanes, window.stretch)
}

// Parts of the window's stretch that hold all of its places to turn, and perhaps some others.
pub fn possible_places(room: Room, circle: Circle, window: Strip) -> List<Span> {
  proved require window.is_in_range()
  claim never panics except ["deep recursion"]
  claim every places in result { window.stretch.encloses(places) }
  claim every at: Point {
    if window.rect().has(at) and room.may_turn(circle, at) {
      is_covered(place_of(window.heading, at), result)
    }
  }

  maybe_clear(circle, barriers_near(room, circle, window), window.lanes, window.stretch)
}

// The barriers that the circle could touch from the window, by their lanes and places.
fn barriers_near(room: Room, circle: Circle, window: Strip) -> List<Strip> {
  proved require window.is_in_range()
  claim never panics except ["deep recursion"]
  claim are_in_range(result), decide_turns(room, circle, window, result)

  nearby = room.barriers.meeting(circle.bounds(window.rect()))
  barriers = nearby.map(i => Strip.of(window.heading, room.barriers.rects[i]))
  barriers
}

// Settles all the lanes at once if it can, and otherwise halves them. So its time depends on how
// often the answer changes, and hardly on how many lanes there are.
fn open_lanes(circle: Circle, barriers: [Strip], lanes: Span, stretch: Span) -> List<Span> {
  proved require are_in_range(barriers), lanes.is_in_range()
  claim never panics except ["deep recursion"]
  claim every open in result { lanes.encloses(open) }
  claim every lane: Int {
    is_covered(lane, result) == (lanes.has(lane) and is_open(circle, barriers, lane, stretch))
  }

  claim result.size <= lanes.count()
  decreases lanes.count()

  clear = clear_in_all(circle, barriers, lanes, stretch)
  if not clear.is_empty() {
    prove is_covered(clear[0].low, clear)
    return [lanes]
  }

  if lanes.low == lanes.high or maybe_clear(circle, barriers, lanes, stretch).is_empty() {
    return []
  }

  middle = lanes.low + (lanes.high - lanes.low) / 2
  open_lanes(circle, barriers, Span { ..lanes, high: middle }, stretch)
    + open_lanes(circle, barriers, Span { ..lanes, low: middle + 1 }, stretch)
}

// A barrier blocks the most in the lane that's nearest to it.
fn clear_in_all(circle: Circle, barriers: [Strip], lanes: Span, stretch: Span) -> List<Span> {
  proved require are_in_range(barriers), lanes.is_in_range()
  claim never panics
  claim every places in result { stretch.encloses(places) }
  claim every lane: Int, place: Int {
    if lanes.has(lane) and is_covered(place, result) { is_clear(circle, barriers, lane, place) }
  }

  claim every place: Int {
    if lanes.count() == 1 and stretch.has(place) and is_clear(circle, barriers, lanes.low, place) {
      is_covered(place, result)
    }
  }

  var covers = List<Span>()
  for done, barrier in barriers {
    invariant every lane: Int, place: Int {
      if lanes.has(lane) and not is_covered(place, covers) {
        is_clear(circle, barriers[..done], lane, place)
      }
    }

    invariant every place: Int {
      if lanes.count() == 1 and is_covered(place, covers) {
        not is_clear(circle, barriers, lanes.low, place)
      }
    }

    nearest = lanes.nearest_to(barrier.lanes.low)
    prove every lane: Int, place: Int {
      if lanes.has(lane) and touches(circle, barrier, lane, place) {
        touches(circle, barrier, nearest, place)
      }
    }

    if blocked_places(circle, barrier, nearest) is some(places) { covers.push(places) }
  }

  stretch.gaps(covers)
}

// A barrier blocks the least in the lane that's farthest from it.
fn maybe_clear(circle: Circle, barriers: [Strip], lanes: Span, stretch: Span) -> List<Span> {
  proved require are_in_range(barriers), lanes.is_in_range()
  claim never panics
  claim every places in result { stretch.encloses(places) }
  claim every lane: Int, place: Int {
    if lanes.has(lane) and stretch.has(place) and is_clear(circle, barriers, lane, place) {
      is_covered(place, result)
    }
  }

  var covers = List<Span>()
  for barrier in barriers {
    invariant every lane: Int, place: Int {
      if lanes.has(lane) and is_covered(place, covers) {
        not is_clear(circle, barriers, lane, place)
      }
    }

    is_low_farther = barrier.lanes.distance_to(lanes.low) > barrier.lanes.distance_to(lanes.high)
    farthest = if is_low_farther { lanes.low } else { lanes.high }
    prove every lane: Int, place: Int {
      if lanes.has(lane) and touches(circle, barrier, farthest, place) {
        touches(circle, barrier, lane, place)
      }
    } by {
      nearer_lane_touches(circle, barrier, farthest, lane, place)
    }

    if blocked_places(circle, barrier, farthest) is some(places) { covers.push(places) }
  }

  stretch.gaps(covers)
}

// The places in one lane from which the circle touches the barrier.
fn blocked_places(circle: Circle, barrier: Strip, lane: Int) -> Span? {
  proved require barrier.is_in_range(), Span { low: lane, high: lane }.is_in_range()
  claim never panics
  claim every place: Int {
    touches(circle, barrier, lane, place) == (result is some(places) and places.has(place))
  }

  distance = barrier.lanes.distance_to(lane)
  if distance * distance > circle.radius_squared { return none }

  reach = circle.half_chord(distance)
  prove every place: Int {
    touches(circle, barrier, lane, place)
      == (barrier.stretch.low - reach <= place <= barrier.stretch.high + reach)
  } by {
    chord_decides(circle, distance, reach, offset(place, barrier.stretch.low, barrier.stretch.high))
  }

  Span { low: barrier.stretch.low - reach, high: barrier.stretch.high + reach }
}
