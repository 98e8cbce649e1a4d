// The test for a turn, in terms of lanes and places, and why it's enough to try the nearest and the
// farthest lane.
part of turning_lanes

spec fn are_in_range(barriers: [Strip]) -> Bool {
  every barrier in barriers { barrier.is_in_range() }
}

spec fn touches(circle: Circle, barrier: Strip, lane: Int, place: Int) -> Bool {
  opaque
  length_squared(
    offset(lane, barrier.lanes.low, barrier.lanes.high),
    offset(place, barrier.stretch.low, barrier.stretch.high),
  ) <= circle.radius_squared
}

spec fn is_clear(circle: Circle, barriers: [Strip], lane: Int, place: Int) -> Bool {
  every barrier in barriers { not touches(circle, barrier, lane, place) }
}

spec fn is_open(circle: Circle, barriers: [Strip], lane: Int, stretch: Span) -> Bool {
  any place: Int {
    stretch.has(place) and is_clear(circle, barriers, lane, place)
  }
}

// Whether these barriers give the same answer as the room's do, everywhere in the window.
spec fn decide_turns(room: Room, circle: Circle, window: Strip, barriers: [Strip]) -> Bool {
  every at: Point {
    if window.rect().has(at) {
      room.may_turn(circle, at)
        == is_clear(circle, barriers, lane_of(window.heading, at), place_of(window.heading, at))
    }
  }
}

proof fn open_lane_has_turn(
  room: Room,
  circle: Circle,
  window: Strip,
  barriers: [Strip],
  lane: Int,
) {
  require decide_turns(room, circle, window, barriers)
  require window.lanes.has(lane), is_open(circle, barriers, lane, window.stretch)
  claim has_turn(room, circle, window, lane)

  prove every place: Int {
    if window.stretch.has(place) and is_clear(circle, barriers, lane, place) {
      window.rect().has(point_at(window.heading, lane, place))
        and room.may_turn(circle, point_at(window.heading, lane, place))
    }
  }
}

proof fn nearer_lane_touches(circle: Circle, barrier: Strip, lane: Int, nearer: Int, place: Int) {
  far = offset(lane, barrier.lanes.low, barrier.lanes.high)
  near = offset(nearer, barrier.lanes.low, barrier.lanes.high)

  require max(near, -near) <= max(far, -far), touches(circle, barrier, lane, place)

  claim touches(circle, barrier, nearer, place)
}

proof fn chord_decides(circle: Circle, distance: Int, reach: Int, along: Int) {
  require reach >= 0, length_squared(reach, distance) <= circle.radius_squared
  require length_squared(reach + 1, distance) > circle.radius_squared
  claim (length_squared(distance, along) <= circle.radius_squared) == (-reach <= along <= reach)
}
