// Looks for a place to turn. It rules out every point of a region before it gives up, because a
// search that only sampled points could find one more after an obstacle was added.
import ./circle { Circle }
import ./geometry { Point, Rect, are_in_range }
import ./room { Room }

// A point of `region` where the whole circle is clear. It's near `wanted`, but may not be the
// nearest.
pub fn turning_spot(room: Room, circle: Circle, region: Rect, wanted: Point) -> Point? {
  proved require region.is_in_range()
  claim never panics except ["deep recursion"]
  claim if result is some(spot) { region.has(spot) and room.may_turn(circle, spot) }
  claim if result is none {
    every at: Point {
      if region.has(at) { not room.may_turn(circle, at) }
    }
  }

  nearest = region.nearest_to(wanted)
  if room.can_turn(circle, nearest) { return nearest }

  nearby = room.barriers.meeting(circle.bounds(region)).map(i => room.barriers.rects[i])
  spot = try clear_center(circle, nearby, region, nearest)
  moved_toward(room, circle, spot, nearest)
}

spec fn is_blocked(circle: Circle, at: Point, barriers: [Rect]) -> Bool {
  any barrier in barriers { circle.touches(at, barrier) }
}

// Tries the middle of the region. If a barrier blocks that, it cuts out what else the barrier
// blocks and tries the rest. Each cut halves a side, so the recursion is never more than about 60
// deep.
fn clear_center(circle: Circle, barriers: [Rect], region: Rect, wanted: Point) -> Point? {
  proved require are_in_range(barriers), region.is_in_range()
  claim if result is some(spot) { region.has(spot) and not is_blocked(circle, spot, barriers) }
  claim if result is none {
    every at: Point {
      if region.has(at) { is_blocked(circle, at, barriers) }
    }
  }

  decreases region.width_plus_depth()

  middle = region.center()
  bounds = circle.bounds(region)
  nearby = barriers.filter(barrier => barrier.meets(bounds))
  blocker = nearby.first_where(barrier => circle.meets(middle, barrier)) else return middle

  // Without this, one barrier's arc could be traced by the millimeter inside another's shadow.
  if nearby.any(barrier => circle.meets_from_all(region, barrier)) { return none }

  pieces = region.without(circle.blocked_around(middle, blocker))
    .sorted_by(piece => distance(piece, wanted))
  for done, piece in pieces {
    invariant every at: Point {
      if pieces[..done].any(tried => tried.has(at)) { is_blocked(circle, at, barriers) }
    }

    if clear_center(circle, nearby, piece, wanted) is some(spot) { return spot }
  }

  none
}

// It's an i128 because a sort's key has to be proved to fit for any rectangle at all.
fn distance(piece: Rect, point: Point) -> i128 {
  claim never panics

  nearest = piece.nearest_to(point)
  (dx, dy) = (i128(nearest.x) - point.x, i128(nearest.y) - point.y)
  max(dx, -dx) + max(dy, -dy)
}

// Bisects between a clear point and a blocked one, to save the robot a needless trip.
fn moved_toward(room: Room, circle: Circle, spot: Point, wanted: Point) -> Point {
  proved require spot.is_in_range(), wanted.is_in_range(), room.may_turn(circle, spot)
  claim room.may_turn(circle, result) and Rect.spanning(spot, wanted).has(result)

  var clear = spot, blocked = wanted
  loop {
    invariant Rect.spanning(spot, wanted).has(clear) and Rect.spanning(spot, wanted).has(blocked)
    decreases Rect.spanning(clear, blocked).width_plus_depth()

    middle = Rect.spanning(clear, blocked).center()
    if middle == clear or middle == blocked { return clear }
    if room.can_turn(circle, middle) { clear = middle } else { blocked = middle }
  }
}
