// Looks for a place to turn. It rules out every point of a region before it gives up, because a
// search that only sampled points could find one more after an obstacle was added.
import ./circle { Circle }
import ./geometry { Point, Rect, are_in_range }
import ./room { Room }

// A point of `region` where the whole circle is clear. It's near `wanted`, but may not be the
// nearest.
pub fn turning_spot(room: Room, circle: Circle, region: Rect, wanted: Point) -> Point? {
  proved require region.is_in_range()
  claim never panics except ["deep recursion"]
  claim if result is some(spot) { region.has(spot) and room.may_turn(circle, spot) }
  claim if result is none {
    every at: Point {
      if region.has(at) { not room.may_turn(circle, at) }
    }
  }

  nearest = region.nearest_to(wanted)
  if room.can_turn(circle, nearest) { return nearest }

  nearby = room.barriers.meeting(circle.bounds(region)).map(i => room.barriers.rects[i])
  spot = try clear_center(circle, nearby, region, nearest)
  moved_toward(room, circle, spot, nearest)
}

spec fn is_blocked(circle: Circle, at: Point, barriers: [Rect]) -> Bool {
  any barrier in barriers { circle.touches(at, barrier) }
}

// Tries the middle of the region. If a barrier blocks that, it cuts out what else the barrier
// blocks and tries the rest. Each cut halves a side, so the recursion is never more than about 60
// deep.
fn clear_center(circle: Circle, barriers: [Rect], region: Rect, wanted: Point) -> Point? {
  proved require are_in_range(barriers), region.is_in_range(), wanted.is_in_range()
  claim if result is some(spot) { region.has(spot) and not is_blocked(circle, spot, barriers) }
  claim if result is none {
    every at: Point {
      if region.has(at) { is_blocked(circle, at, barriers) }
    }
  }

  decreases region.width_plus_depth()

  middle = region.center()
  bounds = circle.bounds(region)
  nearby = barriers.filter(barrier => barrier.meets(bounds))
  blocker = nearby.first_where(barrier => circle.meets(middle, barrier)) else return middle

  pieces = nearest_first(region.without(circle.blocked_around(middle, blocker)), wanted)
  for done, piece in pieces {
    invariant every at: Point {
      if pieces[..done].any(tried => tried.has(at)) { is_blocked(circle, at, barriers) }
    }

    if clear_center(circle, nearby, piece, wanted) is some(spot) { return spot }
  }

  none
}

fn nearest_first(pieces: [Rect], wanted: Point) -> List<Rect> {
  proved require are_in_range(pieces), wanted.is_in_range()
  claim every piece in result { pieces.has(piece) }
  claim every piece in pieces { result.has(piece) }

  measured = pieces.map(piece => (piece.nearest_to(wanted).distance_to(wanted), piece))
  measured.sorted_by(((distance, _)) => distance).map(((_, piece)) => piece)
}

// Bisects between a clear point and a blocked one, to save the robot a needless trip.
fn moved_toward(room: Room, circle: Circle, spot: Point, wanted: Point) -> Point {
  proved require spot.is_in_range(), wanted.is_in_range(), room.may_turn(circle, spot)
  claim room.may_turn(circle, result) and Rect.spanning(spot, wanted).has(result)

  var clear = spot, blocked = wanted
  loop {
    invariant Rect.spanning(spot, wanted).has(clear) and Rect.spanning(spot, wanted).has(blocked)
    decreases Rect.spanning(clear, blocked).width_plus_depth()

    middle = Rect.spanning(clear, blocked).center()
    if middle == clear or middle == blocked { return clear }
    if room.can_turn(circle, middle) { clear = middle } else { blocked = middle }
  }
}
