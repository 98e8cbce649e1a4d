// Cuts the floor into corridors. These are the strips in which each lane is free from end to end,
// and blocked just beyond. So a robot that doesn't turn can drive all of its lane, and no farther.
part proofs/corridors

import ./free_areas { hole_to_cut, is_apart, is_in_any }
import ./geometry { Point, Rect }
import ./robot { Footprint, Heading, Pose }
import ./room { Room }
import ./strip { Strip, is_held, joined, lane_of, place_of, point_at, upright }

pub spec fn is_corridor(room: Room, footprint: Footprint, strip: Strip) -> Bool {
  heading = strip.heading
  room.floor.encloses(strip.rect()) and every at: Point {
    place = place_of(heading, at)
    if strip.lanes.has(lane_of(heading, at))
        and strip.stretch.low - 1 <= place <= strip.stretch.high + 1 {
      room.may_stand(footprint, Pose { at, heading }) == strip.stretch.has(place)
    }
  }
}

pub spec fn are_corridors(room: Room, footprint: Footprint, strips: [Strip]) -> Bool {
  every strip in strips { is_corridor(room, footprint, strip) }
}

pub fn corridors(room: Room, footprint: Footprint, heading: Heading) -> List<Strip> {
  claim never panics except ["deep recursion"]
  claim are_corridors(room, footprint, result)
  claim every at: Point {
    if room.may_stand(footprint, Pose { at, heading }) { is_held(Pose { at, heading }, result) }
  }

  forbidden = room.barriers.rects.map(barrier => {
    upright(heading, footprint.forbidden_area(heading, barrier))
  })

  free = columns(upright(heading, room.floor), forbidden)
  strips = free.map(rect => Strip.of_upright(heading, rect))
  prove every rect in free {
    is_corridor(room, footprint, Strip.of_upright(heading, rect))
  } by {
    column_is_corridor(room, footprint, heading, forbidden, rect)
  }

  prove every at: Point {
    if room.may_stand(footprint, Pose { at, heading }) { is_held(Pose { at, heading }, strips) }
  } by {
    prove not is_in_any(Point { x: lane_of(heading, at), y: place_of(heading, at) }, forbidden)
    prove is_in_any(Point { x: lane_of(heading, at), y: place_of(heading, at) }, free)
  }

  spec narrow = strips
  wide = joined(strips)
  prove every strip in wide { is_corridor(room, footprint, strip) } by {
    joining_keeps_corridor(room, footprint, narrow, strip)
  }

  wide
}

// Rectangles that make up the part of `region` that's in none of `holes`. Each goes as far north
// and south as it can, since `without` only cuts from west to east along the hole's own edges.
fn columns(region: Rect, holes: [Rect]) -> List<Rect> {
  proved require region.is_in_range()
  claim every rect in result { region.encloses(rect) and is_apart(rect, holes) }
  claim every rect in result { is_full_length(rect, region, holes) }
  claim every at: Point {
    if region.has(at) and not is_in_any(at, holes) { is_in_any(at, result) }
  }

  decreases region.width_plus_depth()

  inside = holes.filter(hole => hole.meets(region))
  if inside.is_empty() { return [region] }

  pieces = region.without(hole_to_cut(region, inside))
  var rects = List<Rect>()
  for done, piece in pieces {
    invariant every at: Point {
      if is_in_any(at, pieces[..done]) and not is_in_any(at, inside) { is_in_any(at, rects) }
    }

    rects.append(columns(piece, inside))
  }

  rects
}

// Whether each point just north or south of `rect` is outside the region, or in a hole.
spec fn is_full_length(rect: Rect, region: Rect, holes: [Rect]) -> Bool {
  every at: Point {
    if region.has(at)
        and rect.west <= at.x <= rect.east
        and (at.y == rect.south - 1 or at.y == rect.north + 1) {
      is_in_any(at, holes)
    }
  }
}
