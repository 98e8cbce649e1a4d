// Cuts the floor into corridors. These are the strips in which each lane is free from end to end,
// and blocked just beyond. So a robot that doesn't turn can drive all of its lane, and no farther.
part proofs/corridors

import ./cutting { is_apart, is_full_length, is_in_any, uncovered }
import ./geometry { Point, Rect }
import ./robot { Footprint, Heading, Pose }
import ./room { Room }
import ./strip { Strip, is_held, joined, lane_of, place_of, point_at, upright }

pub spec fn is_corridor(room: Room, footprint: Footprint, strip: Strip) -> Bool {
  heading = strip.heading
  room.floor.encloses(strip.rect()) and every at: Point {
    place = place_of(heading, at)
    if strip.lanes.has(lane_of(heading, at))
        and strip.stretch.low - 1 <= place <= strip.stretch.high + 1 {
      room.may_stand(footprint, Pose { at, heading }) == strip.stretch.has(place)
    }
  }
}

pub spec fn are_corridors(room: Room, footprint: Footprint, strips: [Strip]) -> Bool {
  every strip in strips { is_corridor(room, footprint, strip) }
}

pub fn corridors(room: Room, footprint: Footprint, heading: Heading) -> List<Strip> {
  claim never panics except ["deep recursion"]
  claim are_corridors(room, footprint, result)
  claim every at: Point {
    if room.may_stand(footprint, Pose { at, heading }) { is_held(Pose { at, heading }, result) }
  }

  forbidden = room.barriers.rects.map(barrier => {
    upright(heading, footprint.forbidden_area(heading, barrier))
  })

  free = uncovered(upright(heading, room.floor), forbidden, :columns)
  strips = free.map(rect => Strip.of_upright(heading, rect))
  prove every rect in free {
    is_corridor(room, footprint, Strip.of_upright(heading, rect))
  } by {
    column_is_corridor(room, footprint, heading, forbidden, rect)
  }

  prove every at: Point {
    if room.may_stand(footprint, Pose { at, heading }) { is_held(Pose { at, heading }, strips) }
  } by {
    prove not is_in_any(Point { x: lane_of(heading, at), y: place_of(heading, at) }, forbidden)
    prove is_in_any(Point { x: lane_of(heading, at), y: place_of(heading, at) }, free)
  }

  spec narrow = strips
  wide = joined(strips)
  prove every strip in wide { is_corridor(room, footprint, strip) } by {
    joining_keeps_corridor(room, footprint, narrow, strip)
  }

  wide
}
