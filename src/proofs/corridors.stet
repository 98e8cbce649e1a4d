// Why the columns are corridors, before and after they're joined.
part of corridors

proof fn column_is_corridor(
  room: Room,
  footprint: Footprint,
  heading: Heading,
  forbidden: [Rect],
  rect: Rect,
) {
  require every at: Point {
    is_in_any(Point { x: lane_of(heading, at), y: place_of(heading, at) }, forbidden)
      == any barrier in room.barriers.rects { footprint.touches(Pose { at, heading }, barrier) }
  }

  require upright(heading, room.floor).encloses(rect), is_apart(rect, forbidden)
  require is_full_length(rect, upright(heading, room.floor), forbidden)
  claim is_corridor(room, footprint, Strip.of_upright(heading, rect))
}

pub proof fn joining_keeps_corridor(
  room: Room,
  footprint: Footprint,
  strips: [Strip],
  wide: Strip,
) {
  require are_corridors(room, footprint, strips), wide.is_made_of(strips)
  claim is_corridor(room, footprint, wide)

  // Each lane is in a corridor with the same ends.
  heading = wide.heading
  prove wide.has(Pose { at: point_at(heading, wide.lanes.low, wide.stretch.low), heading })
  prove wide.has(Pose { at: point_at(heading, wide.lanes.high, wide.stretch.high), heading })
  prove every at: Point {
    if wide.lanes.has(lane_of(heading, at)) {
      any strip in strips {
        strip.heading == heading
          and strip.stretch == wide.stretch
          and strip.lanes.has(lane_of(heading, at))
      }
    }
  } by {
    end = Pose { at: point_at(heading, lane_of(heading, at), wide.stretch.low), heading }
    prove any strip in strips { strip.has(end) and strip.stretch == wide.stretch }
  }
}
