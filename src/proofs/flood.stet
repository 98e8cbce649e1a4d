// Why the flood misses nothing, and holds nothing that the robot can't reach. Each free pose is
// either flooded or unreached, and no unreached one shares a place to turn with a flooded one. Each
// flooded lane was turned into from the wave before.
part of flood

pub spec fn is_flooded(pose: Pose, waves: [List<Strip>]) -> Bool {
  any wave in waves { is_held(pose, wave) }
}

// Whether the lane has a place to turn that's in `strip`'s stretch and in `area`.
pub spec fn can_enter(
  room: Room,
  footprint: Footprint,
  area: Rect,
  heading: Heading,
  stretch: Span,
  lane: Int,
) -> Bool {
  any at: Point {
    area.has(at)
      and lane_of(heading, at) == lane
      and stretch.has(place_of(heading, at))
      and room.may_turn(Circle.around(footprint), at)
  }
}

spec fn are_entered(room: Room, footprint: Footprint, area: Rect, strips: [Strip]) -> Bool {
  are_corridors(room, footprint, strips) and every strip in strips {
    every lane in strip.lanes.low..=strip.lanes.high {
      can_enter(room, footprint, area, strip.heading, strip.stretch, lane)
    }
  }
}

pub spec fn is_entered_from(
  room: Room,
  footprint: Footprint,
  earlier: [Strip],
  heading: Heading,
  stretch: Span,
  lane: Int,
) -> Bool {
  any from in earlier {
    can_enter(room, footprint, from.rect(), heading, stretch, lane)
  }
}

pub spec fn follows(room: Room, footprint: Footprint, earlier: [Strip], wave: [Strip]) -> Bool {
  every strip in wave {
    every lane in strip.lanes.low..=strip.lanes.high {
      is_entered_from(room, footprint, earlier, strip.heading, strip.stretch, lane)
    }
  }
}

pub spec fn is_first_wave(start: Pose, wave: [Strip]) -> Bool {
  every strip in wave { strip.has(start) and strip.lanes.count() == 1 }
}

spec fn is_next_wave(
  room: Room,
  footprint: Footprint,
  start: Pose,
  waves: [List<Strip>],
  wave: [Strip],
) -> Bool {
  are_corridors(room, footprint, wave)
    and if waves.size == 0 {
      is_first_wave(start, wave)
    } else {
      follows(room, footprint, waves[waves.size - 1], wave)
    }
}

pub spec fn lead_back(room: Room, footprint: Footprint, start: Pose, waves: [List<Strip>]) -> Bool {
  (every wave in waves { are_corridors(room, footprint, wave) })
    and (waves.size == 0 or is_first_wave(start, waves[0]))
    and every i in 1..waves.size { follows(room, footprint, waves[i - 1], waves[i]) }
}

// No turn leads out of the waves.
pub spec fn is_closed(room: Room, footprint: Footprint, waves: [List<Strip>]) -> Bool {
  every from: Pose, to: Pose {
    if is_flooded(from, waves)
        and from.at == to.at
        and room.may_turn(Circle.around(footprint), to.at)
        and room.may_stand(footprint, to) {
      is_flooded(to, waves)
    }
  }
}

spec fn lane_count(strips: [Strip]) -> Int {
  claim result >= 0

  strips.sum(strip => strip.lanes.count())
}

spec fn Unreached.lane_count(self) -> Int {
  claim result >= 0

  @remains.sum(strips => lane_count(strips))
}

spec fn Unreached.holds(self, pose: Pose) -> Bool {
  any strips in @remains { is_held(pose, strips) }
}

spec fn Unreached.is_sound(self, room: Room, footprint: Footprint) -> Bool {
  every strips in @remains { are_corridors(room, footprint, strips) }
}

spec fn have_no_turn_in(room: Room, footprint: Footprint, area: Rect, strips: [Strip]) -> Bool {
  every pose: Pose {
    if is_held(pose, strips) and area.has(pose.at) {
      not room.may_turn(Circle.around(footprint), pose.at)
    }
  }
}

spec fn Unreached.has_no_turn_in(self, room: Room, footprint: Footprint, area: Rect) -> Bool {
  every pose: Pose {
    if @holds(pose) and area.has(pose.at) { not room.may_turn(Circle.around(footprint), pose.at) }
  }
}

spec fn Unreached.has_no_turn_from(self, room: Room, footprint: Footprint, wave: [Strip]) -> Bool {
  every strip in wave { @has_no_turn_in(room, footprint, strip.rect()) }
}

// Nothing was added, and all that was taken out is in `taken`.
spec fn is_taken(before: Unreached, after: Unreached, taken: [Strip]) -> Bool {
  after.lane_count() + (if taken.size > 0 { 1 } else { 0 }) <= before.lane_count()
    and (every pose: Pose {
      if after.holds(pose) { before.holds(pose) }
    })
    and every pose: Pose {
      if before.holds(pose) { after.holds(pose) or is_held(pose, taken) }
    }
}

spec fn is_split(
  room: Room,
  footprint: Footprint,
  area: Rect,
  strips: [Strip],
  entered: [Strip],
  left: [Strip],
) -> Bool {
  are_entered(room, footprint, area, entered)
    and are_corridors(room, footprint, left)
    and have_no_turn_in(room, footprint, area, left)
    and lane_count(left) + (if entered.size > 0 { 1 } else { 0 }) <= lane_count(strips)
    and (every part in left {
      any strip in strips {
        strip.heading == part.heading and strip.rect().encloses(part.rect())
      }
    })
    and every pose: Pose {
      if is_held(pose, strips) { is_held(pose, entered) or is_held(pose, left) }
    }
}

proof fn joining_keeps_wave(
  room: Room,
  footprint: Footprint,
  earlier: [Strip],
  narrow: [Strip],
  wave: [Strip],
) {
  require are_corridors(room, footprint, narrow), follows(room, footprint, earlier, narrow)
  require every wide in wave { wide.is_made_of(narrow) }
  claim are_corridors(room, footprint, wave), follows(room, footprint, earlier, wave)

  prove every wide in wave { is_corridor(room, footprint, wide) } by {
    joining_keeps_corridor(room, footprint, narrow, wide)
  }

  prove every wide in wave {
    every lane in wide.lanes.low..=wide.lanes.high {
      is_entered_from(room, footprint, earlier, wide.heading, wide.stretch, lane)
    }
  } by {
    prove wide.has(Pose {
      at: point_at(wide.heading, lane, wide.stretch.low),
      heading: wide.heading,
    })
  }
}

// A drive stays in its corridor, and no turn leads out of the waves.
pub proof fn route_is_flooded(
  room: Room,
  footprint: Footprint,
  waves: [List<Strip>],
  poses: [Pose],
  at: Int,
) {
  require every wave in waves { are_corridors(room, footprint, wave) }
  require is_closed(room, footprint, waves), 0 <= at < poses.size
  require is_route(room, footprint, poses[0], poses),
    never_slides(poses),
    is_flooded(poses[0], waves)
  claim is_flooded(poses[at], waves)
  decreases at

  if at > 0 {
    route_is_flooded(room, footprint, waves, poses, at - 1)
    (from, to) = (poses[at - 1], poses[at])
    if from.heading == to.heading {
      prove every wave in waves {
        every strip in wave {
          if strip.has(from) { strip.has(to) }
        }
      } by {
        drive_stays_in_corridor(room, footprint, strip, from, to)
      }
    }
  }
}

proof fn drive_stays_in_corridor(
  room: Room,
  footprint: Footprint,
  strip: Strip,
  from: Pose,
  to: Pose,
) {
  require is_corridor(room, footprint, strip), strip.has(from), from.heading == to.heading
  require is_step(room, footprint, from, to), keeps_lane(from, to.at)
  claim strip.has(to)

  // To leave it, the robot would have to pass one of the blocked points at its ends.
  heading = strip.heading
  lane = lane_of(heading, from.at)
  prove not room.may_stand(footprint, Pose {
    at: point_at(heading, lane, strip.stretch.low - 1),
    heading,
  })

  prove not room.may_stand(footprint, Pose {
    at: point_at(heading, lane, strip.stretch.high + 1),
    heading,
  })
}
