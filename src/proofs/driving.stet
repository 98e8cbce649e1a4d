// Why a route is found just when there is one, and why tracing one back gives legal steps.
part of driving

spec fn is_complete(room: Room, footprint: Footprint, start: Pose, waves: [List<Strip>]) -> Bool {
  every poses: List<Pose> {
    if is_route(room, footprint, start, poses) and never_slides(poses) {
      is_flooded(poses[poses.size - 1], waves)
    }
  }
}

proof fn flood_is_complete(room: Room, footprint: Footprint, start: Pose, waves: [List<Strip>]) {
  require lead_back(room, footprint, start, waves), is_closed(room, footprint, waves)
  require if room.may_stand(footprint, start) { is_flooded(start, waves) }
  claim is_complete(room, footprint, start, waves)

  prove every poses: List<Pose> {
    if is_route(room, footprint, start, poses) and never_slides(poses) {
      is_flooded(poses[poses.size - 1], waves)
    }
  } by {
    route_is_flooded(room, footprint, waves, poses, poses.size - 1)
  }
}

spec fn Arrival.is_for(self, room: Room, waves: [List<Strip>], goal: Goal) -> Bool {
  @turns < waves.size
    and waves[@turns].has(@strip)
    and @strip.rect().has(@at)
    and goal.allows(room, Pose { at: @at, heading: @strip.heading })
}

// If the robot may stop at `pose`, there's an arrival that's at least as near to the goal.
spec fn is_as_near(room: Room, arrival: Arrival?, goal: Goal, pose: Pose) -> Bool {
  not goal.allows(room, pose)
    or (arrival is some(known) and goal.shortfall(known.at) <= goal.shortfall(pose.at))
}

spec fn Turn.is_between(
  self,
  room: Room,
  footprint: Footprint,
  earlier: [Strip],
  lane: Strip,
) -> Bool {
  earlier.has(@from)
    and @from.rect().has(@at)
    and lane.rect().has(@at)
    and room.may_turn(Circle.around(footprint), @at)
}

spec fn can_drive(
  room: Room,
  footprint: Footprint,
  from: Point,
  to: Point,
  heading: Heading,
) -> Bool {
  lane_of(heading, from) == lane_of(heading, to) and every at: Point {
    if Rect.spanning(from, to).has(at) { room.may_stand(footprint, Pose { at, heading }) }
  }
}

proof fn corridor_is_drivable(
  room: Room,
  footprint: Footprint,
  strip: Strip,
  from: Point,
  to: Point,
) {
  require is_corridor(room, footprint, strip), strip.rect().has(from), strip.rect().has(to)
  require lane_of(strip.heading, from) == lane_of(strip.heading, to)
  claim can_drive(room, footprint, from, to, strip.heading)
}

spec fn is_driven_step(room: Room, footprint: Footprint, from: Pose, to: Pose) -> Bool {
  opaque
  is_step(room, footprint, from, to) and keeps_lane(from, to.at)
}

// Whether these poses, read last first, lead to the goal without sliding.
spec fn is_rest(room: Room, footprint: Footprint, goal: Goal, backward: [Pose]) -> Bool {
  backward.size > 0
    and backward[0].at == goal.at
    and goal.accepts(backward[0].heading)
    and room.may_stand(footprint, backward[backward.size - 1])
    and every i in 1..backward.size {
      is_driven_step(room, footprint, backward[i], backward[i - 1])
    }
}

// Whether a robot that has driven to `at` is at the goal, or can turn there and follow the rest.
spec fn is_rest_from(
  room: Room,
  footprint: Footprint,
  at: Point,
  goal: Goal,
  backward: [Pose],
) -> Bool {
  if backward.size == 0 { return at == goal.at }

  is_rest(room, footprint, goal, backward)
    and backward[backward.size - 1].at == at
    and room.may_turn(Circle.around(footprint), at)
}

spec fn with_drive(backward: [Pose], from: Point, to: Point, heading: Heading) -> [Pose] {
  arrived = if from == to { backward } else { backward + [Pose { at: to, heading }] }
  arrived + [Pose { at: from, heading }]
}

proof fn drive_leads_on(
  room: Room,
  footprint: Footprint,
  goal: Goal,
  backward: [Pose],
  from: Point,
  to: Point,
  heading: Heading,
) {
  require is_rest_from(room, footprint, to, goal, backward),
    can_drive(room, footprint, from, to, heading)
  require backward.size > 0 or goal.accepts(heading)
  claim is_rest(room, footprint, goal, with_drive(backward, from, to, heading))
}

proof fn rest_is_route(room: Room, footprint: Footprint, goal: Goal, backward: [Pose]) {
  require is_rest(room, footprint, goal, backward)
  claim is_route(room, footprint, backward[backward.size - 1], backward.reversed())
  claim never_slides(backward.reversed())
}
