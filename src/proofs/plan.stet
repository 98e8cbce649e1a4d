// What follows from each plan being right: obstacles never help, sliding never hurts, and a goal
// that's buried or hidden isn't reached.
part of plan

// If the program finds a route among some obstacles, it also finds one among any subset of them.
pub proof fn adding_obstacles_never_helps(
  floor: Rect,
  fewer: [Rect],
  more: [Rect],
  footprint: Footprint,
  motion: Motion,
  start: Pose,
  goals: [Goal],
) {
  require floor.is_in_range(), are_in_range(more)
  require every obstacle in fewer { more.has(obstacle) }
  claim if Plan.new(Room.new(floor, fewer), footprint, motion, start, goals) returns before {
    if Plan.new(Room.new(floor, more), footprint, motion, start, goals) returns after {
      every i in 0..goals.size {
        if after.trips[i].outcome is :reached(_, _) { before.trips[i].outcome is :reached(_, _) }
      }
    }
  } by {
    prove every goal in goals {
      if is_reachable(Room.new(floor, more), footprint, motion, start, goal) {
        is_reachable(Room.new(floor, fewer), footprint, motion, start, goal)
      }
    } by {
      more_barriers_never_help(
        Room.new(floor, fewer),
        Room.new(floor, more),
        footprint,
        motion,
        start,
        goal,
      )
    }
  }
}

// However far short the robot may stop, it never reaches a goal that's off the floor or inside an
// obstacle.
pub proof fn buried_goals_are_never_reached(plan: Plan, trip: Trip) {
  require plan.trips.has(trip), trip.outcome is :reached(_, _)
  claim plan.room.floor.has(trip.goal.at)
  claim every barrier in plan.room.barriers.rects {
    not (barrier.west < trip.goal.at.x < barrier.east
      and barrier.south < trip.goal.at.y < barrier.north)
  }

  if trip.outcome is :reached(route, _) {
    stop = route[route.size - 1]
    prove plan.room.may_stand(plan.footprint, stop)
    prove plan.room.may_see(stop.at, trip.goal.at)

    // The line would enter the floor's wall or the obstacle at one of these points.
    line = Rect.spanning(stop.at, trip.goal.at)
    prove line.has(plan.room.floor.nearest_to(trip.goal.at))
    prove every barrier in plan.room.barriers.rects {
      if barrier.has(trip.goal.at) { barrier.nearest_to(stop.at) == trip.goal.at }
    }
  }
}

// If the program finds a route without sliding, it also finds one when the load may slide.
pub proof fn sliding_never_hurts(room: Room, footprint: Footprint, start: Pose, goals: [Goal]) {
  claim if Plan.new(room, footprint, :driving_only, start, goals) returns driven {
    if Plan.new(room, footprint, :sliding, start, goals) returns slid {
      every i in 0..goals.size {
        if driven.trips[i].outcome is :reached(_, _) { slid.trips[i].outcome is :reached(_, _) }
      }
    }
  }
}

proof fn more_barriers_never_help(
  room: Room,
  changed: Room,
  footprint: Footprint,
  motion: Motion,
  start: Pose,
  goal: Goal,
) {
  require changed.has_all_of(room)
  claim if is_reachable(changed, footprint, motion, start, goal) {
    is_reachable(room, footprint, motion, start, goal)
  }

  claim every poses: List<Pose> {
    if leads_to(changed, footprint, motion, start, goal, poses) {
      leads_to(room, footprint, motion, start, goal, poses)
    }
  }
}

// No nearer stop has a route, and what hides the goal from this one hides it from those behind.
proof fn hidden_goal_is_cut_off(
  room: Room,
  changed: Room,
  footprint: Footprint,
  motion: Motion,
  start: Pose,
  goal: Goal,
  route: [Pose],
) {
  require changed.has_all_of(room), leads_to(room, footprint, motion, start, goal, route)
  require ends_nearest(room, footprint, motion, start, goal, route)
  claim if is_reachable(changed, footprint, motion, start, goal) {
    changed.may_see(route[route.size - 1].at, goal.at)
  }

  more_barriers_never_help(room, changed, footprint, motion, start, goal)
  prove every other: List<Pose> {
    if leads_to(changed, footprint, motion, start, goal, other) {
      changed.may_see(route[route.size - 1].at, goal.at)
    }
  } by {
    prove Rect.spanning(other[other.size - 1].at, goal.at).has(route[route.size - 1].at)
  }
}
