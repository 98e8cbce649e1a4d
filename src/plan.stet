// One load's routes to the stations, and what new obstacles would do to them.
import ./geometry { Rect, are_in_range }
import ./reach { Goal, Reach, is_reachable, leads_to }
import ./robot { Footprint, Pose }
import ./room { Room }
import ./route { can_follow }

// A goal, and the route that leads there today, if there is one.
pub data Trip { goal: Goal, route: List<Pose>? }

pub type Plan {
  pub readonly room: Room,
  pub readonly footprint: Footprint,
  pub readonly start: Pose,
  pub readonly trips: List<Trip>,
}
  claim every trip in @trips { is_right(@room, @footprint, @start, trip) }

pub spec fn is_right(room: Room, footprint: Footprint, start: Pose, trip: Trip) -> Bool {
  match trip.route {
    some(route) => leads_to(room, footprint, start, trip.goal, route)
    none => not is_reachable(room, footprint, start, trip.goal)
  }
}

pub fn Plan.new(room: Room, footprint: Footprint, start: Pose, goals: [Goal]) -> Plan {
  claim identical(result.room, room), result.footprint == footprint, result.start == start
  claim result.trips.size == goals.size
  claim every i in 0..goals.size { result.trips[i].goal == goals[i] }

  reach = Reach.explore(room, footprint, start)
  Plan {
    room,
    footprint,
    start,
    trips: goals.map(goal => Trip { goal, route: reach.route_to(goal) }),
  }
}

pub type Impact = already_unreachable | same_route | detour(List<Pose>) | cut_off

pub spec fn Plan.is_impact(self, changed: Room, trip: Trip, impact: Impact) -> Bool {
  was_reachable = is_reachable(@room, @footprint, @start, trip.goal)
  is_still_reachable = is_reachable(changed, @footprint, @start, trip.goal)
  match impact {
    :already_unreachable => not was_reachable and not is_still_reachable
    :same_route => was_reachable
      and trip.route is some(route)
      and leads_to(changed, @footprint, @start, trip.goal, route)
    :detour(detour) => was_reachable
      and trip.route is some(route)
      and not leads_to(changed, @footprint, @start, trip.goal, route)
      and leads_to(changed, @footprint, @start, trip.goal, detour)
    :cut_off => was_reachable and not is_still_reachable
  }
}

// The impact on each trip, where `changed` is this plan's room with new obstacles in it.
pub fn Plan.impacts(self, changed: Room) -> List<Impact> {
  proved require changed.has_all_of(@room)
  claim result.size == @trips.size
  claim every i in 0..@trips.size { @is_impact(changed, @trips[i], result[i]) }

  // Many obstacles are in no route's way, so the room is explored only once a route is blocked.
  var reach: Reach? = none
  var found = List<Impact>()
  for trip in @trips {
    invariant if reach is some(explored) {
      identical(explored.room, changed)
        and explored.footprint == @footprint
        and explored.start == @start
    }

    some(route) = trip.route else {
      proof more_barriers_never_help(@room, changed, @footprint, @start, trip.goal)
      found.push(:already_unreachable)
      continue
    }

    if can_follow(changed, @footprint, @start, route) {
      found.push(:same_route)
      continue
    }

    if reach is none { reach = Reach.explore(changed, @footprint, @start) }
    found.push(if reach?.route_to(trip.goal) is some(detour) { :detour(detour) } else { :cut_off })
  }

  found
}

// If the program finds a route among some obstacles, it also finds one among any subset of them.
pub proof fn adding_obstacles_never_helps(
  floor: Rect,
  fewer: [Rect],
  more: [Rect],
  footprint: Footprint,
  start: Pose,
  goals: [Goal],
) {
  require floor.is_in_range(), are_in_range(more)
  require every obstacle in fewer { more.has(obstacle) }
  claim if Plan.new(Room.new(floor, fewer), footprint, start, goals) returns before {
    if Plan.new(Room.new(floor, more), footprint, start, goals) returns after {
      every i in 0..goals.size {
        if after.trips[i].route is not none { before.trips[i].route is not none }
      }
    }
  } by {
    prove every goal in goals {
      if is_reachable(Room.new(floor, more), footprint, start, goal) {
        is_reachable(Room.new(floor, fewer), footprint, start, goal)
      }
    } by {
      more_barriers_never_help(
        Room.new(floor, fewer),
        Room.new(floor, more),
        footprint,
        start,
        goal,
      )
    }
  }
}

proof fn more_barriers_never_help(
  room: Room,
  changed: Room,
  footprint: Footprint,
  start: Pose,
  goal: Goal,
) {
  require changed.has_all_of(room)
  claim if is_reachable(changed, footprint, start, goal) {
    is_reachable(room, footprint, start, goal)
  }

  prove every poses: List<Pose> {
    if leads_to(changed, footprint, start, goal, poses) {
      leads_to(room, footprint, start, goal, poses)
    }
  }
}
