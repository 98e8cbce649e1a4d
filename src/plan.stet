// One load's routes to the stations, and what new obstacles would do to them.
part proofs/plan

import ./circle { Circle }
import ./driving { Driving }
import ./geometry { Rect, are_in_range }
import ./goal { Goal, ends_nearest, is_reachable, leads_to }
import ./reason { Reason, why_unreachable }
import ./robot { Footprint, Motion, Pose }
import ./room { Room }
import ./route { can_follow, is_route }
import ./sliding { Sliding }

// A goal, and how the load gets there today, or why it doesn't.
pub data Trip { goal: Goal, outcome: Outcome }

pub type Outcome = reached(route: List<Pose>, has_room_to_turn: Bool) | unreachable(Reason)

pub type Plan {
  pub readonly room: Room,
  pub readonly footprint: Footprint,
  pub readonly motion: Motion,
  pub readonly start: Pose,
  pub readonly trips: List<Trip>,
}
  claim every trip in @trips { is_right(@room, @footprint, @motion, @start, trip) }

pub spec fn is_right(
  room: Room,
  footprint: Footprint,
  motion: Motion,
  start: Pose,
  trip: Trip,
) -> Bool {
  match trip.outcome {
    :reached(route, has_room_to_turn) => leads_to(room, footprint, motion, start, trip.goal, route)
      and ends_nearest(room, footprint, motion, start, trip.goal, route)
      and has_room_to_turn == may_turn_after(room, footprint, route)
    :unreachable(reason) => not is_reachable(room, footprint, motion, start, trip.goal)
      and reason.holds(room, footprint, motion, start, trip.goal)
  }
}

pub fn Plan.new(
  room: Room,
  footprint: Footprint,
  motion: Motion,
  start: Pose,
  goals: [Goal],
) -> Plan {
  claim identical(result.room, room), result.footprint == footprint
  claim result.motion == motion, result.start == start
  claim result.trips.size == goals.size
  claim every i in 0..goals.size { result.trips[i].goal == goals[i] }
  claim if Sliding.explore(room, footprint, start) returns sliding {
    every trip in result.trips {
      if trip.outcome is :unreachable(:only_by_sliding) { sliding.gets_to(trip.goal) }
    }
  }

  routes = routes_to(room, footprint, motion, start, goals)

  // This second search is only needed to say why a goal is out of reach.
  by_sliding: Sliding? = if motion is :driving_only and routes.any(route => route is none) {
    Sliding.explore(room, footprint, start)
  } else {
    none
  }

  var trips = List<Trip>()
  for i, goal in goals {
    outcome: Outcome = match routes[i] {
      some(route) => :reached(route, can_turn_after(room, footprint, route))
      none => :unreachable(why_unreachable(room, footprint, start, goal, by_sliding))
    }

    trips.push(Trip { goal, outcome })
  }

  Plan { room, footprint, motion, start, trips }
}

// A search can be large, so this one is dropped before `Plan.new` starts another.
fn routes_to(
  room: Room,
  footprint: Footprint,
  motion: Motion,
  start: Pose,
  goals: [Goal],
) -> List<List<Pose>?> {
  search = Search.explore(room, footprint, motion, start)
  goals.map(goal => search.route_to(goal))
}

spec fn may_turn_after(room: Room, footprint: Footprint, route: [Pose]) -> Bool {
  route.last() is some(stop) and room.may_turn(Circle.around(footprint), stop.at)
}

fn can_turn_after(room: Room, footprint: Footprint, route: [Pose]) -> Bool {
  proved require route.size > 0, is_route(room, footprint, route[0], route)
  claim result == may_turn_after(room, footprint, route)

  room.can_turn(Circle.around(footprint), route[route.size - 1].at)
}

// Each way of moving has its own search.
type Search = sliding(Sliding) | driving_only(Driving)

fn Search.explore(room: Room, footprint: Footprint, motion: Motion, start: Pose) -> Search {
  claim result.is_for(room, footprint, motion, start)

  match motion {
    :sliding => :sliding(Sliding.explore(room, footprint, start))
    :driving_only => :driving_only(Driving.explore(room, footprint, start))
  }
}

spec fn Search.is_for(self, room: Room, footprint: Footprint, motion: Motion, start: Pose) -> Bool {
  match self {
    :sliding(sliding) => motion is :sliding and sliding.is_for(room, footprint, start)
    :driving_only(driving) => motion is :driving_only and driving.is_for(room, footprint, start)
  }
}

fn Search.route_to(self, goal: Goal) -> List<Pose>? {
  match self {
    :sliding(sliding) => sliding.route_to(goal)
    :driving_only(driving) => driving.route_to(goal)
  }
}

// What new obstacles do to a trip. A goal that's `still_reachable` needs a detour, loses its room
// to turn, or both. If it does neither, it's `unharmed`.
pub type Impact =
  | already_unreachable
  | unharmed
  | still_reachable(route: List<Pose>, is_detour: Bool, loses_room_to_turn: Bool)
  | cut_off

pub spec fn Plan.is_impact(self, changed: Room, trip: Trip, impact: Impact) -> Bool {
  was_reachable = is_reachable(@room, @footprint, @motion, @start, trip.goal)
  is_still_reachable = is_reachable(changed, @footprint, @motion, @start, trip.goal)
  match impact {
    :already_unreachable => not was_reachable and not is_still_reachable
    :unharmed => was_reachable
      and trip.outcome is :reached(route, _)
      and leads_to(changed, @footprint, @motion, @start, trip.goal, route)
      and ends_nearest(changed, @footprint, @motion, @start, trip.goal, route)
      and not @takes_room_to_turn(changed, route, route)
    :still_reachable(after, is_detour, loses_room) => was_reachable
      and trip.outcome is :reached(route, _)
      and leads_to(changed, @footprint, @motion, @start, trip.goal, after)
      and ends_nearest(changed, @footprint, @motion, @start, trip.goal, after)
      and is_detour != is_route(changed, @footprint, @start, route)
      and loses_room == @takes_room_to_turn(changed, route, after)
      and (is_detour or (after == route and loses_room))
    :cut_off => was_reachable and not is_still_reachable
  }
}

// Whether the robot has room to turn at the end of today's route, but none at the end of `after`.
spec fn Plan.takes_room_to_turn(self, changed: Room, route: [Pose], after: [Pose]) -> Bool {
  may_turn_after(@room, @footprint, route) and not may_turn_after(changed, @footprint, after)
}

// Whether the new obstacles cut the goal off, block its route or take its room to turn.
pub spec fn Plan.is_harmed(self, changed: Room, trip: Trip) -> Bool {
  trip.outcome is :reached(route, _)
    and (not is_reachable(changed, @footprint, @motion, @start, trip.goal)
      or not is_route(changed, @footprint, @start, route)
      or @takes_room_to_turn(changed, route, route))
}

// The impact on each trip, where `changed` is this plan's room with new obstacles in it.
pub fn Plan.impacts(self, changed: Room) -> List<Impact> {
  proved require changed.has_all_of(@room)
  claim result.size == @trips.size
  claim every i in 0..@trips.size { @is_impact(changed, @trips[i], result[i]) }

  // Many obstacles are in no route's way, so the room is explored only once a route is blocked.
  var search: Search? = none
  var found = List<Impact>()
  for trip in @trips { found.push(@impact_on(trip, changed, edit search)) }

  found
}

fn Plan.impact_on(self, trip: Trip, changed: Room, edit search: Search?) -> Impact {
  proved require changed.has_all_of(@room), is_right(@room, @footprint, @motion, @start, trip)
  proved require if search is some(explored) {
    explored.is_for(changed, @footprint, @motion, @start)
  }

  claim if search is some(explored) { explored.is_for(changed, @footprint, @motion, @start) }
  claim @is_impact(changed, trip, result)

  proof more_barriers_never_help(@room, changed, @footprint, @motion, @start, trip.goal)
  :reached(route, had_room) = trip.outcome else return :already_unreachable

  if can_follow(changed, @footprint, @start, route) {
    // A goal that's now hidden from its stop needs no new search. No nearer stop had a route, new
    // obstacles can't give it one, and what hides the goal here also hides it from farther back.
    proof hidden_goal_is_cut_off(@room, changed, @footprint, @motion, @start, trip.goal, route)
    if not changed.can_see(route[route.size - 1].at, trip.goal.at) { return :cut_off }
    return @impact_of_taking(route, changed, had_room, is_detour: false)
  }

  if search is none {
    search = Search.explore(changed, @footprint, @motion, @start)
  }

  detour = search?.route_to(trip.goal) else return :cut_off
  @impact_of_taking(detour, changed, had_room, is_detour: true)
}

// The impact on a trip whose goal is still reached, by this route.
fn Plan.impact_of_taking(
  self,
  route: [Pose],
  changed: Room,
  had_room_to_turn: Bool,
  is_detour: Bool,
) -> Impact {
  proved require is_route(changed, @footprint, @start, route)

  loses_room = had_room_to_turn and not can_turn_after(changed, @footprint, route)
  if is_detour or loses_room { :still_reachable(route, is_detour, loses_room) } else { :unharmed }
}
