// One load's routes to the stations, and what new obstacles would do to them.
part proofs/plan

import ./circle { Circle }
import ./driving { Driving }
import ./geometry { Rect, are_in_range }
import ./goal { Goal, ends_nearest, is_reachable, leads_to }
import ./sliding { Sliding }
import ./robot { Footprint, Motion, Pose }
import ./room { Room }
import ./route { can_follow, is_route, route_is_in_range }

// A goal, and the route that leads there today, if there is one, with or without room to turn at
// its end.
pub data Trip { goal: Goal, route: List<Pose>?, has_room_to_turn: Bool }

pub type Plan {
  pub readonly room: Room,
  pub readonly footprint: Footprint,
  pub readonly motion: Motion,
  pub readonly start: Pose,
  pub readonly trips: List<Trip>,
}
  claim every trip in @trips { is_right(@room, @footprint, @motion, @start, trip) }

pub spec fn is_right(
  room: Room,
  footprint: Footprint,
  motion: Motion,
  start: Pose,
  trip: Trip,
) -> Bool {
  match trip.route {
    some(route) => leads_to(room, footprint, motion, start, trip.goal, route)
      and ends_nearest(room, footprint, motion, start, trip.goal, route)
      and trip.has_room_to_turn == may_turn_after(room, footprint, route)
    none => not is_reachable(room, footprint, motion, start, trip.goal)
  }
}

pub fn Plan.new(
  room: Room,
  footprint: Footprint,
  motion: Motion,
  start: Pose,
  goals: [Goal],
) -> Plan {
  claim identical(result.room, room), result.footprint == footprint
  claim result.motion == motion, result.start == start
  claim result.trips.size == goals.size
  claim every i in 0..goals.size { result.trips[i].goal == goals[i] }

  search = Search.explore(room, footprint, motion, start)
  trips = goals.map(goal => {
    route = search.route_to(goal)
    has_room_to_turn = route is some(poses) and can_turn_after(room, footprint, poses)
    Trip { goal, route, has_room_to_turn }
  })

  Plan { room, footprint, motion, start, trips }
}

spec fn may_turn_after(room: Room, footprint: Footprint, route: [Pose]) -> Bool {
  route.last() is some(stop) and room.may_turn(Circle.around(footprint), stop.at)
}

fn can_turn_after(room: Room, footprint: Footprint, route: [Pose]) -> Bool {
  proved require route.size > 0, is_route(room, footprint, route[0], route)
  claim result == may_turn_after(room, footprint, route)

  proof route_is_in_range(room, footprint, route)
  room.can_turn(Circle.around(footprint), route[route.size - 1].at)
}

// Each way of moving has its own search.
type Search = sliding(Sliding) | driving_only(Driving)

fn Search.explore(room: Room, footprint: Footprint, motion: Motion, start: Pose) -> Search {
  claim result.is_for(room, footprint, motion, start)

  match motion {
    :sliding => :sliding(Sliding.explore(room, footprint, start))
    :driving_only => :driving_only(Driving.explore(room, footprint, start))
  }
}

spec fn Search.is_for(self, room: Room, footprint: Footprint, motion: Motion, start: Pose) -> Bool {
  match self {
    :sliding(sliding) => motion is :sliding and sliding.is_for(room, footprint, start)
    :driving_only(driving) => motion is :driving_only and driving.is_for(room, footprint, start)
  }
}

fn Search.route_to(self, goal: Goal) -> List<Pose>? {
  match self {
    :sliding(sliding) => sliding.route_to(goal)
    :driving_only(driving) => driving.route_to(goal)
  }
}

pub type Impact =
  | already_unreachable
  | same_route(loses_room_to_turn: Bool)
  | detour(route: List<Pose>, loses_room_to_turn: Bool)
  | cut_off

pub spec fn Plan.is_impact(self, changed: Room, trip: Trip, impact: Impact) -> Bool {
  was_reachable = is_reachable(@room, @footprint, @motion, @start, trip.goal)
  is_still_reachable = is_reachable(changed, @footprint, @motion, @start, trip.goal)
  match impact {
    :already_unreachable => not was_reachable and not is_still_reachable
    :same_route(loses_room) => was_reachable
      and trip.route is some(route)
      and leads_to(changed, @footprint, @motion, @start, trip.goal, route)
      and ends_nearest(changed, @footprint, @motion, @start, trip.goal, route)
      and loses_room == @takes_room_to_turn(changed, trip, route)
    :detour(detour, loses_room) => was_reachable
      and trip.route is some(route)
      and not is_route(changed, @footprint, @start, route)
      and leads_to(changed, @footprint, @motion, @start, trip.goal, detour)
      and ends_nearest(changed, @footprint, @motion, @start, trip.goal, detour)
      and loses_room == @takes_room_to_turn(changed, trip, detour)
    :cut_off => was_reachable and not is_still_reachable
  }
}

// Whether the robot has room to turn at the end of today's route, but none at the end of `after`.
spec fn Plan.takes_room_to_turn(self, changed: Room, trip: Trip, after: [Pose]) -> Bool {
  trip.route is some(route)
    and may_turn_after(@room, @footprint, route)
    and not may_turn_after(changed, @footprint, after)
}

// Whether the new obstacles cut the goal off, block its route or take its room to turn.
pub spec fn Plan.is_harmed(self, changed: Room, trip: Trip) -> Bool {
  trip.route is some(route)
    and (not is_reachable(changed, @footprint, @motion, @start, trip.goal)
      or not is_route(changed, @footprint, @start, route)
      or @takes_room_to_turn(changed, trip, route))
}

// The impact on each trip, where `changed` is this plan's room with new obstacles in it.
pub fn Plan.impacts(self, changed: Room) -> List<Impact> {
  proved require changed.has_all_of(@room)
  claim result.size == @trips.size
  claim every i in 0..@trips.size { @is_impact(changed, @trips[i], result[i]) }

  // Many obstacles are in no route's way, so the room is explored only once a route is blocked.
  var search: Search? = none
  var found = List<Impact>()
  for trip in @trips {
    invariant if search is some(explored) { explored.is_for(changed, @footprint, @motion, @start) }

    proof more_barriers_never_help(@room, changed, @footprint, @motion, @start, trip.goal)
    some(route) = trip.route else {
      found.push(:already_unreachable)
      continue
    }

    if can_follow(changed, @footprint, @start, route) {
      proof hidden_goal_is_cut_off(@room, changed, @footprint, @motion, @start, trip.goal, route)
      found.push(
        if changed.can_see(route[route.size - 1].at, trip.goal.at) {
          :same_route(trip.has_room_to_turn and not can_turn_after(changed, @footprint, route))
        } else {
          :cut_off
        }
      )

      continue
    }

    if search is none {
      search = Search.explore(changed, @footprint, @motion, @start)
    }

    found.push(
      if search?.route_to(trip.goal) is some(detour) {
        :detour(detour, trip.has_room_to_turn and not can_turn_after(changed, @footprint, detour))
      } else {
        :cut_off
      }
    )
  }

  found
}
