// Decides why a goal has no route.
import ./free_areas { fits_somewhere }
import ./goal { Goal, is_reachable }
import ./robot { Footprint, Heading, Motion, Pose }
import ./room { Room }
import ./sliding { Sliding }

pub type Reason = blocked_start | blocked_station | no_route | only_by_sliding

pub spec fn Reason.holds(
  self,
  room: Room,
  footprint: Footprint,
  motion: Motion,
  start: Pose,
  goal: Goal,
) -> Bool {
  can_start = room.may_stand(footprint, start)
  can_end = any stop: Pose { goal.allows(room, stop) and room.may_stand(footprint, stop) }
  match self {
    :blocked_start => not can_start
    :blocked_station => can_start and not can_end
    :no_route => can_start and can_end and not is_reachable(room, footprint, :sliding, start, goal)

    // That sliding gets there is claimed of the search, by `why_unreachable` and `Plan.new`.
    :only_by_sliding => motion is :driving_only
  }
}

// For a load that can't slide, `by_sliding` is where the same footprint would get if it could.
pub fn why_unreachable(
  room: Room,
  footprint: Footprint,
  start: Pose,
  goal: Goal,
  by_sliding: Sliding?,
) -> Reason {
  spec motion = if by_sliding is none { Motion.sliding } else { :driving_only }
  proved require not is_reachable(room, footprint, motion, start, goal)
  proved require if by_sliding is some(sliding) { sliding.is_for(room, footprint, start) }
  claim result.holds(room, footprint, motion, start, goal)
  claim if result is :only_by_sliding { by_sliding is some(sliding) and sliding.gets_to(goal) }

  stops = goal.stops(room)
  fits_there = Heading.all.any(heading => {
    goal.accepts(heading) and fits_somewhere(room, footprint, heading, stops)
  })

  if not room.can_stand(footprint, start) {
    :blocked_start
  } else if not fits_there {
    :blocked_station
  } else if by_sliding is some(sliding) and sliding.gets_to(goal) {
    :only_by_sliding
  } else {
    :no_route
  }
}
