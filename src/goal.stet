// What it means to reach a station, for both kinds of load. Each search is proved against this.
import ./geometry { Point, Rect, millimeters_between }
import ./robot { Extent, Footprint, Heading, Motion, Pose, as_seen }
import ./room { Room }
import ./route { can_follow, has_slide, is_route, never_slides }

// Where the robot has to get to. With no heading, any will do. With one, the robot may stop up to
// `stop_short` before it.
pub data Goal { at: Point, heading: Heading?, stop_short: Extent = 0 }
  where at.is_in_range() and (stop_short == 0 or heading is not none)

pub fn Goal.accepts(self, heading: Heading) -> Bool { @heading is none or @heading == heading }

// Whether the robot may stop like this: the goal is straight ahead of it and near enough, with
// nothing in between.
pub spec fn Goal.allows(self, room: Room, stop: Pose) -> Bool {
  claim if @stop_short == 0 { result == (stop.at == @at and @accepts(stop.heading)) }

  (ahead, leftward) = as_seen(stop.heading, @at.x - stop.at.x, @at.y - stop.at.y)
  @accepts(stop.heading)
    and leftward == 0
    and 0 <= ahead <= @stop_short
    and room.may_see(stop.at, @at)
}

// The line of points where the robot may stop.
pub fn Goal.stops(self, room: Room) -> Rect {
  claim every stop: Pose {
    @allows(room, stop) == (@accepts(stop.heading) and result.has(stop.at))
  }

  if @stop_short == 0 { return Rect.spanning(@at, @at) }

  // This leaves out the goal's own point, which may be on a wall or on a rack's face.
  line = Rect.spanning(@behind(1), @behind(@stop_short))
  blocked_at = room.barriers.meeting(line)
    .map(i => room.barriers.rects[i].intersection(line).nearest_to(@at).distance_to(@at))
  farthest = if blocked_at.min() is some(nearest) { nearest - 1 } else { @stop_short }
  Rect.spanning(@at, @behind(farthest))
}

// Where the robot is if it stops this far short.
fn Goal.behind(self, distance: Extent) -> Point {
  match @heading {
    none => @at
    some(:east) => Point { ..@at, x: @at.x - distance }
    some(:north) => Point { ..@at, y: @at.y - distance }
    some(:west) => Point { ..@at, x: @at.x + distance }
    some(:south) => Point { ..@at, y: @at.y + distance }
  }
}

// How far short of the goal the robot is if it stops there.
pub spec fn Goal.shortfall(self, stop: Point) -> Int { millimeters_between(stop, @at) }

pub spec fn Goal.is_end_of(self, room: Room, poses: [Pose]) -> Bool {
  poses.last() is some(end) and @allows(room, end)
}

// Whether these poses are a legal route from the start to the goal.
pub spec fn leads_to(
  room: Room,
  footprint: Footprint,
  motion: Motion,
  start: Pose,
  goal: Goal,
  poses: [Pose],
) -> Bool {
  is_route(room, footprint, start, poses)
    and goal.is_end_of(room, poses)
    and (motion is :sliding or never_slides(poses))
}

// Whether any legal route leads to the goal. This knows nothing of either search.
pub spec fn is_reachable(
  room: Room,
  footprint: Footprint,
  motion: Motion,
  start: Pose,
  goal: Goal,
) -> Bool {
  any poses: List<Pose> { leads_to(room, footprint, motion, start, goal, poses) }
}

// Whether no legal route ends nearer to the goal than these poses do.
pub spec fn ends_nearest(
  room: Room,
  footprint: Footprint,
  motion: Motion,
  start: Pose,
  goal: Goal,
  poses: [Pose],
) -> Bool {
  poses.last() is some(end) and every other: List<Pose> {
    if leads_to(room, footprint, motion, start, goal, other) {
      goal.shortfall(end.at) <= goal.shortfall(other[other.size - 1].at)
    }
  }
}

// Each caller proves that this check passes. It's cheap, and stays as a last defense for the robot.
pub fn check_route(
  room: Room,
  footprint: Footprint,
  motion: Motion,
  start: Pose,
  goal: Goal,
  poses: [Pose],
) {
  proved require leads_to(room, footprint, motion, start, goal, poses)
  claim never panics except ["deep recursion"]

  is_at_goal =
    poses.last() is some(end) and goal.stops(room).has(end.at) and goal.accepts(end.heading)
  moves_rightly = motion is :sliding or not has_slide(poses)
  if not (is_at_goal and moves_rightly and can_follow(room, footprint, start, poses)) {
    panic("a planned route is clear, slides only if it may, and ends at its goal")
  }
}
