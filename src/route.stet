// A route is a list of poses. Each is reached from the one before by a straight move along an axis,
// or by a turn on the spot.
part proofs/route

import ./circle { Circle }
import ./geometry { Point, Rect }
import ./robot { Footprint, Heading, Pose, as_seen }
import ./room { Room }

// The way that a move goes, as the robot sees it. These are in counterclockwise order.
pub table Direction | awkwardness: Int {
  forward           | 0
  left              | 2
  backward          | 1
  right             | 2
}

pub fn direction(from: Pose, to: Point) -> Direction {
  // A robot that goes this way for the distance between the two ends up at `to`.
  claim if from.at.x == to.x or from.at.y == to.y {
    (dx, dy) = (to.x - from.at.x, to.y - from.at.y)
    length = max(dx, -dx) + max(dy, -dy)
    as_seen(from.heading, dx, dy) == match result {
      :forward => (length, 0)
      :left => (0, length)
      :backward => (-length, 0)
      :right => (0, -length)
    }
  }

  bearing: Heading = if to.x == from.at.x {
    if to.y > from.at.y { :north } else { :south }
  } else {
    if to.x > from.at.x { :east } else { :west }
  }

  Direction.all[(Int(bearing) - Int(from.heading)).floor_mod(4)]
}

pub spec fn is_between(at: Point, a: Point, b: Point) -> Bool {
  min(a.x, b.x) <= at.x <= max(a.x, b.x) and min(a.y, b.y) <= at.y <= max(a.y, b.y)
}

pub spec fn is_step(room: Room, footprint: Footprint, from: Pose, to: Pose) -> Bool {
  if from.heading != to.heading {
    return from.at == to.at
      and room.may_turn(Circle.around(footprint), from.at)
      and room.may_stand(footprint, to)
  }

  (from.at.x == to.at.x or from.at.y == to.at.y) and every at: Point {
    if is_between(at, from.at, to.at) {
      room.may_stand(footprint, Pose { at, heading: to.heading })
    }
  }
}

pub spec fn is_route(room: Room, footprint: Footprint, start: Pose, poses: [Pose]) -> Bool {
  poses.size > 0
    and poses[0] == start
    and room.may_stand(footprint, start)
    and every i in 1..poses.size { is_step(room, footprint, poses[i - 1], poses[i]) }
}

// Whether the robot ends up neither to the left nor to the right of where it was.
pub spec fn keeps_lane(from: Pose, to: Point) -> Bool {
  as_seen(from.heading, to.x - from.at.x, to.y - from.at.y).1 == 0
}

pub spec fn never_slides(poses: [Pose]) -> Bool {
  every i in 1..poses.size { keeps_lane(poses[i - 1], poses[i].at) }
}

pub spec fn is_in_range(poses: [Pose]) -> Bool {
  every pose in poses { pose.at.is_in_range() }
}

fn can_step(room: Room, footprint: Footprint, from: Pose, to: Pose) -> Bool {
  proved require room.may_stand(footprint, from)
  claim result == is_step(room, footprint, from, to)

  if from.heading != to.heading {
    return from.at == to.at
      and room.can_turn(Circle.around(footprint), from.at)
      and room.can_stand(footprint, to)
  }

  (from.at.x == to.at.x or from.at.y == to.at.y)
    and room.is_clear_along(footprint, to.heading, Rect.spanning(from.at, to.at))
}

pub fn can_follow(room: Room, footprint: Footprint, start: Pose, poses: [Pose]) -> Bool {
  claim result == is_route(room, footprint, start, poses)

  if poses.first() != start or not room.can_stand(footprint, start) { return false }
  for i in 1..poses.size {
    if not can_step(room, footprint, poses[i - 1], poses[i]) { return false }
  }

  true
}

// Whether any step goes sideways.
pub fn has_slide(poses: [Pose]) -> Bool {
  claim never panics
  claim if never_slides(poses) { not result }

  for i in 1..poses.size {
    (from, to) = (poses[i - 1], poses[i])
    if from.at != to.at and direction(from, to.at) is :left | :right { return true }
  }

  false
}

// Whether the robot can move to `corner` and on to `to.at`, and then turn there if it has to.
pub spec fn is_hop_by(
  room: Room,
  footprint: Footprint,
  from: Pose,
  corner: Point,
  to: Pose,
) -> Bool {
  (bend, arrival) = (Pose { ..from, at: corner }, Pose { ..from, at: to.at })
  is_step(room, footprint, from, bend)
    and is_step(room, footprint, bend, arrival)
    and is_step(room, footprint, arrival, to)
}

// Whether two moves and a turn, in that order, lead from one pose to the other.
pub spec fn is_hop(room: Room, footprint: Footprint, from: Pose, to: Pose) -> Bool {
  opaque
  is_hop_by(room, footprint, from, Point { x: to.at.x, y: from.at.y }, to)
    or is_hop_by(room, footprint, from, Point { x: from.at.x, y: to.at.y }, to)
}

pub spec fn are_waypoints(room: Room, footprint: Footprint, poses: [Pose]) -> Bool {
  poses.size > 0
    and room.may_stand(footprint, poses[0])
    and every i in 1..poses.size { is_hop(room, footprint, poses[i - 1], poses[i]) }
}

// Makes a route from the first waypoint to the last, and skips those that it doesn't need.
pub fn straightened(room: Room, footprint: Footprint, waypoints: [Pose]) -> List<Pose> {
  proved require are_waypoints(room, footprint, waypoints)
  claim is_route(room, footprint, waypoints[0], result), result.last() == waypoints.last()
  claim never panics except ["deep recursion"]

  // The corners that one pass adds are waypoints for the next, which may find more shortcuts.
  var poses = with_shortcuts(room, footprint, waypoints)
  loop {
    proof route_is_waypoints(room, footprint, poses)
    again = with_shortcuts(room, footprint, poses)
    if again.size >= poses.size { return poses }
    poses = again
  }
}

fn with_shortcuts(room: Room, footprint: Footprint, waypoints: [Pose]) -> List<Pose> {
  proved require are_waypoints(room, footprint, waypoints)
  claim is_route(room, footprint, waypoints[0], result), result.last() == waypoints.last()

  var poses: List<Pose> = [waypoints[0]]
  var at = 0
  while at < waypoints.size - 1 {
    invariant is_route(room, footprint, waypoints[0], poses), poses.last() == waypoints[at]

    (way, next) = farthest_shortcut(room, footprint, waypoints, at)
    for pose in way {
      spec before = poses
      extend(edit poses, pose)
      proof extending_keeps_route(room, footprint, before, pose)
    }

    at = next
  }

  poses
}

// How many waypoints one shortcut may skip. Without a bound, a winding route would take quadratic
// time. Later passes join the shortcuts into longer ones.
const look_ahead = 100

// Returns a simple way from `waypoints[at]` to a later waypoint, and that one's position.
fn farthest_shortcut(
  room: Room,
  footprint: Footprint,
  waypoints: [Pose],
  at: Size,
) -> (List<Pose>, Size) {
  proved require at + 1 < waypoints.size, is_hop(room, footprint, waypoints[at], waypoints[at + 1])
  claim never panics except ["deep recursion"]
  claim at < result.1 < waypoints.size
  claim is_route(room, footprint, waypoints[at], result.0), result.0.last() == waypoints[result.1]

  from = waypoints[at]
  for next in reverse at + 2..min(at + 1 + look_ahead, waypoints.size) {
    if easiest_way(room, footprint, from, waypoints[next]) is some(way) { return (way, next) }
  }

  way = easiest_way(room, footprint, from, waypoints[at + 1])
    else panic("a waypoint can be reached from the one before it")
  (way, at + 1)
}

// The least awkward of the simple ways that are clear.
fn easiest_way(room: Room, footprint: Footprint, from: Pose, to: Pose) -> List<Pose>? {
  claim never panics except ["deep recursion"]
  claim if result is some(way) { is_route(room, footprint, from, way) and way.last() == to }
  claim if is_hop(room, footprint, from, to) { result is not none }

  ways = simple_ways(from, to).filter(way => can_follow(room, footprint, from, way))
  prove every way in ways { is_in_range(way) } by { route_is_in_range(room, footprint, way) }
  ways.min_by(way => awkwardness(way))
}

// The ways that take at most two moves and one turn, whether or not they're clear.
fn simple_ways(from: Pose, to: Pose) -> List<List<Pose>> {
  claim every way in result { way.size == 4 and way.last() == to }

  var ways = List<List<Pose>>()
  for corner in [Point { x: to.at.x, y: from.at.y }, Point { x: from.at.x, y: to.at.y }] {
    (before_turn, after_turn) = (Pose { ..from, at: corner }, Pose { ..to, at: corner })
    ways.push([from, before_turn, after_turn, to])
    if from.heading != to.heading {
      ways.push([from, Pose { ..to, at: from.at }, after_turn, to])
      ways.push([from, before_turn, Pose { ..from, at: to.at }, to])
    }
  }

  ways
}

// Among ways of the same length, this favors driving forward and avoids sliding sideways.
fn awkwardness(way: [Pose]) -> Int {
  proved require way.size <= 4, is_in_range(way)
  claim never panics

  var total = 0
  for i in 1..way.size {
    total += direction(way[i - 1], way[i].at).awkwardness * way[i - 1].at.distance_to(way[i].at)
  }

  total
}

// Adds a pose. Two moves along one line become one, or none if they cancel out, and so do two
// turns.
fn extend(edit poses: List<Pose>, next: Pose) {
  claim poses == extended(old poses, next)

  if poses is [.., before, last] and is_one_step(before, last, next) { _ = poses.pop() }
  if poses.last() != next { poses.push(next) }
}

fn is_one_step(a: Pose, b: Pose, c: Pose) -> Bool {
  same_x = a.at.x == b.at.x and b.at.x == c.at.x
  same_y = a.at.y == b.at.y and b.at.y == c.at.y
  same_heading = a.heading == b.heading and b.heading == c.heading
  (same_x and same_y) or (same_heading and (same_x or same_y))
}
