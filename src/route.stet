// A route is a list of poses. Each is reached from the one before by a straight move along an axis,
// or by a turn on the spot.
import ./circle { Circle }
import ./geometry { Point, Rect }
import ./robot { Footprint, Pose }
import ./room { Room }

pub spec fn is_between(at: Point, a: Point, b: Point) -> Bool {
  min(a.x, b.x) <= at.x <= max(a.x, b.x) and min(a.y, b.y) <= at.y <= max(a.y, b.y)
}

pub spec fn is_step(room: Room, footprint: Footprint, from: Pose, to: Pose) -> Bool {
  if from.heading != to.heading {
    return from.at == to.at
      and room.may_turn(Circle.around(footprint), from.at)
      and room.may_stand(footprint, to)
  }

  (from.at.x == to.at.x or from.at.y == to.at.y) and every at: Point {
    if is_between(at, from.at, to.at) {
      room.may_stand(footprint, Pose { at, heading: to.heading })
    }
  }
}

pub spec fn is_route(room: Room, footprint: Footprint, start: Pose, poses: [Pose]) -> Bool {
  poses.size > 0
    and poses[0] == start
    and room.may_stand(footprint, start)
    and every i in 1..poses.size { is_step(room, footprint, poses[i - 1], poses[i]) }
}

fn can_step(room: Room, footprint: Footprint, from: Pose, to: Pose) -> Bool {
  claim if result { is_step(room, footprint, from, to) }

  if from.heading != to.heading {
    return from.at == to.at
      and room.can_turn(Circle.around(footprint), from.at)
      and room.can_stand(footprint, to)
  }

  (from.at.x == to.at.x or from.at.y == to.at.y)
    and room.is_clear_along(footprint, to.heading, Rect.spanning(from.at, to.at))
}

pub fn can_follow(room: Room, footprint: Footprint, start: Pose, poses: [Pose]) -> Bool {
  claim if result { is_route(room, footprint, start, poses) }

  if poses.first() != start or not room.can_stand(footprint, start) { return false }
  for i in 1..poses.size {
    if not can_step(room, footprint, poses[i - 1], poses[i]) { return false }
  }

  true
}

// Makes a route from the first waypoint to the last, and skips those that it doesn't need. Each
// waypoint has to be a turn away from the one before, or two moves at a right angle.
pub fn straightened(room: Room, footprint: Footprint, waypoints: [Pose]) -> List<Pose> {
  require not waypoints.is_empty()

  var poses: List<Pose> = [waypoints[0]]
  for stretch in waypoints.chunks_by(waypoint => waypoint.heading) {
    extend(edit poses, stretch[0])
    var at = 0
    while at < stretch.size - 1 {
      (corner, next) = farthest_shortcut(room, footprint, stretch, at)
      extend(edit poses, corner)
      extend(edit poses, stretch[next])
      at = next
    }
  }

  poses
}

// Returns the corner of two moves that lead from `stretch[at]` to a later waypoint, and that one's
// position.
fn farthest_shortcut(room: Room, footprint: Footprint, stretch: [Pose], at: Size) -> (Pose, Size) {
  from = stretch[at]
  for next in reverse at + 1..stretch.size {
    to = stretch[next]
    for point in [Point { x: to.at.x, y: from.at.y }, Point { x: from.at.x, y: to.at.y }] {
      corner = Pose { ..from, at: point }
      if can_step(room, footprint, from, corner) and can_step(room, footprint, corner, to) {
        return (corner, next)
      }
    }
  }

  panic("a waypoint can be reached from the one before it")
}

// Adds a pose. Two moves along one line become one move, or none if they cancel out.
fn extend(edit poses: List<Pose>, next: Pose) {
  if poses is [.., before, last] and is_one_line(before, last, next) { _ = poses.pop() }
  if poses.last() != next { poses.push(next) }
}

fn is_one_line(a: Pose, b: Pose, c: Pose) -> Bool {
  a.heading == b.heading
    and b.heading == c.heading
    and ((a.at.x == b.at.x and b.at.x == c.at.x) or (a.at.y == b.at.y and b.at.y == c.at.y))
}
