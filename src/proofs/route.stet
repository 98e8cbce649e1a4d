// Why straightening always gives a legal route. Each waypoint has a simple way to the next, and two
// steps that are merged into one cover no new ground.
part of route

proof fn route_is_waypoints(room: Room, footprint: Footprint, poses: [Pose]) {
  require poses.size > 0, is_route(room, footprint, poses[0], poses)
  claim are_waypoints(room, footprint, poses)
}

pub proof fn route_is_in_range(room: Room, footprint: Footprint, poses: [Pose]) {
  require poses.size > 0, is_route(room, footprint, poses[0], poses)
  claim is_in_range(poses)
}

spec fn extended(poses: [Pose], next: Pose) -> [Pose] {
  n = poses.size
  kept = if n >= 2 and is_one_step(poses[n - 2], poses[n - 1], next) {
    poses[..n - 1]
  } else {
    poses
  }

  if kept.last() == next { kept } else { kept + [next] }
}

proof fn extending_keeps_route(room: Room, footprint: Footprint, poses: [Pose], next: Pose) {
  require poses.size > 0, is_route(room, footprint, poses[0], poses)
  require poses[poses.size - 1] == next or is_step(room, footprint, poses[poses.size - 1], next)
  claim is_route(room, footprint, poses[0], extended(poses, next))
  claim extended(poses, next).last() == next
}
