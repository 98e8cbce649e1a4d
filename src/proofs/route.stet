// Why straightening always gives a legal route. Each waypoint has a simple way to the next, and two
// steps that are merged into one cover no new ground.
part of route

proof fn route_is_waypoints(room: Room, footprint: Footprint, poses: [Pose]) {
  require poses.size > 0, is_route(room, footprint, poses[0], poses)
  claim are_waypoints(room, footprint, poses)

  prove every i in 1..poses.size { is_hop(room, footprint, poses[i - 1], poses[i]) } by {
    stands_on_route(room, footprint, poses, i - 1)
    step_is_hop(room, footprint, poses[i - 1], poses[i])
  }
}

proof fn stands_on_route(room: Room, footprint: Footprint, poses: [Pose], at: Int) {
  require 0 <= at < poses.size, is_route(room, footprint, poses[0], poses)
  claim room.may_stand(footprint, poses[at])
}

pub proof fn route_is_in_range(room: Room, footprint: Footprint, poses: [Pose]) {
  require poses.size > 0, is_route(room, footprint, poses[0], poses)
  claim is_in_range(poses)

  prove every i in 0..poses.size { room.may_stand(footprint, poses[i]) } by {
    stands_on_route(room, footprint, poses, i)
  }
}

proof fn step_is_hop(room: Room, footprint: Footprint, from: Pose, to: Pose) {
  require room.may_stand(footprint, from), is_step(room, footprint, from, to)
  claim is_hop(room, footprint, from, to)
}

spec fn extended(poses: [Pose], next: Pose) -> [Pose] {
  n = poses.size
  kept = if n >= 2 and is_one_step(poses[n - 2], poses[n - 1], next) {
    poses[..n - 1]
  } else {
    poses
  }

  if kept.last() == next { kept } else { kept + [next] }
}

proof fn extending_keeps_route(room: Room, footprint: Footprint, poses: [Pose], next: Pose) {
  require poses.size > 0, is_route(room, footprint, poses[0], poses)
  require poses[poses.size - 1] == next or is_step(room, footprint, poses[poses.size - 1], next)
  claim is_route(room, footprint, poses[0], extended(poses, next))
  claim extended(poses, next).last() == next

  n = poses.size
  if n >= 2 and is_one_step(poses[n - 2], poses[n - 1], next) {
    steps_merge(room, footprint, poses[n - 2], poses[n - 1], next)
  }
}

proof fn steps_merge(room: Room, footprint: Footprint, a: Pose, b: Pose, c: Pose) {
  require is_one_step(a, b, c), is_step(room, footprint, a, b)
  require b == c or is_step(room, footprint, b, c)
  claim is_step(room, footprint, a, c)
}
