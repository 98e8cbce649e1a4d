// Why the search misses nothing. The areas cover every pose where the robot may stand, and each
// millimeter or turn of a route stays in an area or enters a linked one. So a search that follows
// every link visits the end of every route.
part of sliding

spec fn is_index_of(index: RectIndex, areas: [FreeArea]) -> Bool {
  index.rects.size == areas.size and every i in 0..areas.size { index.rects[i] == areas[i].rect }
}

spec fn are_linked(room: Room, footprint: Footprint, from: FreeArea, to: FreeArea) -> Bool {
  (a, b) = (from.rect, to.rect)
  x_gap = max(a.west - b.east, b.west - a.east)
  y_gap = max(a.south - b.north, b.south - a.north)
  if from.heading == to.heading {
    return (x_gap <= 1 and y_gap <= 0) or (x_gap <= 0 and y_gap <= 1)
  }

  any at: Point {
    a.has(at) and b.has(at) and room.may_turn(Circle.around(footprint), at)
  }
}

spec fn keeps_visits(before: Frontier, after: Frontier) -> Bool {
  after.is_done == before.is_done
    and after.visits.size == before.visits.size
    and every area in 0..before.visits.size {
      if before.visits[area] is not none { after.visits[area] is not none }
    }
}

// Every link from this area has been followed.
spec fn is_expanded(
  room: Room,
  footprint: Footprint,
  areas: [FreeArea],
  visits: [Visit?],
  area: Int,
) -> Bool {
  visits.size == areas.size and 0 <= area < areas.size and every next in 0..areas.size {
    if are_linked(room, footprint, areas[area], areas[next]) { visits[next] is not none }
  }
}

spec fn is_visited(areas: [FreeArea], visits: [Visit?], pose: Pose) -> Bool {
  visits.size == areas.size
    and any i in 0..areas.size { visits[i] is not none and areas[i].has(pose) }
}

spec fn is_complete(
  room: Room,
  footprint: Footprint,
  start: Pose,
  areas: [FreeArea],
  visits: [Visit?],
) -> Bool {
  every poses: List<Pose> {
    if is_route(room, footprint, start, poses) { is_visited(areas, visits, poses[poses.size - 1]) }
  }
}

// The areas cover the free floor, and no link leads out of the visited ones.
spec fn is_closed(room: Room, footprint: Footprint, areas: [FreeArea], visits: [Visit?]) -> Bool {
  visits.size == areas.size
    and (every pose: Pose {
      if room.may_stand(footprint, pose) {
        any area in areas { area.has(pose) }
      }
    })
    and every area in 0..areas.size {
      if visits[area] is not none { is_expanded(room, footprint, areas, visits, area) }
    }
}

proof fn search_is_complete(
  room: Room,
  footprint: Footprint,
  start: Pose,
  areas: [FreeArea],
  visits: [Visit?],
) {
  require is_closed(room, footprint, areas, visits)
  require if room.may_stand(footprint, start) { is_visited(areas, visits, start) }
  claim is_complete(room, footprint, start, areas, visits)

  prove every poses: List<Pose> {
    if is_route(room, footprint, start, poses) { is_visited(areas, visits, poses[poses.size - 1]) }
  } by {
    route_is_visited(room, footprint, areas, visits, poses, poses.size - 1)
  }
}

proof fn route_is_visited(
  room: Room,
  footprint: Footprint,
  areas: [FreeArea],
  visits: [Visit?],
  poses: [Pose],
  at: Int,
) {
  require is_closed(room, footprint, areas, visits), 0 <= at < poses.size
  require is_route(room, footprint, poses[0], poses), is_visited(areas, visits, poses[0])
  claim is_visited(areas, visits, poses[at])
  decreases at

  if at > 0 {
    route_is_visited(room, footprint, areas, visits, poses, at - 1)
    step_is_visited(room, footprint, areas, visits, poses[at - 1], poses[at])
  }
}

proof fn step_is_visited(
  room: Room,
  footprint: Footprint,
  areas: [FreeArea],
  visits: [Visit?],
  from: Pose,
  to: Pose,
) {
  require is_closed(room, footprint, areas, visits)
  require is_step(room, footprint, from, to), is_visited(areas, visits, from)
  claim is_visited(areas, visits, to)
  decreases millimeters_between(from.at, to.at)

  if from.heading != to.heading {
    // A turn joins two areas at one point.
    neighbor_is_visited(room, footprint, areas, visits, from, to)
  } else if from.at != to.at {
    next = Pose {
      at: Point { x: toward(from.at.x, to.at.x), y: toward(from.at.y, to.at.y) },
      heading: to.heading,
    }

    // A move is its first millimeter, and then a shorter move.
    neighbor_is_visited(room, footprint, areas, visits, from, next)
    step_is_visited(room, footprint, areas, visits, next, to)
  }
}

spec fn toward(from: Int, to: Int) -> Int {
  if from < to { from + 1 } else if from > to { from - 1 } else { from }
}

// The search has followed every move of one millimeter, and every turn.
proof fn neighbor_is_visited(
  room: Room,
  footprint: Footprint,
  areas: [FreeArea],
  visits: [Visit?],
  from: Pose,
  to: Pose,
) {
  require is_closed(room, footprint, areas, visits)
  require is_visited(areas, visits, from), room.may_stand(footprint, to)
  require if from.heading == to.heading {
    millimeters_between(from.at, to.at) == 1
  } else {
    from.at == to.at and room.may_turn(Circle.around(footprint), from.at)
  }

  claim is_visited(areas, visits, to)

  // Whichever areas hold the two poses are linked.
  prove every a in areas {
    every b in areas {
      if a.has(from) and b.has(to) { are_linked(room, footprint, a, b) }
    }
  }
}
