// Why the search's waypoints can always be made into a route. Each visit enters its area a hop from
// where the search entered the one before, and that one's visit never changes again.
part of reach

spec fn are_free(room: Room, footprint: Footprint, areas: [FreeArea]) -> Bool {
  every area in areas { area.is_free(room, footprint) }
}

// Each visit is in its area, and is either the start or a hop from a visit that's nearer to it.
spec fn lead_back(
  room: Room,
  footprint: Footprint,
  start: Pose,
  areas: [FreeArea],
  visits: [Visit?],
) -> Bool {
  visits.size == areas.size and every area in 0..areas.size {
    if visits[area] is some(visit) {
      areas[area].has(visit.entry) and visit.depth.links >= 0 and match visit.previous {
        none => visit.entry == start
        some(previous) => previous < visits.size
          and visits[previous] is some(before)
          and before.depth.links < visit.depth.links
          and is_hop(room, footprint, before.entry, visit.entry)
      }
    }
  }
}

spec fn is_sound(
  room: Room,
  footprint: Footprint,
  start: Pose,
  areas: [FreeArea],
  frontier: Frontier,
) -> Bool {
  lead_back(room, footprint, start, areas, frontier.visits) and every area in 0..areas.size {
    if frontier.visits[area] is some(visit) and visit.previous is some(previous) {
      frontier.is_done[previous]
    }
  }
}

// An area is a rectangle, so it holds the corner between any two of its points.
proof fn hop_within(room: Room, footprint: Footprint, area: FreeArea, at: Point, to: Pose) {
  require area.is_free(room, footprint), area.rect.has(at), area.rect.has(to.at)
  require to.heading == area.heading
    or (room.may_stand(footprint, to) and room.may_turn(Circle.around(footprint), to.at))
  claim is_hop(room, footprint, Pose { at, heading: area.heading }, to)

  prove is_hop_by(
    room,
    footprint,
    Pose { at, heading: area.heading },
    Point { x: to.at.x, y: at.y },
    to,
  )
}

// The robot first moves along the edge that the areas share, and then across it.
proof fn hop_over_edge(
  room: Room,
  footprint: Footprint,
  from: FreeArea,
  to: FreeArea,
  at: Point,
  entry: Pose,
) {
  require from.is_free(room, footprint), to.is_free(room, footprint), from.rect.has(at)
  require from.heading == to.heading, are_linked(room, footprint, from, to)
  require entry == to.nearest_to(at)
  claim is_hop(room, footprint, Pose { at, heading: from.heading }, entry)

  start = Pose { at, heading: from.heading }
  if from.rect.south <= entry.at.y <= from.rect.north {
    prove is_hop_by(room, footprint, start, Point { x: at.x, y: entry.at.y }, entry)
  } else {
    prove is_hop_by(room, footprint, start, Point { x: entry.at.x, y: at.y }, entry)
  }
}
