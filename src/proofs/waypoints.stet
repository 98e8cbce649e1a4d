// Why the search's waypoints can always be made into a route. Each visit enters its area a hop from
// where the search entered the one before, and that one's visit never changes again.
part of sliding

spec fn are_free(room: Room, footprint: Footprint, areas: [FreeArea]) -> Bool {
  every area in areas { area.is_free(room, footprint) }
}

// Each visit is in its area, and is either the start or a hop from a visit that's nearer to it.
spec fn lead_back(
  room: Room,
  footprint: Footprint,
  start: Pose,
  areas: [FreeArea],
  visits: [Visit?],
) -> Bool {
  visits.size == areas.size and every area in 0..areas.size {
    if visits[area] is some(visit) {
      areas[area].has(visit.entry) and visit.depth.links >= 0 and match visit.previous {
        none => visit.entry == start
        some(previous) => previous < visits.size
          and visits[previous] is some(before)
          and before.depth.links < visit.depth.links
          and is_hop(room, footprint, before.entry, visit.entry)
      }
    }
  }
}

spec fn is_sound(
  room: Room,
  footprint: Footprint,
  start: Pose,
  areas: [FreeArea],
  frontier: Frontier,
) -> Bool {
  lead_back(room, footprint, start, areas, frontier.visits) and every area in 0..areas.size {
    if frontier.visits[area] is some(visit) and visit.previous is some(previous) {
      frontier.is_done[previous]
    }
  }
}
