// The bookkeeping of Dijkstra's algorithm, for areas that are numbered from 0.
import ./robot { Pose }

// The cheapest way that's known into an area. `previous` is none for the start's area.
pub data Visit {
  entry: Pose,
  cost: Int,
  previous: Size?,
  depth: ProofOnly<Depth> = proof_only(Depth { links: 0 }),
}

// How many links lead back to the start. Costs may tie, so they can't show that there's no cycle.
pub spec data Depth { links: Int }

data Queued { cost: Int, area: Size }

fn is_sooner(a: Queued, b: Queued) -> Bool { (a.cost, a.area) < (b.cost, b.area) }

pub type Frontier {
  pub readonly visits: List<Visit?>,
  pub readonly is_done: List<Bool>,
  queue: Heap<Queued>,
}
  claim @is_done.size == @visits.size

  claim every area in 0..@visits.size {
    if @is_done[area] { @visits[area] is not none }
  }

  claim every queued in @queue.items() {
    queued.area < @visits.size and @visits[queued.area] is not none
  }

  // No area that was visited is forgotten.
  claim every area in 0..@visits.size {
    if @visits[area] is not none and not @is_done[area] { is_queued(area, @queue.items()) }
  }

spec fn is_queued(area: Int, queue: [Queued]) -> Bool {
  any queued in queue { queued.area == area }
}

pub fn Frontier.new(area_count: Size) -> Frontier {
  claim result.visits.size == area_count
  claim every is_done in result.is_done { not is_done }
  claim every visit in result.visits { visit is none }

  Frontier {
    visits: List.filled(area_count, none),
    is_done: List.filled(area_count, false),
    queue: Heap(),
  }
}

pub spec fn Frontier.count_left(self) -> Int { @is_done.count(is_done => not is_done) }

// Whether a visit at this cost would be the area's best so far.
pub fn Frontier.wants(self, area: Size, cost: Int) -> Bool {
  proved require area < @visits.size

  if @visits[area] is some(known) { not @is_done[area] and cost < known.cost } else { true }
}

pub fn Frontier.offer(edit self, area: Size, visit: Visit) {
  proved require area < @visits.size
  claim never panics
  claim @is_done == old @is_done
  claim @visits[area] is not none
  claim identical(@visits, old @visits)
    or (not @is_done[area] and identical(@visits, (old @visits).with_item_at(area, some(visit))))

  if not @wants(area, visit.cost) { return }
  @visits[area] = visit
  @queue.push(Queued { cost: visit.cost, area }, is_sooner)
}

// Marks the cheapest area that's left as done, and returns it.
pub fn Frontier.next(edit self) -> Size? {
  claim identical(@visits, old @visits)
  claim every area in 0..@visits.size { @is_done[area] == ((old @is_done)[area] or result == area) }
  claim if result is some(area) {
    area < @visits.size and @count_left() < (old self).count_left()
  }

  claim if result is none {
    every area in 0..@visits.size {
      if @visits[area] is not none { @is_done[area] }
    }
  }

  while @queue.pop(is_sooner) is some(queued) {
    if not @is_done[queued.area] {
      @is_done[queued.area] = true
      return queued.area
    }
  }

  none
}
