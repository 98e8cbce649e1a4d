// Routes for a robot that can slide sideways. This links the free areas, and searches them from the
// start. driving.stet does the same job for a robot that can't slide.
part proofs/sliding, proofs/waypoints

import ./circle { Circle }
import ./free_areas { FreeArea, free_areas }
import ./frontier { Depth, Frontier, Visit }
import ./geometry { Point, millimeters_between }
import ./goal { Goal, check_route, ends_nearest, is_reachable, leads_to }
import ./rect_index { RectIndex, z_order }
import ./robot { Footprint, Pose }
import ./room { Room }
import ./route { are_waypoints, is_hop, is_route, is_step, straightened }
import ./turning { turning_spot }

pub type Sliding {
  pub readonly room: Room,
  pub readonly footprint: Footprint,
  pub readonly start: Pose,
  areas: List<FreeArea>,
  index: RectIndex,
  visits: List<Visit?>,
}
  claim is_index_of(@index, @areas), @visits.size == @areas.size
  claim is_complete(@room, @footprint, @start, @areas, @visits)
  claim are_free(@room, @footprint, @areas), lead_back(@room, @footprint, @start, @areas, @visits)

pub spec fn Sliding.is_for(self, room: Room, footprint: Footprint, start: Pose) -> Bool {
  identical(@room, room) and @footprint == footprint and @start == start
}

pub fn Sliding.explore(take room: Room, footprint: Footprint, start: Pose) -> Sliding {
  claim never panics except ["deep recursion", cost_after]
  claim identical(result.room, old room), result.footprint == footprint, result.start == start

  areas = free_areas(room, footprint).sorted_by(area => z_order(area.rect))
  index = RectIndex.new(areas.map(area => area.rect))
  visits = search(room, footprint, start, areas, index)
  proof search_is_complete(room, footprint, start, areas, visits)
  Sliding { room, footprint, start, areas, index, visits }
}

// Dijkstra's algorithm, with one way into each area. So routes are short, but not always shortest.
fn search(
  room: Room,
  footprint: Footprint,
  start: Pose,
  areas: [FreeArea],
  index: RectIndex,
) -> List<Visit?> {
  proved require is_index_of(index, areas), are_free(room, footprint, areas)
  claim result.size == areas.size
  claim lead_back(room, footprint, start, areas, result)
  claim if any area in areas { area.has(start) } { is_visited(areas, result, start) }
  claim every area in 0..areas.size {
    if result[area] is not none { is_expanded(room, footprint, areas, result, area) }
  }

  var frontier = Frontier.new(areas.size)
  if areas.find_where(area => area.has(start)) is some(first) {
    frontier.offer(first, Visit { entry: start, cost: 0, previous: none })
  }

  while frontier.next() is some(here) {
    invariant is_sound(room, footprint, start, areas, frontier)
    invariant every area in 0..areas.size {
      if frontier.is_done[area] { is_expanded(room, footprint, areas, frontier.visits, area) }
    }

    decreases frontier.count_left()

    expand(edit frontier, room, footprint, proof_only(start), areas, index, here)
  }

  frontier.visits
}

fn expand(
  edit frontier: Frontier,
  room: Room,
  footprint: Footprint,
  start: ProofOnly<Pose>,
  areas: [FreeArea],
  index: RectIndex,
  here: Size,
) {
  proved require is_index_of(index, areas), frontier.visits.size == areas.size, here < areas.size
  proved require are_free(room, footprint, areas), frontier.is_done[here]
  proved require is_sound(room, footprint, start, areas, frontier)
  claim keeps_visits(old frontier, frontier), is_sound(room, footprint, start, areas, frontier)
  claim is_expanded(room, footprint, areas, frontier.visits, here)

  for next in index.meeting(areas[here].rect.grown(1, 1)) {
    try_crossing(edit frontier, room, footprint, start, areas, here, next)
  }
}

fn try_crossing(
  edit frontier: Frontier,
  room: Room,
  footprint: Footprint,
  start: ProofOnly<Pose>,
  areas: [FreeArea],
  here: Size,
  next: Size,
) {
  proved require frontier.visits.size == areas.size, here < areas.size, next < areas.size
  proved require are_free(room, footprint, areas), frontier.is_done[here]
  proved require is_sound(room, footprint, start, areas, frontier)
  claim never panics except ["deep recursion", cost_after]
  claim keeps_visits(old frontier, frontier), is_sound(room, footprint, start, areas, frontier)
  claim if are_linked(room, footprint, areas[here], areas[next]) {
    frontier.visits[next] is not none
  }

  visit = frontier.visits[here] else panic("an area that's done has a visit")

  // Looking for a place to turn is slow, so first see whether it could give a cheaper way.
  least_cost = cost_after(visit, footprint, areas[next].nearest_to(visit.entry.at))
  if not frontier.wants(next, least_cost) { return }

  entry = crossing(room, footprint, areas[here], areas[next], visit.entry.at) else return
  frontier.offer(next, Visit {
    entry,
    cost: cost_after(visit, footprint, entry),
    previous: here,
    depth: proof_only(Depth { links: visit.depth.links + 1 }),
  })
}

// Where a robot that's at `at` in one area can enter another, by driving over an edge that they
// share, or by turning where they overlap.
fn crossing(room: Room, footprint: Footprint, from: FreeArea, to: FreeArea, at: Point) -> Pose? {
  proved require from.is_free(room, footprint), to.is_free(room, footprint), from.rect.has(at)
  claim if result is none { not are_linked(room, footprint, from, to) }

  // The hop stays in the two areas: along their shared edge and then across it, or to the turn.
  claim if result is some(entry) {
    to.has(entry) and is_hop(room, footprint, Pose { at, heading: from.heading }, entry)
  }

  if from.heading == to.heading {
    shares_edge = from.rect.grown(1, 0).meets(to.rect) or from.rect.grown(0, 1).meets(to.rect)
    return if shares_edge { to.nearest_to(at) } else { none }
  }

  if not from.rect.meets(to.rect) { return none }
  spot = try turning_spot(room, Circle.around(footprint), from.rect.intersection(to.rect), at)
  Pose { at: spot, heading: to.heading }
}

// A turn costs as much as a drive once around the footprint, so that routes don't turn for nothing.
fn cost_after(visit: Visit, footprint: Footprint, to: Pose) -> Int {
  proved require visit.entry.at.is_in_range(), to.at.is_in_range()

  perimeter = 2 * (footprint.front + footprint.back + footprint.left + footprint.right)
  turn_cost = if visit.entry.heading == to.heading { 0 } else { perimeter }
  visit.cost + visit.entry.at.distance_to(to.at) + turn_cost
}

// A route from the start to the goal's nearest stop that has one, or none if there isn't any.
pub fn Sliding.route_to(self, goal: Goal) -> List<Pose>? {
  claim never panics except ["deep recursion", cost_after]
  claim if result is some(poses) { leads_to(@room, @footprint, :sliding, @start, goal, poses) }
  claim if result is some(poses) {
    ends_nearest(@room, @footprint, :sliding, @start, goal, poses)
  }

  claim (result is not none) == is_reachable(@room, @footprint, :sliding, @start, goal)

  last = try @best_area_for(goal)
  stop = @areas[last].rect.nearest_to(goal.at)
  poses = straightened(@room, @footprint, @waypoints(last, stop))
  check_route(@room, @footprint, :sliding, @start, goal, poses)
  poses
}

// Whether there's a route to the goal, which is much quicker to tell than the route is to make.
pub fn Sliding.gets_to(self, goal: Goal) -> Bool {
  claim if is_reachable(@room, @footprint, :sliding, @start, goal) { result }

  // A route is a list, so one is only known to exist if there's memory enough to make it.
  claim if @route_to(goal) returns route { result == (route is not none) }

  @best_area_for(goal) is not none
}

fn Sliding.visit(self, area: Size) -> Visit {
  proved require area < @visits.size, @visits[area] is not none

  @visits[area] else panic("the area was visited")
}

// The visited area with the stop that's nearest to the goal, and the cheapest if there are several.
fn Sliding.best_area_for(self, goal: Goal) -> Size? {
  claim if result is some(area) {
    area < @areas.size
      and @visits[area] is not none
      and goal.allows(@room, @areas[area].nearest_to(goal.at))
  }

  claim every pose: Pose {
    if goal.allows(@room, pose) and is_visited(@areas, @visits, pose) {
      result is some(area)
        and goal.shortfall(@areas[area].rect.nearest_to(goal.at)) <= goal.shortfall(pose.at)
    }
  }

  candidates = @index.meeting(goal.stops(@room))
    .filter(area => @visits[area] is not none and goal.accepts(@areas[area].heading))
  candidates.min_by(area => {
    stop = @areas[area].nearest_to(goal.at)
    (stop.at.distance_to(goal.at), cost_after(@visit(area), @footprint, stop))
  })
}

// The poses where the search entered each area on its way to `end`, which is in the area `last`.
fn Sliding.waypoints(self, last: Size, end: Point) -> List<Pose> {
  proved require last < @areas.size, @visits[last] is not none, @areas[last].rect.has(end)
  claim never panics
  claim are_waypoints(@room, @footprint, result), result[0] == @start
  claim result.last() == Pose { at: end, heading: @areas[last].heading }

  var backward: List<Pose> = [Pose { at: end, heading: @areas[last].heading }]
  var visit = @visit(last)
  spec var area = last
  spec var links = visit.depth.links
  while visit.previous is some(previous) {
    invariant 0 <= area < @areas.size, identical(@visits[area], some(visit))
    invariant links == visit.depth.links
    invariant is_hop(@room, @footprint, visit.entry, backward[backward.size - 1])
    invariant every i in 1..backward.size {
      is_hop(@room, @footprint, backward[i], backward[i - 1])
    }

    // Without this, a cycle would also count as ending, once `backward` had used up the memory.
    decreases links

    spec area = previous
    spec links = @visit(previous).depth.links
    backward.push(visit.entry)
    visit = @visit(previous)
  }

  backward.push(@start)
  backward.reversed()
}
