// Links the free areas, and searches them for all that the robot can reach from its start.
import ./circle { Circle }
import ./free_areas { FreeArea, free_areas }
import ./frontier { Frontier, Visit }
import ./geometry { Point, Rect }
import ./rect_index { RectIndex, z_order }
import ./robot { Footprint, Heading, Pose }
import ./room { Room }
import ./route { can_follow, straightened }
import ./turning { turning_spot }

// Where the robot has to get to. With no heading, any will do.
pub data Goal { at: Point, heading: Heading? }

pub fn Goal.accepts(self, heading: Heading) -> Bool { @heading is none or @heading == heading }

pub type Reach {
  pub readonly room: Room,
  pub readonly footprint: Footprint,
  pub readonly start: Pose,
  areas: List<FreeArea>,
  index: RectIndex,
  visits: List<Visit?>,
}

pub fn Reach.explore(take room: Room, footprint: Footprint, start: Pose) -> Reach {
  areas = free_areas(room, footprint).sorted_by(area => z_order(area.rect))
  index = RectIndex.new(areas.map(area => area.rect))
  visits = search(room, footprint, start, areas, index)
  Reach { room, footprint, start, areas, index, visits }
}

// Dijkstra's algorithm, with one way into each area. So routes are short, but not always shortest.
fn search(
  room: Room,
  footprint: Footprint,
  start: Pose,
  areas: [FreeArea],
  index: RectIndex,
) -> List<Visit?> {
  var frontier = Frontier.new(areas.size)
  if areas.find_where(area => area.has(start)) is some(first) {
    frontier.offer(first, Visit { entry: start, cost: 0, previous: none })
  }

  while frontier.next() is some(here) {
    for next in index.meeting(areas[here].rect.grown(1, 1)) {
      try_crossing(edit frontier, room, footprint, areas, here, next)
    }
  }

  frontier.visits
}

fn try_crossing(
  edit frontier: Frontier,
  room: Room,
  footprint: Footprint,
  areas: [FreeArea],
  here: Size,
  next: Size,
) {
  visit = frontier.visits[here] else panic("an area that's done has a visit")

  // Looking for a place to turn is slow, so first see whether it could give a cheaper way.
  least_cost = cost_after(visit, footprint, areas[next].nearest_to(visit.entry.at))
  if not frontier.wants(next, least_cost) { return }

  entry = crossing(room, footprint, areas[here], areas[next], visit.entry.at) else return
  frontier.offer(next, Visit { entry, cost: cost_after(visit, footprint, entry), previous: here })
}

// Where a robot that's at `at` in one area can enter another, by driving over an edge that they
// share, or by turning where they overlap.
fn crossing(room: Room, footprint: Footprint, from: FreeArea, to: FreeArea, at: Point) -> Pose? {
  if from.heading == to.heading {
    shares_edge = from.rect.grown(1, 0).meets(to.rect) or from.rect.grown(0, 1).meets(to.rect)
    return if shares_edge { to.nearest_to(at) } else { none }
  }

  if not from.rect.meets(to.rect) { return none }
  spot = try turning_spot(room, Circle.around(footprint), from.rect.intersection(to.rect), at)
  Pose { at: spot, heading: to.heading }
}

// A turn costs as much as a drive once around the footprint, so that routes don't turn for nothing.
fn cost_after(visit: Visit, footprint: Footprint, to: Pose) -> Int {
  perimeter = 2 * (footprint.front + footprint.back + footprint.left + footprint.right)
  turn_cost = if visit.entry.heading == to.heading { 0 } else { perimeter }
  visit.cost + visit.entry.at.distance_to(to.at) + turn_cost
}

// A route from the start to the goal, or none if there isn't any.
pub fn Reach.route_to(self, goal: Goal) -> List<Pose>? {
  last = try @cheapest_area_at(goal)
  poses = straightened(@room, @footprint, @waypoints(last, goal.at))
  if not can_follow(@room, @footprint, @start, poses) { panic("a planned route is clear") }

  poses
}

fn Reach.visit(self, area: Size) -> Visit { @visits[area] else panic("the area was visited") }

fn Reach.cheapest_area_at(self, goal: Goal) -> Size? {
  candidates = @index.meeting(Rect.spanning(goal.at, goal.at))
    .filter(area => @visits[area] is not none and goal.accepts(@areas[area].heading))
  candidates.min_by(area => @visit(area).cost + @visit(area).entry.at.distance_to(goal.at))
}

// The poses where the search entered each area on its way to `end`, which is in the area `last`.
fn Reach.waypoints(self, last: Size, end: Point) -> List<Pose> {
  var backward: List<Pose> = [Pose { at: end, heading: @areas[last].heading }]
  var visit = @visit(last)
  while visit.previous is some(previous) {
    backward.push(visit.entry)
    visit = @visit(previous)
  }

  backward.push(@start)
  backward.reversed()
}
