// Asks for each load's plan and each proposal's impacts, and words them for a reader.
import ./geometry { Point, Rect, are_in_range }
import ./goal { Goal }
import ./layout { Block, Layout, Load }
import ./plan { Impact, Plan, Trip }
import ./reason { Reason }
import ./robot { Pose }
import ./room { Room, walls }
import ./route { direction, is_in_range, route_is_in_range }

pub fn report(layout: Layout) -> Text {
  claim terminates

  // `cost_after` has to stay in this list, even if `stet prove` calls it needless, since the claim
  // isn't proved without it. Its sum could overflow on a way through some 750 million areas, and
  // nothing limits how many there are.
  claim never panics except ["deep recursion", sliding.cost_after]

  room = Room.new(layout.floor.rect(), rects(layout.obstacles))
  goals = layout.stations.map(station => station.goal())
  plans = layout.loads.map(load => {
    Plan.new(room, load.footprint(), load.motion(), layout.start.pose(), goals)
  })

  // This ties all that's proved of a plan to the layout that was read.
  prove every i, load in layout.loads { is_plan_for(layout, load, plans[i]) }

  var sections = List<Text>()
  for i, load in layout.loads { sections.push(load_section(layout, load, plans[i])) }

  for proposal in layout.proposals {
    title = "Proposal {proposal.name}:\n" + outside_lines(room.floor, proposal.obstacles)
    sections.push(title + impact_lines(layout, plans, proposal.obstacles))
  }

  // Two obstacles that are harmless alone may close both ways to a station.
  if layout.proposals.size > 1 {
    added = layout.proposals.flat_map(proposal => proposal.obstacles)
    sections.push("All proposals together:\n" + impact_lines(layout, plans, added))
  }

  sections.join("\n")
}

fn rects(blocks: [Block]) -> List<Rect> {
  claim are_in_range(result)
  claim every rect: Rect { result.has(rect) == is_among(rect, blocks) }

  blocks.map(block => block.rect())
}

// Whether the plan is about this load, and about just the layout's floor, obstacles, start and
// stations.
spec fn is_plan_for(layout: Layout, load: Load, plan: Plan) -> Bool {
  plan.room.floor == layout.floor.rect()
    and (every rect: Rect {
      plan.room.barriers.rects.has(rect)
        == (is_among(rect, layout.obstacles) or walls(layout.floor.rect()).has(rect))
    })
    and plan.footprint == load.footprint()
    and (plan.motion is :sliding) == load.slides
    and plan.start == layout.start.pose()
    and plan.trips.size == layout.stations.size
    and every i, station in layout.stations { plan.trips[i].goal == station.goal() }
}

spec fn is_among(rect: Rect, blocks: [Block]) -> Bool {
  any block in blocks { block.rect() == rect }
}

fn load_section(layout: Layout, load: Load, plan: Plan) -> Text {
  proved require is_plan_for(layout, load, plan)

  reached_count = plan.trips.count(trip => trip.outcome is :reached(_, _))
  total = station_count(plan.trips.size)
  manner = if load.slides { "" } else { " without sliding" }
  var text = "Load {load.name}: reaches {reached_count} of {total}{manner}\n"
  for i, trip in plan.trips {
    name = layout.stations[i].name
    match trip.outcome {
      :reached(route, has_room_to_turn) => {
        proof route_is_in_range(plan.room, plan.footprint, route)
        turning = if has_room_to_turn { "room to turn" } else { "no room to turn" }
        text.add("  {name}: reachable{shortfall_words(route, trip.goal)}, with {turning} there\n")
        text.add(directions(route, "    "))
      }
      :unreachable(reason) => text.add("  {name}: unreachable, {reason_words(reason)}\n")
    }
  }

  text
}

// An obstacle that misses the floor is probably mistyped, and would otherwise look harmless.
fn outside_lines(floor: Rect, added: [Block]) -> Text {
  var text = ""
  for i, block in added {
    if not block.rect().meets(floor) { text.add("  obstacle {i + 1} is outside the floor\n") }
  }

  text
}

fn impact_lines(layout: Layout, plans: [Plan], added: [Block]) -> Text {
  proved require plans.size == layout.loads.size
  proved require every i, load in layout.loads { is_plan_for(layout, load, plans[i]) }

  var text = ""
  for load_index, plan in plans {
    load = layout.loads[load_index]
    changed = plan.room.with_obstacles(rects(added))
    found = plan.impacts(changed)
    lost_count = found.count(impact => impact is :cut_off)
    text.add("  Load {load.name}: loses {station_count(lost_count)}\n")
    for i, impact in found {
      text.add(station_lines(layout.stations[i].name, plan, changed, plan.trips[i], impact))
    }
  }

  text
}

// What a proposal's section says about one station.
fn station_lines(name: Str, plan: Plan, changed: Room, trip: Trip, impact: Impact) -> Text {
  proved require plan.trips.has(trip), plan.is_impact(changed, trip, impact)
  claim (result.size > 0) == plan.is_harmed(changed, trip)

  match impact {
    :already_unreachable | :unharmed => ""
    :cut_off => "    {name}: cut off\n"
    :still_reachable(route, is_detour, loses_room) => {
      proof route_is_in_range(changed, plan.footprint, route)
      var text = "    {name}: still reachable{shortfall_words(route, trip.goal)}"
      if is_detour { text.add(", by another route") }
      if loses_room { text.add(", but loses its room to turn") }
      text.add("\n")
      if is_detour { text.add(directions(route, "      ")) }
      text
    }
  }
}

// How far from the goal the route ends, or nothing if it gets all the way.
fn shortfall_words(route: [Pose], goal: Goal) -> Text {
  proved require route.size > 0, is_in_range(route)

  distance = route[route.size - 1].at.distance_to(goal.at)
  if distance == 0 { "" } else { " {distance} mm short" }
}

table reason_words(reason: Reason) -> Str {
  :blocked_start   => "the load doesn't fit at the start"
  :blocked_station => "the load doesn't fit there"
  :no_route        => "the load fits there but has no route"
  :only_by_sliding => "the load could get there only by sliding"
}

// One line for each pose of a route.
fn directions(route: [Pose], indent: Str) -> Text {
  proved require route.size > 0, is_in_range(route)

  var text = "{indent}start at {coordinates(route[0].at)} facing {route[0].heading.name}\n"
  for i in 1..route.size { text.add("{indent}{step_words(route[i - 1], route[i])}\n") }

  text
}

fn step_words(from: Pose, to: Pose) -> Text {
  proved require from.at.is_in_range(), to.at.is_in_range()

  if from.heading != to.heading { return "turn to face {to.heading.name}" }

  verb = match direction(from, to.at) {
    :forward => "drive forward"
    :left => "slide left"
    :backward => "drive backward"
    :right => "slide right"
  }

  "{verb} {from.at.distance_to(to.at)} mm to {coordinates(to.at)}"
}

fn coordinates(point: Point) -> Text { "({point.x}, {point.y})" }

// Unlike `with_noun`, this puts no commas in the number.
fn station_count(count: Int) -> Text { "{count} station{if count == 1 { "" } else { "s" }}" }
