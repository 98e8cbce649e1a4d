// Words the results for a reader.
import ./circle { Circle }
import ./geometry { Point, Rect }
import ./impact { Trip, impacts }
import ./layout { Block, Layout, Load }
import ./reach { Goal, Reach }
import ./robot { Footprint, Heading, Pose }
import ./room { Room }
import ./route { direction }

// What one load can do before any proposal is built. It has a trip for each station.
data Plan { load: Load, trips: List<Trip> }

pub fn report(layout: Layout) -> Text {
  room = Room.new(layout.floor.rect(), rects(layout.obstacles))
  plans = layout.loads.map(load => plan_for(layout, room, load))

  var sections = plans.map(plan => load_section(layout, room, plan))
  for proposal in layout.proposals {
    changed = room.with_obstacles(rects(proposal.obstacles))
    sections.push("Proposal {proposal.name}:\n" + impact_lines(layout, changed, plans))
  }

  // Two obstacles that are harmless alone may close both ways to a station.
  if layout.proposals.size > 1 {
    changed = room.with_obstacles(layout.proposals.flat_map(proposal => rects(proposal.obstacles)))
    sections.push("All proposals together:\n" + impact_lines(layout, changed, plans))
  }

  sections.join("\n")
}

fn rects(blocks: [Block]) -> List<Rect> { blocks.map(block => block.rect()) }

fn plan_for(layout: Layout, room: Room, load: Load) -> Plan {
  reach = Reach.explore(room, load.footprint(), layout.start.pose())
  goals = layout.stations.map(station => station.goal())
  Plan { load, trips: goals.map(goal => Trip { goal, route: reach.route_to(goal) }) }
}

fn load_section(layout: Layout, room: Room, plan: Plan) -> Text {
  footprint = plan.load.footprint()
  reached_count = plan.trips.count(trip => trip.route is not none)
  total = plan.trips.size.with_noun("station", "stations")

  var text = "Load {plan.load.name}: reaches {reached_count} of {total}\n"
  for i, trip in plan.trips {
    name = layout.stations[i].name
    if trip.route is some(route) {
      can_turn = room.can_turn(Circle.around(footprint), trip.goal.at)
      turning = if can_turn { "room to turn" } else { "no room to turn" }
      text.add("  {name}: reachable, with {turning} there\n")
      text.add(directions(route, "    "))
    } else {
      reason = why_unreachable(room, footprint, layout.start.pose(), trip.goal)
      text.add("  {name}: unreachable, {reason}\n")
    }
  }

  text
}

fn impact_lines(layout: Layout, changed: Room, plans: [Plan]) -> Text {
  var text = ""
  for plan in plans {
    found = impacts(changed, plan.load.footprint(), layout.start.pose(), plan.trips)
    lost_count = found.count(impact => impact is :cut_off)
    text.add("  Load {plan.load.name}: loses {lost_count.with_noun("station", "stations")}\n")
    for i, impact in found {
      name = layout.stations[i].name
      match impact {
        :already_unreachable | :same_route => {}
        :cut_off => text.add("    {name}: cut off\n")
        :detour(route) => {
          text.add("    {name}: still reachable, by another route\n")
          text.add(directions(route, "      "))
        }
      }
    }
  }

  text
}

fn why_unreachable(room: Room, footprint: Footprint, start: Pose, goal: Goal) -> Str {
  fits_there = Heading.all.any(heading => {
    goal.accepts(heading) and room.can_stand(footprint, Pose { at: goal.at, heading })
  })

  if not room.can_stand(footprint, start) {
    "the load doesn't fit at the start"
  } else if not fits_there {
    "the load doesn't fit there"
  } else {
    "the load fits there but has no route"
  }
}

// One line for each pose of a route.
fn directions(route: [Pose], indent: Str) -> Text {
  var text = "{indent}start at {coordinates(route[0].at)} facing {route[0].heading.name}\n"
  for i in 1..route.size { text.add("{indent}{step_words(route[i - 1], route[i])}\n") }

  text
}

fn step_words(from: Pose, to: Pose) -> Text {
  if from.heading != to.heading { return "turn to face {to.heading.name}" }

  verb = match direction(from, to.at) {
    :forward => "drive forward"
    :left => "slide left"
    :backward => "drive backward"
    :right => "slide right"
  }

  "{verb} {from.at.distance_to(to.at)} mm to {coordinates(to.at)}"
}

fn coordinates(point: Point) -> Text { "({point.x}, {point.y})" }
