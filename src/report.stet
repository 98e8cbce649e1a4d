// Words the results for a reader.
import ./circle { Circle }
import ./geometry { Point, Rect }
import ./layout { Block, Layout, Load }
import ./plan { Plan }
import ./reach { Goal }
import ./robot { Heading, Pose }
import ./room { Room }
import ./route { direction }

pub fn report(layout: Layout) -> Text {
  claim terminates

  room = Room.new(layout.floor.rect(), rects(layout.obstacles))
  goals = layout.stations.map(station => station.goal())
  plans = layout.loads.map(load => Plan.new(room, load.footprint(), layout.start.pose(), goals))

  var sections = List.filled_by(plans.size, i => load_section(layout, layout.loads[i], plans[i]))
  for proposal in layout.proposals {
    sections.push("Proposal {proposal.name}:\n" + impact_lines(layout, plans, proposal.obstacles))
  }

  // Two obstacles that are harmless alone may close both ways to a station.
  if layout.proposals.size > 1 {
    added = layout.proposals.flat_map(proposal => proposal.obstacles)
    sections.push("All proposals together:\n" + impact_lines(layout, plans, added))
  }

  sections.join("\n")
}

fn rects(blocks: [Block]) -> List<Rect> { blocks.map(block => block.rect()) }

fn load_section(layout: Layout, load: Load, plan: Plan) -> Text {
  reached_count = plan.trips.count(trip => trip.route is not none)
  total = plan.trips.size.with_noun("station", "stations")

  var text = "Load {load.name}: reaches {reached_count} of {total}\n"
  for i, trip in plan.trips {
    name = layout.stations[i].name
    if trip.route is some(route) {
      can_turn = plan.room.can_turn(Circle.around(plan.footprint), trip.goal.at)
      turning = if can_turn { "room to turn" } else { "no room to turn" }
      text.add("  {name}: reachable, with {turning} there\n")
      text.add(directions(route, "    "))
    } else {
      text.add("  {name}: unreachable, {why_unreachable(plan, trip.goal)}\n")
    }
  }

  text
}

fn impact_lines(layout: Layout, plans: [Plan], added: [Block]) -> Text {
  var text = ""
  for load_index, plan in plans {
    load = layout.loads[load_index]
    found = plan.impacts(plan.room.with_obstacles(rects(added)))
    lost_count = found.count(impact => impact is :cut_off)
    text.add("  Load {load.name}: loses {lost_count.with_noun("station", "stations")}\n")
    for i, impact in found {
      name = layout.stations[i].name
      match impact {
        :already_unreachable | :same_route => {}
        :cut_off => text.add("    {name}: cut off\n")
        :detour(route) => {
          text.add("    {name}: still reachable, by another route\n")
          text.add(directions(route, "      "))
        }
      }
    }
  }

  text
}

fn why_unreachable(plan: Plan, goal: Goal) -> Str {
  fits_there = Heading.all.any(heading => {
    goal.accepts(heading) and plan.room.can_stand(plan.footprint, Pose { at: goal.at, heading })
  })

  if not plan.room.can_stand(plan.footprint, plan.start) {
    "the load doesn't fit at the start"
  } else if not fits_there {
    "the load doesn't fit there"
  } else {
    "the load fits there but has no route"
  }
}

// One line for each pose of a route.
fn directions(route: [Pose], indent: Str) -> Text {
  var text = "{indent}start at {coordinates(route[0].at)} facing {route[0].heading.name}\n"
  for i in 1..route.size { text.add("{indent}{step_words(route[i - 1], route[i])}\n") }

  text
}

fn step_words(from: Pose, to: Pose) -> Text {
  if from.heading != to.heading { return "turn to face {to.heading.name}" }

  verb = match direction(from, to.at) {
    :forward => "drive forward"
    :left => "slide left"
    :backward => "drive backward"
    :right => "slide right"
  }

  "{verb} {from.at.distance_to(to.at)} mm to {coordinates(to.at)}"
}

fn coordinates(point: Point) -> Text { "({point.x}, {point.y})" }
