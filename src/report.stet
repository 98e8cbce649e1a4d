// Words the results for a reader.
import ./circle { Circle }
import ./geometry { Point }
import ./layout { Layout, Load, Station }
import ./reach { Reach }
import ./robot { Heading, Pose }
import ./room { Room }

pub fn report(layout: Layout) -> Text {
  room = Room.new(layout.floor.rect(), layout.obstacles.map(block => block.rect()))
  layout.loads.map(load => load_section(layout, room, load)).join("\n")
}

fn load_section(layout: Layout, room: Room, load: Load) -> Text {
  reach = Reach.explore(room, load.footprint(), layout.start.pose())
  routes = layout.stations.map(station => reach.route_to(station.goal()))
  reached_count = routes.count(route => route is not none)
  total = layout.stations.size.with_noun("station", "stations")

  var text = "Load {load.name}: reaches {reached_count} of {total}\n"
  for i, station in layout.stations {
    if routes[i] is some(route) {
      can_turn = room.can_turn(Circle.around(reach.footprint), station.goal().at)
      turning = if can_turn { "room to turn" } else { "no room to turn" }
      text.add("  {station.name}: reachable, with {turning} there\n")
      text.add(directions(route, "    "))
    } else {
      text.add("  {station.name}: unreachable, {why_unreachable(reach, station)}\n")
    }
  }

  text
}

fn why_unreachable(reach: Reach, station: Station) -> Str {
  goal = station.goal()
  fits_there = Heading.all.any(heading => {
    goal.accepts(heading) and reach.room.can_stand(reach.footprint, Pose { at: goal.at, heading })
  })

  if not reach.room.can_stand(reach.footprint, reach.start) {
    "the load doesn't fit at the start"
  } else if not fits_there {
    "the load doesn't fit there"
  } else {
    "the load fits there but has no route"
  }
}

// One line for each pose of a route.
fn directions(route: [Pose], indent: Str) -> Text {
  var text = "{indent}start at {coordinates(route[0].at)} facing {route[0].heading.name}\n"
  for i in 1..route.size { text.add("{indent}{step_words(route[i - 1], route[i])}\n") }

  text
}

fn step_words(from: Pose, to: Pose) -> Text {
  if from.heading != to.heading { return "turn to face {to.heading.name}" }

  verb = match (Int(bearing(from.at, to.at)) - Int(from.heading)).floor_mod(4) {
    0 => "drive forward"
    1 => "slide left"
    2 => "drive backward"
    else => "slide right"
  }

  "{verb} {from.at.distance_to(to.at)} mm to {coordinates(to.at)}"
}

fn bearing(from: Point, to: Point) -> Heading {
  if to.x > from.x {
    :east
  } else if to.x < from.x {
    :west
  } else if to.y > from.y {
    :north
  } else {
    :south
  }
}

fn coordinates(point: Point) -> Text { "({point.x}, {point.y})" }
