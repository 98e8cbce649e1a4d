// Reads a printed report from top to bottom, and expects each line to be what the model says. Only
// the routes are left to the program, and the model drives those as they're worded.
import ./drawings { Drawing, DrawnLoad, DrawnStation }
import ./geometry { Point, Rect }
import ./model { Model }
import ./robot { Heading, Pose }
import ./samples { points_of }

// The route that was printed to each station, if any.
type Routes = List<List<Pose>?>

pub fn expect_report(drawing: Drawing, report: Str) {
  var reader = Reader { rest: report }
  var routes = List<Routes>()
  for load in drawing.loads { routes.push(reader.expect_load(drawing, load)) }

  floor_points = Set.of(points_of(drawing.floor))
  var all_added = List<Rect>()
  for proposal in drawing.proposals {
    reader.expect_title("Proposal {proposal.name}:")
    for i, obstacle in proposal.obstacles {
      if not points_of(obstacle).any(point => floor_points.has(point)) {
        reader.expect_line("  obstacle {i + 1} is outside the floor")
      }
    }

    for i, load in drawing.loads {
      reader.expect_impacts(drawing, load, routes[i], proposal.obstacles)
    }

    all_added.extend(proposal.obstacles)
  }

  if drawing.proposals.size >= 2 {
    reader.expect_title("All proposals together:")
    for i, load in drawing.loads { reader.expect_impacts(drawing, load, routes[i], all_added) }
  }

  expect reader.rest == ""
}

// Where a load can get to, and if it can't slide, with how few turns.
data Travel { reachable: Set<Pose>, turns: Map<Pose, Int>? }

fn Travel.new(model: Model, start: Pose, load: DrawnLoad) -> Travel {
  if load.slides != false {
    return Travel { reachable: model.reachable_from(start), turns: none }
  }

  turns = model.turns_from(start)
  Travel { reachable: Set.of(turns.keys()), turns }
}

type Reader { rest: Text, is_at_top: Bool = true }

fn Reader.next_line(edit self) -> Text {
  (line, some(rest)) = @rest.cut('\n') else panic("the report has another line")
  found: Text = line
  @rest = rest
  found
}

fn Reader.expect_line(edit self, expected: Str) { expect @next_line() == expected }

fn Reader.expect_title(edit self, title: Str) {
  if not @is_at_top { @expect_line("") }
  @is_at_top = false
  @expect_line(title)
}

fn Reader.expect_load(edit self, drawing: Drawing, load: DrawnLoad) -> Routes {
  model = Model.new(drawing.floor, drawing.obstacles, load.footprint)
  travel = Travel.new(model, drawing.start, load)
  reachable = travel.reachable
  by_sliding = model.reachable_from(drawing.start)
  reached_count = drawing.stations.count(station => is_reached(model, station, reachable))
  total = stations(drawing.stations.size)
  manner = if load.slides == false { " without sliding" } else { "" }
  @expect_title("Load {load.name}: reaches {reached_count} of {total}{manner}")

  var routes: Routes = []
  for station in drawing.stations {
    if stop_for(model, station, reachable) is some(stop) {
      room = if model.has_room_to_turn(stop) { "room" } else { "no room" }
      @expect_line("  {station.name}: reachable{short(station, stop)}, with {room} to turn there")
      routes.push(@expect_route("    ", model, travel, drawing.start, station, stop))
      continue
    }

    reason = if not model.fits(drawing.start) {
      "doesn't fit at the start"
    } else if is_reached(model, station, by_sliding) {
      "could get there only by sliding"
    } else if poses_at(model, station).any(pose => model.fits(pose)) {
      "fits there but has no route"
    } else {
      "doesn't fit there"
    }

    @expect_line("  {station.name}: unreachable, the load {reason}")
    routes.push(none)
  }

  routes
}

fn Reader.expect_impacts(
  edit self,
  drawing: Drawing,
  load: DrawnLoad,
  routes: Routes,
  added: [Rect],
) {
  today = Model.new(drawing.floor, drawing.obstacles, load.footprint)
  model = Model.new(drawing.floor, drawing.obstacles + added, load.footprint)
  travel = Travel.new(model, drawing.start, load)
  reachable = travel.reachable
  var lost_count = 0
  for i, station in drawing.stations {
    if routes[i] is not none and not is_reached(model, station, reachable) { lost_count += 1 }
  }

  @expect_line("  Load {load.name}: loses {stations(lost_count)}")
  for i, station in drawing.stations {
    route = routes[i] else continue
    some(stop) = stop_for(model, station, reachable) else {
      @expect_line("    {station.name}: cut off")
      continue
    }

    old_stop = route[route.size - 1].at
    loses_room = today.has_room_to_turn(old_stop) and not model.has_room_to_turn(stop)
    line = "    {station.name}: still reachable{short(station, stop)}"
    ending = if loses_room { ", but loses its room to turn" } else { "" }
    if model.is_clear(route) {
      expect old_stop == stop
      if loses_room { @expect_line(line + ending) }
    } else {
      @expect_line("{line}, by another route{ending}")
      _ = @expect_route("      ", model, travel, drawing.start, station, stop)
    }
  }
}

fn Reader.expect_route(
  edit self,
  indent: Str,
  model: Model,
  travel: Travel,
  start: Pose,
  station: DrawnStation,
  stop: Point,
) -> List<Pose> {
  @expect_line("{indent}start at ({start.at.x}, {start.at.y}) facing {start.heading.name}")
  var route: List<Pose> = [start], pose = start
  while @rest.starts_with(indent) {
    pose = after_step(pose, @next_line()[indent.size..])
    route.push(pose)
  }

  ends = poses_at(model, station).filter(end => end.at == stop)
  expect ends.has(pose)
  model.expect_clear(route)
  if travel.turns is some(turns) {
    fewest = ends.filter_map(end => turns.get(end)).min() else panic("it's reached")
    model.expect_driven(route, station.heading, fewest)
  }

  route
}

// Where a robot ends up if it does just as the words say.
fn after_step(from: Pose, step: Str) -> Pose {
  if step.strip_prefix("turn to face ") is some(name) {
    return Pose { ..from, heading: Heading.from_name(name) else panic("{name} is a heading") }
  }

  [verb, side, digits, ..] = step.words().list() else panic("{step} is a move")
  length = digits.to_int() else panic("{digits} is a number")
  expect length > 0

  var shift = match "{verb} {side}" {
    "drive forward" => Point { x: length, y: 0 }
    "drive backward" => Point { x: -length, y: 0 }
    "slide left" => Point { x: 0, y: length }
    "slide right" => Point { x: 0, y: -length }
    else => panic("{step} is a move")
  }

  for _ in 0..Int(from.heading) { shift = Point { x: -shift.y, y: shift.x } }
  at = Point { x: from.at.x + shift.x, y: from.at.y + shift.y }
  expect step == "{verb} {side} {length} mm to ({at.x}, {at.y})"
  Pose { ..from, at }
}

// The poses that count as getting to the station, with the nearest first.
fn poses_at(model: Model, station: DrawnStation) -> List<Pose> {
  heading = station.heading
    else return Heading.all.map(any_way => Pose { at: station.at, heading: any_way })
  model.stops_for(Pose { at: station.at, heading }, station.stop_short else 0)
}

fn stop_for(model: Model, station: DrawnStation, reachable: Set<Pose>) -> Point? {
  poses_at(model, station).first_where(pose => reachable.has(pose))?.at
}

fn short(station: DrawnStation, stop: Point) -> Text {
  if stop == station.at { return "" }
  " {(station.at.x - stop.x).abs() + (station.at.y - stop.y).abs()} mm short"
}

fn is_reached(model: Model, station: DrawnStation, reachable: Set<Pose>) -> Bool {
  poses_at(model, station).any(pose => reachable.has(pose))
}

fn stations(count: Int) -> Text {
  if count == 1 { "1 station" } else { "{count} stations" }
}
