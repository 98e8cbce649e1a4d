// Whole layouts that are drawn at random, and small enough for the model. They're written as JSON
// by hand, so that a test of the report covers the reading too.
import random
import ./geometry { Point, Rect }
import ./model { Model }
import ./robot { Footprint, Heading, Pose }
import ./samples { points_of, rect }

pub data DrawnStation { name: Text, at: Point, heading: Heading?, stop_short: Int? = none }
pub data DrawnLoad { name: Text, footprint: Footprint, slides: Bool? = none }
pub data DrawnProposal { name: Text, obstacles: List<Rect> }

pub data Drawing {
  floor: Rect,
  obstacles: List<Rect>,
  start: Pose,
  stations: List<DrawnStation>,
  loads: List<DrawnLoad>,
  proposals: List<DrawnProposal>,
}

pub fn random_drawing(edit rng: random.Rng) -> Drawing {
  (west, south) = (rng.below(30) - 20, rng.below(30) - 20)
  floor = rect(west, south, west + 12 + rng.below(12), south + 12 + rng.below(12))
  obstacles = random_obstacles(edit rng, floor, 14)

  // The names count down, so that a report in order of name would be noticed.
  loads = List.filled_by(rng.below(4), i => {
    DrawnLoad { name: "load {9 - i}", footprint: random_footprint(edit rng) }
  })

  stations = List.filled_by(rng.below(10), i => {
    DrawnStation {
      name: "station {9 - i}",
      at: random_point(edit rng, floor),
      heading: Heading.all.get(rng.below(6)),
    }
  })

  proposals = List.filled_by(rng.below(4), i => {
    DrawnProposal { name: "change {9 - i}", obstacles: random_obstacles(edit rng, floor, 3) }
  })

  // The first load fits at the start if it fits anywhere. The others take their chances.
  var start = Pose { at: random_point(edit rng, floor), heading: Heading.all[rng.below(4)] }
  if loads.first() is some(load) {
    model = Model.new(floor, obstacles, load.footprint)
    spots = points_of(floor).filter(at => model.fits(Pose { ..start, at }))
    start.at = rng.choice(spots) else start.at
  }

  Drawing { floor, obstacles, start, stations, loads, proposals }
}

// The same layout, where each load is followed by one of its size that can't slide.
pub fn Drawing.with_both_kinds(self) -> Drawing {
  loads: List<DrawnLoad> = @loads.flat_map(load => {
    [DrawnLoad { ..load, slides: true }, DrawnLoad { ..load, name: "{load.name}b", slides: false }]
  })

  Drawing { ..self, loads }
}

// The same layout, where most of the stations that have a heading allow stopping short.
pub fn Drawing.with_allowances(self, edit rng: random.Rng) -> Drawing {
  var stations = copy @stations
  for edit station in stations {
    if station.heading is not none and rng.below(8) > 0 { station.stop_short = rng.below(16) }
  }

  Drawing { ..self, stations }
}

// The same layout, whose proposals are each a post near one of the stations.
pub fn Drawing.with_posts(self, edit rng: random.Rng) -> Drawing {
  var proposals = List<DrawnProposal>()
  for station in @stations {
    (x, y) = (station.at.x + rng.below(7) - 3, station.at.y + rng.below(7) - 3)
    proposals.push(DrawnProposal { name: "by {station.name}", obstacles: [rect(x, y, x, y)] })
  }

  Drawing { ..self, proposals }
}

// Most are well inside the floor, but some are on a wall or beyond it.
fn random_point(edit rng: random.Rng, floor: Rect) -> Point {
  margin = if rng.below(5) == 0 { -3 } else { 3 }
  Point {
    x: floor.west + margin + rng.below(floor.east - floor.west - 2 * margin + 1),
    y: floor.south + margin + rng.below(floor.north - floor.south - 2 * margin + 1),
  }
}

// Posts, and partitions that are as thin as a line.
fn random_obstacles(edit rng: random.Rng, floor: Rect, most: Int) -> List<Rect> {
  List.filled_by(rng.below(most + 1), _ => {
    at = random_point(edit rng, floor.grown(3, 3))
    (width, depth) = match rng.below(6) {
      0 => (rng.below(14), 0)
      1 => (0, rng.below(14))
      else => (rng.below(2), rng.below(2))
    }

    rect(at.x, at.y, at.x + width, at.y + depth)
  })
}

fn random_footprint(edit rng: random.Rng) -> Footprint {
  Footprint { front: rng.below(4), back: rng.below(3), left: rng.below(3), right: rng.below(2) }
}

pub fn Drawing.json(self) -> Text {
  stations = @stations.map(station => {
    heading = if station.heading is some(wanted) { ", \"heading\": \"{wanted.name}\"" } else { "" }
    short = if station.stop_short is some(allowed) { ", \"stop_short\": {allowed}" } else { "" }
    "\{\"name\": \"{station.name}\", \"x\": {station.at.x}, \"y\": {station.at.y}{heading}{short}}"
  })

  loads = @loads.map(load => {
    Footprint { front, back, left, right } = load.footprint
    slides = if load.slides is some(value) { ", \"slides\": {value}" } else { "" }
    "\{\"name\": \"{load.name}\", \"front\": {front}, \"back\": {back}, "
      + "\"left\": {left}, \"right\": {right}{slides}}"
  })

  proposals = @proposals.map(proposal => {
    "\{\"name\": \"{proposal.name}\", \"obstacles\": {json_list(proposal.obstacles.map(json_rect))}}"
  })

  """
    \{
      "floor": {json_rect(@floor)},
      "obstacles": {json_list(@obstacles.map(json_rect))},
      "start": \{"x": {@start.at.x}, "y": {@start.at.y}, "heading": "{@start.heading.name}"},
      "stations": {json_list(stations)},
      "loads": {json_list(loads)},
      "proposals": {json_list(proposals)}
    }
    """
}

fn json_list(items: [Text]) -> Text { "[{items.join(", ")}]" }

fn json_rect(area: Rect) -> Text {
  Rect { west, south, east, north } = area
  "\{\"west\": {west}, \"south\": {south}, \"east\": {east}, \"north\": {north}}"
}
