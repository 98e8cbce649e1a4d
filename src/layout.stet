// The input file, and all that's checked as it's read.
import json { Json }
import ./geometry { Point, Rect, max_millimeters }
import ./goal { Goal }
import ./robot { Extent, Footprint, Heading, Motion, Pose }

pub type Coordinate = Int where -max_millimeters <= it <= max_millimeters

// A name goes into the report as it is, so it mustn't be able to forge a line there.
pub type Name = Text
  where is_printable(it), "can't be blank, begin with a space or have control characters"

// The name is only for whoever edits the file.
pub data Block {
  name: Text?,
  west: Coordinate,
  south: Coordinate,
  east: Coordinate,
  north: Coordinate,
} where west <= east and south <= north, "needs west <= east and south <= north"

pub data Start { x: Coordinate, y: Coordinate, heading: Heading }

// `stop_short` is optional twice over, to tell a null from a missing field.
pub data Station {
  name: Name,
  x: Coordinate,
  y: Coordinate,
  heading: Heading?,
  stop_short: Extent??,
}
  where stop_short is not some(none), "stop_short can't be null",
    stop_short is none or heading is not none, "stop_short needs a heading"

pub data Load {
  name: Name,
  front: Extent,
  back: Extent,
  left: Extent,
  right: Extent,
  slides: Bool = true,
}

pub data Proposal { name: Name, obstacles: List<Block> }

pub data Layout {
  floor: Block,
  obstacles: List<Block> = [],
  start: Start,
  stations: List<Station>,
  loads: List<Load>,
  proposals: List<Proposal> = [],
}

Layout is Json

pub type Problem = malformed(json.Error) | repeated_name(list: Text, name: Text)

pub Problem is Shown {
  fn text(self) -> Text {
    match self {
      :malformed(error) => "{error}"
      :repeated_name(list, name) => "two {list} are named \"{name}\""
    }
  }
}

// A space at the front would indent a station's line like a step of the route above it.
fn is_printable(name: Str) -> Bool {
  chars = name.char_list()
  first = chars.first() else return false
  not "{first}".is_blank() and not chars.any(char => char.is_unsafe_to_print())
}

// Unknown fields are refused, since a misspelled "obstacles" would otherwise clear the floor.
pub fn parse(source: [u8]) -> Layout {
  layout = json.decode_strict<Layout>(source) catch error { fail Problem.malformed(error) }
  check_unique("stations", layout.stations.map(station => station.name))
  check_unique("loads", layout.loads.map(load => load.name))
  check_unique("proposals", layout.proposals.map(proposal => proposal.name))
  layout
}

fn check_unique(list: Str, names: [Name]) {
  var seen = Set<Text>()
  for name in names {
    if seen.has(name) { fail Problem.repeated_name(list, name) }
    seen.add(name)
  }
}

pub fn Block.rect(self) -> Rect {
  Rect { west: @west, south: @south, east: @east, north: @north }
}

pub fn Start.pose(self) -> Pose { Pose { at: Point { x: @x, y: @y }, heading: @heading } }

pub fn Station.goal(self) -> Goal {
  stop_short = if @stop_short is some(some(allowed)) { allowed } else { 0 }
  Goal { at: Point { x: @x, y: @y }, heading: @heading, stop_short }
}

pub fn Load.footprint(self) -> Footprint {
  Footprint { front: @front, back: @back, left: @left, right: @right }
}

pub fn Load.motion(self) -> Motion {
  if @slides { :sliding } else { :driving_only }
}
