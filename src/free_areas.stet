// Cuts the floor into the rectangles where the pivot may be, for each heading.
import random
import ./geometry { Point, Rect }
import ./robot { Footprint, Heading, Pose }
import ./room { Room }

pub data FreeArea { rect: Rect, heading: Heading }

pub fn FreeArea.has(self, pose: Pose) -> Bool { @heading == pose.heading and @rect.has(pose.at) }

pub fn FreeArea.nearest_to(self, point: Point) -> Pose {
  Pose { at: @rect.nearest_to(point), heading: @heading }
}

// Whether the robot may stand everywhere in the area.
pub spec fn FreeArea.is_free(self, room: Room, footprint: Footprint) -> Bool {
  room.floor.encloses(@rect) and every at: Point {
    if @rect.has(at) { room.may_stand(footprint, Pose { at, heading: @heading }) }
  }
}

pub fn free_areas(room: Room, footprint: Footprint) -> List<FreeArea> {
  claim never panics except ["deep recursion"]
  claim every area in result { area.is_free(room, footprint) }
  claim every pose: Pose {
    if room.may_stand(footprint, pose) {
      any area in result { area.has(pose) }
    }
  }

  facing(room, footprint, :east)
    + facing(room, footprint, :north)
    + facing(room, footprint, :west)
    + facing(room, footprint, :south)
}

fn facing(room: Room, footprint: Footprint, heading: Heading) -> List<FreeArea> {
  claim every area in result { area.is_free(room, footprint) }
  claim every at: Point {
    if room.may_stand(footprint, Pose { at, heading }) {
      any area in result { area.has(Pose { at, heading }) }
    }
  }

  forbidden = room.barriers.rects.map(barrier => footprint.forbidden_area(heading, barrier))
  uncovered(room.floor, forbidden).map(rect => FreeArea { rect, heading })
}

// Whether the robot may stand with its pivot at some point of `path`.
pub fn fits_somewhere(room: Room, footprint: Footprint, heading: Heading, path: Rect) -> Bool {
  claim never panics except ["deep recursion"]
  claim result == any at: Point {
    path.has(at) and room.may_stand(footprint, Pose { at, heading })
  }

  if not path.meets(room.floor) { return false }

  on_floor = path.intersection(room.floor)
  forbidden = room.barriers.meeting(footprint.swept_area(heading, on_floor))
    .map(i => footprint.forbidden_area(heading, room.barriers.rects[i]))
  not uncovered(on_floor, forbidden).is_empty()
}

pub spec fn is_in_any(at: Point, rects: [Rect]) -> Bool {
  any rect in rects { rect.has(at) }
}

pub spec fn is_apart(rect: Rect, holes: [Rect]) -> Bool {
  every hole in holes { not hole.meets(rect) }
}

// Rectangles that make up the part of `region` that's in none of `holes`.
fn uncovered(region: Rect, holes: [Rect]) -> List<Rect> {
  proved require region.is_in_range()
  claim every rect in result { region.encloses(rect) and is_apart(rect, holes) }
  claim every at: Point {
    if region.has(at) and not is_in_any(at, holes) { is_in_any(at, result) }
  }

  decreases region.width_plus_depth()

  inside = holes.filter(hole => hole.meets(region))
  if inside.is_empty() { return [region] }

  pieces = split(region, inside)
  var rects = List<Rect>()
  for done, piece in pieces {
    invariant every at: Point {
      if is_in_any(at, pieces[..done]) and not is_in_any(at, inside) { is_in_any(at, rects) }
    }

    rects.append(uncovered(piece, inside))
  }

  rects
}

// With no more holes than this, halving a region only makes more areas.
const few_holes = 4

// Halves the region if that shares out its holes, and otherwise cuts one hole out. Cutting alone
// would leave slivers as long as the floor, each of which overlaps many areas of other headings.
fn split(region: Rect, holes: [Rect]) -> List<Rect> {
  proved require region.is_in_range()
  proved require holes.size > 0, every hole in holes { hole.meets(region) }
  claim every piece in result { piece.width_plus_depth() < region.width_plus_depth() }
  claim every piece in result { region.encloses(piece) }

  if holes.size > few_holes {
    halves = region.halves()
    if halves.all(half => 4 * holes.count(hole => hole.meets(half)) < 3 * holes.size) {
      return halves
    }
  }

  region.without(hole_to_cut(region, holes))
}

// A cut runs right across the region, and through any holes in its way. Taking the holes in a fixed
// order lets a regular layout, such as rooms inside rooms, have each one cut by most of the others.
// So this draws one at random, from a seed that gives a layout the same report every time.
pub fn hole_to_cut(region: Rect, holes: [Rect]) -> Rect {
  proved require holes.size > 0
  claim holes.has(result)

  // Holes that span the region go first, since their cuts split no open floor. But if they went
  // first even when rare, packed walls would be peeled off one by one, in quadratic memory.
  spanning = holes.filter(hole => spans(hole, region))
  choices = if 16 * spanning.size >= holes.size { spanning[..] } else { holes }
  var rng = random.new(holes.size)
  choices[rng.below(choices.size)]
}

fn spans(hole: Rect, region: Rect) -> Bool {
  (hole.west <= region.west and region.east <= hole.east)
    or (hole.south <= region.south and region.north <= hole.north)
}
