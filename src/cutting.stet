// Cuts holes out of a rectangle, and leaves the rest as rectangles.
import random
import ./geometry { Point, Rect }

// The shape of the pieces. Compact ones have few neighbors, which suits the sliding search. Columns
// go as far north and south as they can, as the lanes of a robot that can't slide have to.
pub type Shape = compact | columns

pub spec fn is_in_any(at: Point, rects: [Rect]) -> Bool {
  any rect in rects { rect.has(at) }
}

pub spec fn is_apart(rect: Rect, holes: [Rect]) -> Bool {
  every hole in holes { not hole.meets(rect) }
}

// Whether each point just north or south of `rect` is outside the region, or in a hole.
pub spec fn is_full_length(rect: Rect, region: Rect, holes: [Rect]) -> Bool {
  every at: Point {
    if region.has(at)
        and rect.west <= at.x <= rect.east
        and (at.y == rect.south - 1 or at.y == rect.north + 1) {
      is_in_any(at, holes)
    }
  }
}

// Rectangles that make up the part of `region` that's in none of `holes`.
pub fn uncovered(region: Rect, holes: [Rect], shape: Shape) -> List<Rect> {
  proved require region.is_in_range()
  claim every rect in result { region.encloses(rect) and is_apart(rect, holes) }
  claim every rect in result {
    if shape is :columns { is_full_length(rect, region, holes) }
  }

  claim every at: Point {
    if region.has(at) and not is_in_any(at, holes) { is_in_any(at, result) }
  }

  decreases region.width_plus_depth()

  inside = holes.filter(hole => hole.meets(region))
  if inside.is_empty() { return [region] }

  pieces = match shape {
    :compact => split(region, inside)

    // This only cuts from west to east along the hole's own edges, so it ends no column early.
    :columns => region.without(hole_to_cut(region, inside))
  }

  var rects = List<Rect>()
  for done, piece in pieces {
    invariant every at: Point {
      if is_in_any(at, pieces[..done]) and not is_in_any(at, inside) { is_in_any(at, rects) }
    }

    rects.append(uncovered(piece, inside, shape))
  }

  rects
}

// With no more holes than this, halving a region only makes more areas.
const few_holes = 4

// Halves the region if that shares out its holes, and otherwise cuts one hole out. Cutting alone
// would leave slivers as long as the floor, each of which overlaps many areas of other headings.
fn split(region: Rect, holes: [Rect]) -> List<Rect> {
  proved require region.is_in_range()
  proved require holes.size > 0, every hole in holes { hole.meets(region) }
  claim every piece in result { piece.width_plus_depth() < region.width_plus_depth() }
  claim every piece in result { region.encloses(piece) }

  if holes.size > few_holes {
    halves = region.halves()
    if halves.all(half => 4 * holes.count(hole => hole.meets(half)) < 3 * holes.size) {
      return halves
    }
  }

  region.without(hole_to_cut(region, holes))
}

// A cut runs right across the region, and through any holes in its way. Taking the holes in a fixed
// order lets a regular layout, such as rooms inside rooms, have each one cut by most of the others.
// So this draws one at random, from a seed that gives a layout the same report every time.
fn hole_to_cut(region: Rect, holes: [Rect]) -> Rect {
  proved require holes.size > 0
  claim holes.has(result)

  // Holes that span the region go first, since their cuts split no open floor. But if they went
  // first even when rare, packed walls would be peeled off one by one, in quadratic memory.
  spanning = holes.filter(hole => spans(hole, region))
  choices = if 16 * spanning.size >= holes.size { spanning[..] } else { holes }
  var rng = random.new(holes.size)
  choices[rng.below(choices.size)]
}

fn spans(hole: Rect, region: Rect) -> Bool {
  (hole.west <= region.west and region.east <= hole.east)
    or (hole.south <= region.south and region.north <= hole.north)
}
