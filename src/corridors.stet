// Cuts the floor into corridors. These are the strips in which each lane is free from end to end,
// and blocked just beyond. So a robot that doesn't turn can drive all of its lane, and no farther.
import ./free_areas { hole_to_cut }
import ./geometry { Rect }
import ./robot { Footprint, Heading }
import ./room { Room }
import ./strip { Strip, joined, upright }

pub fn corridors(room: Room, footprint: Footprint, heading: Heading) -> List<Strip> {
  forbidden = room.barriers.rects.map(barrier => {
    upright(heading, footprint.forbidden_area(heading, barrier))
  })

  free = columns(upright(heading, room.floor), forbidden)
  joined(free.map(rect => Strip.of_upright(heading, rect)))
}

// Rectangles that make up the part of `region` that's in none of `holes`. Each goes as far north
// and south as it can, since `without` only cuts from west to east along the hole's own edges.
fn columns(region: Rect, holes: [Rect]) -> List<Rect> {
  inside = holes.filter(hole => hole.meets(region))
  if inside.is_empty() { return [region] }

  var rects = List<Rect>()
  for piece in region.without(hole_to_cut(region, inside)) { rects.append(columns(piece, inside)) }

  rects
}
