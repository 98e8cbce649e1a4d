// Finds the rectangles that meet an area, without looking at most of the others. It's a packed
// R-tree: each run of rectangles has a hull, and the hulls have an index of their own.
import ./geometry { Rect }

const group_size = 8

pub type RectIndex { pub readonly rects: List<Rect>, hulls: Box<RectIndex>? }
  claim if @hulls is some(hulls) {
    every i in 0..@rects.size {
      i / group_size < hulls.rects.size and hulls.rects[i / group_size].encloses(@rects[i])
    }
  }

// Any order gives the right answers, but they come fastest if `rects` is sorted by `z_order`.
pub fn RectIndex.new(take rects: List<Rect>) -> RectIndex {
  claim result.rects == old rects

  if rects.size <= group_size { return RectIndex { rects, hulls: none } }

  var hulls = List<Rect>()
  for i, rect in rects {
    invariant hulls.size == (i + group_size - 1) / group_size
    invariant every j in 0..i { hulls[j / group_size].encloses(rects[j]) }

    group = i / group_size
    if group == hulls.size { hulls.push(rect) } else { hulls[group] = hulls[group].hull(rect) }
  }

  RectIndex { rects, hulls: Box.of(RectIndex.new(hulls)) }
}

// Replaces one rectangle, and fits the hulls above it to what they now hold.
pub fn RectIndex.replace(edit self, at: Size, rect: Rect) {
  proved require at < @rects.size
  claim @rects == (old @rects).with_item_at(at, rect)

  @rects[at] = rect
  if edit @hulls is some(hulls) {
    group = at / group_size
    var hull = rect
    for i in group * group_size..min((group + 1) * group_size, @rects.size) {
      hull = hull.hull(@rects[i])
    }

    hulls.replace(group, hull)
  }
}

// The positions in `rects` of those that meet `area`.
pub fn RectIndex.meeting(self, area: Rect) -> List<Size> {
  claim every i in result { i < @rects.size and @rects[i].meets(area) }
  claim every i in 0..@rects.size {
    if @rects[i].meets(area) { result.has(i) }
  }

  var found = List<Size>()
  some(hulls) = @hulls else {
    @add_meeting(edit found, area, 0, @rects.size)
    return found
  }

  groups = hulls.meeting(area)
  for done, group in groups {
    invariant every i in 0..@rects.size {
      if @rects[i].meets(area) and groups[..done].has(i / group_size) { found.has(i) }
    }

    @add_meeting(edit found, area, group * group_size, min((group + 1) * group_size, @rects.size))
  }

  found
}

fn RectIndex.add_meeting(self, edit found: List<Size>, area: Rect, from: Size, to: Size) {
  claim every i in found {
    (old found).has(i) or (i < @rects.size and @rects[i].meets(area))
  }

  claim every i in old found { found.has(i) }
  claim every i in from..to {
    if @rects[i].meets(area) { found.has(i) }
  }

  for i in from..to {
    if @rects[i].meets(area) { found.push(i) }
  }
}

// A sort key that keeps nearby rectangles together, made by interleaving the bits of the center.
pub fn z_order(rect: Rect) -> Int {
  proved require rect.is_in_range()
  claim never panics

  bits = 31
  center = rect.center()
  (x, y) = (center.x + (1 << (bits - 1)), center.y + (1 << (bits - 1)))
  var key = 0
  for bit in reverse 0..bits {
    invariant 0 <= key < 1 << (2 * (bits - bit))

    key = key * 4 + ((x >> bit) & 1) * 2 + ((y >> bit) & 1)
  }

  key
}
