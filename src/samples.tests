// Small values for tests, so that generated shapes often touch and overlap.
import ./geometry { Point, Rect }
import ./robot { Footprint, Heading, Pose }
import ./room { Room }

pub type Small = Int where 0 <= it <= 15
pub type Thin = Int where 0 <= it <= 6

pub data SmallRect { west: Small, south: Small, width: Thin, depth: Thin }

pub fn SmallRect.rect(self) -> Rect { rect(@west, @south, @west + @width, @south + @depth) }

pub fn rect(west: Int, south: Int, east: Int, north: Int) -> Rect {
  Rect { west, south, east, north }
}

pub fn points_of(area: Rect) -> List<Point> {
  var points = List<Point>()
  for x in area.west..=area.east {
    for y in area.south..=area.north { points.push(Point { x, y }) }
  }

  points
}

pub type Short = Int where 0 <= it <= 3

pub data SmallFootprint { front: Short, back: Short, left: Short, right: Short }

pub fn SmallFootprint.footprint(self) -> Footprint {
  Footprint { front: @front, back: @back, left: @left, right: @right }
}

pub fn small_room(obstacles: [SmallRect]) -> Room {
  Room.new(rect(-4, -4, 20, 20), obstacles.map(obstacle => obstacle.rect()))
}

pub fn pose(x: Int, y: Int, heading: Heading) -> Pose { Pose { at: Point { x, y }, heading } }
