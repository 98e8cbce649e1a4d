// Small values for tests, so that generated shapes often touch and overlap.
import random
import ./geometry { Point, Rect }
import ./model { Model }
import ./robot { Footprint, Heading, Pose }
import ./room { Room }

pub type Small = Int where 0 <= it <= 15
pub type Thin = Int where 0 <= it <= 6

pub data SmallRect { west: Small, south: Small, width: Thin, depth: Thin }

pub fn SmallRect.rect(self) -> Rect { rect(@west, @south, @west + @width, @south + @depth) }

pub fn rect(west: Int, south: Int, east: Int, north: Int) -> Rect {
  Rect { west, south, east, north }
}

pub fn points_of(area: Rect) -> List<Point> {
  var points = List<Point>()
  for x in area.west..=area.east {
    for y in area.south..=area.north { points.push(Point { x, y }) }
  }

  points
}

pub type Short = Int where 0 <= it <= 3

pub data SmallFootprint { front: Short, back: Short, left: Short, right: Short }

pub fn SmallFootprint.footprint(self) -> Footprint {
  Footprint { front: @front, back: @back, left: @left, right: @right }
}

pub const small_floor = rect(-4, -4, 20, 20)

pub fn small_room(obstacles: [SmallRect]) -> Room {
  Room.new(small_floor, obstacles.map(obstacle => obstacle.rect()))
}

pub fn pose(x: Int, y: Int, heading: Heading) -> Pose { Pose { at: Point { x, y }, heading } }

pub data Scene { obstacles: List<Rect>, footprint: Footprint, start: Pose }

pub fn random_post(edit rng: random.Rng) -> Rect {
  (x, y) = (rng.below(24) - 4, rng.below(24) - 4)
  rect(x, y, x + rng.below(2), y + rng.below(2))
}

// Generated floors tend to be open or jammed. These have many tight gaps and few places to turn.
pub fn scattered_scene(edit rng: random.Rng) -> Scene {
  footprint = Footprint {
    front: rng.below(5),
    back: rng.below(3),
    left: rng.below(2),
    right: rng.below(2),
  }

  obstacles = List.filled_by(8 + rng.below(30), _ => random_post(edit rng))
  model = Model.new(small_floor, obstacles, footprint)
  starts = points_of(small_floor)
    .map(at => Pose { at, heading: :north })
    .filter(start => model.fits(start))
  Scene { obstacles, footprint, start: rng.choice(starts) else panic("the robot fits somewhere") }
}
