// Small values for tests, so that generated shapes often touch and overlap.
import random
import ./geometry { Point, Rect, max_millimeters }
import ./goal { Goal }
import ./model { Model }
import ./robot { Footprint, Heading, Pose }
import ./room { Room }

pub type Small = Int where 0 <= it <= 15
pub type Thin = Int where 0 <= it <= 6

pub data SmallRect { west: Small, south: Small, width: Thin, depth: Thin }

pub fn SmallRect.rect(self) -> Rect { rect(@west, @south, @west + @width, @south + @depth) }

pub fn rect(west: Int, south: Int, east: Int, north: Int) -> Rect {
  Rect { west, south, east, north }
}

pub fn points_of(area: Rect) -> List<Point> {
  var points = List<Point>()
  for x in area.west..=area.east {
    for y in area.south..=area.north { points.push(Point { x, y }) }
  }

  points
}

pub type Short = Int where 0 <= it <= 3

pub data SmallFootprint { front: Short, back: Short, left: Short, right: Short }

pub fn SmallFootprint.footprint(self) -> Footprint {
  Footprint { front: @front, back: @back, left: @left, right: @right }
}

pub const small_floor = rect(-4, -4, 20, 20)

pub fn small_room(obstacles: [SmallRect]) -> Room {
  Room.new(small_floor, obstacles.map(obstacle => obstacle.rect()))
}

pub fn pose(x: Int, y: Int, heading: Heading) -> Pose { Pose { at: Point { x, y }, heading } }

pub data Scene { obstacles: List<Rect>, footprint: Footprint, start: Pose }

pub fn Scene.room(self) -> Room { Room.new(small_floor, @obstacles) }

pub fn Scene.model(self) -> Model { Model.new(small_floor, @obstacles, @footprint) }

// Expects a route from the scene's start to `stop`, or no route if there's no stop.
pub fn Scene.expect_ends_at(self, route: List<Pose>?, stop: Pose?) {
  expect (route is none) == (stop is none)
  if route is some(poses) { expect poses.first() == @start and poses.last() == stop }
}

pub fn random_post(edit rng: random.Rng) -> Rect {
  (x, y) = (rng.below(24) - 4, rng.below(24) - 4)
  rect(x, y, x + rng.below(2), y + rng.below(2))
}

// Generated floors tend to be open or jammed. These have many tight gaps and few places to turn.
pub fn scattered_scene(edit rng: random.Rng) -> Scene {
  footprint = Footprint {
    front: rng.below(5),
    back: rng.below(3),
    left: rng.below(2),
    right: rng.below(2),
  }

  obstacles = List.filled_by(8 + rng.below(30), _ => random_post(edit rng))
  model = Model.new(small_floor, obstacles, footprint)
  starts = points_of(small_floor)
    .map(at => Pose { at, heading: :north })
    .filter(start => model.fits(start))
  Scene { obstacles, footprint, start: rng.choice(starts) else panic("the robot fits somewhere") }
}

// A goal that may allow stopping short, and where the model lets the robot stop, nearest first.
pub data Dock { goal: Goal, stops: List<Pose> }

// A scattered scene, with a dock at each point of the floor and just outside it.
pub fn scene_with_docks(seed: Int) -> (Scene, List<Dock>) {
  var rng = random.new(seed)
  scene = scattered_scene(edit rng)
  model = scene.model()
  docks = points_of(small_floor.grown(1, 1)).map(at => {
    (heading, stop_short) = (Heading.all[rng.below(4)], rng.below(30))
    stops = model.stops_for(Pose { at, heading }, stop_short)
    Dock { goal: Goal { at, heading, stop_short }, stops }
  })

  (scene, docks)
}

// Four blocks make a crossing. With no easing, its corners are all 500 km from its middle.
pub fn largest_crossing(easing: Int) -> Room {
  (far, x, y) = (max_millimeters, 300_000_000, 400_000_000)
  Room.new(rect(-far, -far, far, far), [
    rect(-far, -far, -x, -y),
    rect(-far, y, -x, far),
    rect(x + easing, -far, far, -y),
    rect(x + easing, y, far, far),
  ])
}
