import random
import ./geometry { max_millimeters }
import ./model { Model }
import ./samples {
  SmallFootprint, SmallRect, points_of, pose, rect, scattered_scene, scene_with_docks, small_floor,
}

// Compares every goal on the floor with the model, and drives each route.
fn expect_same_as_model(obstacles: [Rect], footprint: Footprint, start: Pose) {
  model = Model.new(small_floor, obstacles, footprint)
  fewest = model.turns_from(start)
  driving = Driving.explore(Room.new(small_floor, obstacles), footprint, start)
  for at in points_of(small_floor) {
    for i in 0..=4 {
      wanted = Heading.all.get(i)
      ends = Heading.all
        .filter(heading => wanted is none or wanted == heading)
        .map(heading => Pose { at, heading })
      route = driving.route_to(Goal { at, heading: wanted })
      some(turns) = ends.filter_map(end => fewest.get(end)).min() else {
        expect route is none
        continue
      }

      poses = route else []
      expect poses.first() == start and ends.has(poses[poses.size - 1])
      model.expect_driven(poses, wanted, turns)
    }
  }
}

test "drives where the model drives" (
  obstacles: List<SmallRect>,
  load: SmallFootprint,
  heading: Heading,
) {
  expect_same_as_model(obstacles.map(small => small.rect()), load.footprint(), pose(0, 0, heading))
}

test "drives where the model drives, among scattered posts" {
  var rng = random.new(each(0..150))
  scene = scattered_scene(edit rng)
  expect_same_as_model(scene.obstacles, scene.footprint, scene.start)
}

test "stops at the nearest allowed point that the model drives to" {
  (scene, docks) = scene_with_docks(each(0..100))
  model = scene.model()
  fewest = model.turns_from(scene.start)
  driving = Driving.explore(scene.room(), scene.footprint, scene.start)
  for dock in docks {
    stop = dock.stops.first_where(end => fewest.has(end))
    route = driving.route_to(dock.goal)
    scene.expect_ends_at(route, stop)
    if route is some(poses) and stop is some(end) {
      model.expect_driven(poses, dock.goal.heading, fewest.get(end) else panic("it's reached"))
    }
  }
}

const pallet = Footprint { front: 800, back: 500, left: 600, right: 600 }

test "shifts over where it is, however far the floor goes on" {
  far = max_millimeters
  posts = List.filled_by(20, i => rect((i - 10) * 90_000, 50_000, (i - 10) * 90_000, 50_000))
  driving = Driving.explore(Room.new(rect(-far, -far, far, far), posts), pallet, pose(0, 0, :east))
  expect driving.route_to(Goal { at: Point { x: 700, y: -1 }, heading: :east }) == [
    pose(0, 0, :east),
    pose(700, 0, :east),
    pose(700, 0, :south),
    pose(700, -1, :south),
    pose(700, -1, :east),
  ]
}

test "turns around at the near end of an aisle, and backs in" {
  room = Room.new(rect(0, 0, 90_000, 4000), [rect(5000, 1400, 20_000, 4000)])
  bar = Footprint { front: 650, back: 650, left: 0, right: 0 }
  driving = Driving.explore(room, bar, pose(6000, 750, :east))
  expect driving.route_to(Goal { at: Point { x: 7000, y: 750 }, heading: :west }) == [
    pose(6000, 750, :east),
    pose(4999, 750, :east),
    pose(4999, 750, :west),
    pose(7000, 750, :west),
  ]
}

test "works its way along a diagonal corridor, however many turns that takes" {
  steps = List.filled_by(1000, i => [rect(i + 3, i, i + 3, i), rect(i, i + 3, i, i + 3)])
  room = Room.new(rect(0, 0, 1000, 1000), steps.flat_map(pair => copy pair[..]))
  footprint = Footprint { front: 1, back: 1, left: 0, right: 0 }
  driving = Driving.explore(room, footprint, pose(2, 2, :east))
  route = driving.route_to(Goal { at: Point { x: 902, y: 902 }, heading: :north }) else []
  model = Model.new(room.floor, room.barriers.rects, footprint)
  model.expect_driven(route, :north, 901)
}
