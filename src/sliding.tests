import random
import ./geometry { Rect }
import ./model { Model }
import ./robot { Heading }
import ./samples {
  SmallFootprint, SmallRect, largest_crossing, points_of, pose, rect, scattered_scene,
  scene_with_docks, small_floor,
}

// Compares every pose on the floor with the model, and drives each route.
fn expect_same_as_model(obstacles: [Rect], footprint: Footprint, start: Pose) {
  model = Model.new(small_floor, obstacles, footprint)
  reachable = model.reachable_from(start)
  sliding = Sliding.explore(Room.new(small_floor, obstacles), footprint, start)
  for at in points_of(small_floor) {
    for heading in Heading.all {
      route = sliding.route_to(Goal { at, heading })
      expect (route is not none) == reachable.has(Pose { at, heading })
      expect sliding.gets_to(Goal { at, heading }) == reachable.has(Pose { at, heading })
      if route is some(poses) {
        expect poses.first() == start and poses.last() == Pose { at, heading }
        model.expect_clear(poses)
      }
    }

    expect (sliding.route_to(Goal { at, heading: none }) is not none)
      == Heading.all.any(heading => reachable.has(Pose { at, heading }))
  }
}

test "reaches what the model reaches" (
  obstacles: List<SmallRect>,
  load: SmallFootprint,
  heading: Heading,
) {
  expect_same_as_model(obstacles.map(small => small.rect()), load.footprint(), pose(0, 0, heading))
}

test "reaches what the model reaches, among scattered posts" {
  var rng = random.new(each(0..150))
  scene = scattered_scene(edit rng)
  expect_same_as_model(scene.obstacles, scene.footprint, scene.start)
}

test "stops at the nearest allowed point that the model reaches" {
  (scene, docks) = scene_with_docks(each(0..100))
  model = scene.model()
  reachable = model.reachable_from(scene.start)
  sliding = Sliding.explore(scene.room(), scene.footprint, scene.start)
  for dock in docks {
    stop = dock.stops.first_where(end => reachable.has(end))
    route = sliding.route_to(dock.goal)
    scene.expect_ends_at(route, stop)
    expect sliding.gets_to(dock.goal) == (stop is not none)
    if route is some(poses) { model.expect_clear(poses) }
  }
}

test "areas that only meet at a corner aren't linked" {
  dot = Footprint { front: 0, back: 0, left: 0, right: 0 }
  diagonal = List.filled_by(25, i => rect(i - 4, i - 4, i - 4, i - 4))
  expect_same_as_model(diagonal, dot, pose(5, 0, :east))
}

test "a long load drives out of an aisle to turn, and then back in" {
  room = Room.new(rect(0, 0, 20_000, 6000), [rect(5000, 2200, 20_000, 6000)])
  long_load = Footprint { front: 1200, back: 1200, left: 500, right: 500 }
  sliding = Sliding.explore(room, long_load, pose(15_000, 1100, :east))
  route = sliding.route_to(Goal { at: Point { x: 15_000, y: 1100 }, heading: :west }) else []
  expect route.size <= 6 and route.any(step => step.at.x < 5000)
}

test "the largest floor is still exact to the millimeter" {
  load = Footprint { front: 500_000_000, back: 0, left: 0, right: 0 }
  start = pose(0, 0, :east)
  goal = Goal { at: start.at, heading: :north }
  expect Sliding.explore(largest_crossing(0), load, start).route_to(goal) is none
  expect Sliding.explore(largest_crossing(2), load, start).route_to(goal)
    == [start, pose(1, 0, :east), pose(1, 0, :north), pose(0, 0, :north)]
}
