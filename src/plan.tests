import random
import ./geometry { Point }
import ./model { Model }
import ./robot { Extent }
import ./route { has_slide }
import ./samples { points_of, pose, random_post, rect, scattered_scene, small_floor }

test "a post cuts off what the model loses, and opens nothing" {
  motion = each(Motion.all)
  var rng = random.new(each(0..100))
  scene = scattered_scene(edit rng)
  post = random_post(edit rng)
  model = Model.new(small_floor, scene.obstacles + [post], scene.footprint)
  reachable = match motion {
    :sliding => model.reachable_from(scene.start)
    :driving_only => Set.of(model.turns_from(scene.start).keys())
  }

  room = scene.room()
  changed = room.with_obstacles([post])
  after = Search.explore(changed, scene.footprint, motion, scene.start)
  goals = points_of(small_floor).map(at => Goal { at, heading: :west })
  plan = Plan.new(room, scene.footprint, motion, scene.start, goals)

  for i, impact in plan.impacts(changed) {
    target = Pose { at: goals[i].at, heading: :west }
    :reached(before, _) = plan.trips[i].outcome else {
      expect impact is :already_unreachable and after.route_to(goals[i]) is none
      continue
    }

    match impact {
      :already_unreachable => panic("the goal has a route today")
      :cut_off => expect not reachable.has(target)
      :unharmed => model.expect_clear(before)
      :still_reachable(route, is_detour, _) => {
        expect if is_detour { not model.is_clear(before) } else { route == before }
        expect route.first() == scene.start and route.last() == target
        model.expect_clear(route)
        expect motion is :sliding or not has_slide(route)
      }
    }
  }
}

// The outcome for a dock on the east wall, at x = 100, with a fence right across the floor.
fn fenced_dock(fence_x: Int, stop_short: Extent) -> Outcome {
  room = Room.new(rect(0, 0, 100, 20), [rect(fence_x, 0, fence_x, 20)])
  footprint = Footprint { front: 3, back: 1, left: 1, right: 1 }
  dock = Goal { at: Point { x: 100, y: 10 }, heading: :east, stop_short }
  Plan.new(room, footprint, :sliding, pose(10, 10, :east), [dock]).trips[0].outcome
}

test "a load doesn't fit at a station only if it fits at none of its stops" {
  // Behind the fence, the load fits up to x = 96.
  expect fenced_dock(fence_x: 50, stop_short: 3) == :unreachable(:blocked_station)
  expect fenced_dock(fence_x: 50, stop_short: 4) == :unreachable(:no_route)
  expect fenced_dock(fence_x: 50, stop_short: 50) == :unreachable(:no_route)
}

test "a load that fits only on the far side of a fence doesn't fit at the station" {
  expect fenced_dock(fence_x: 97, stop_short: 50) == :unreachable(:blocked_station)
}
