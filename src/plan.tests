import random
import ./model { Model }
import ./route { has_slide }
import ./samples { points_of, random_post, scattered_scene, small_floor }

test "a post cuts off what the model loses, and opens nothing" {
  motion = each(Motion.all)
  var rng = random.new(each(0..100))
  scene = scattered_scene(edit rng)
  post = random_post(edit rng)
  model = Model.new(small_floor, scene.obstacles + [post], scene.footprint)
  reachable = match motion {
    :sliding => model.reachable_from(scene.start)
    :driving_only => Set.of(model.turns_from(scene.start).keys())
  }

  room = scene.room()
  changed = room.with_obstacles([post])
  after = Search.explore(changed, scene.footprint, motion, scene.start)
  goals = points_of(small_floor).map(at => Goal { at, heading: :west })
  plan = Plan.new(room, scene.footprint, motion, scene.start, goals)

  for i, impact in plan.impacts(changed) {
    target = Pose { at: goals[i].at, heading: :west }
    :reached(before, _) = plan.trips[i].outcome else {
      expect impact is :already_unreachable and after.route_to(goals[i]) is none
      continue
    }

    match impact {
      :already_unreachable => panic("the goal has a route today")
      :cut_off => expect not reachable.has(target)
      :unharmed => model.expect_clear(before)
      :still_reachable(route, is_detour, _) => {
        expect if is_detour { not model.is_clear(before) } else { route == before }
        expect route.first() == scene.start and route.last() == target
        model.expect_clear(route)
        expect motion is :sliding or not has_slide(route)
      }
    }
  }
}
