import random
import ./model { Model }
import ./route { has_slide }
import ./samples { points_of, random_post, scattered_scene, small_floor }

test "a post cuts off what the model loses, and opens nothing" {
  motion = each(Motion.all)
  var rng = random.new(each(0..100))
  scene = scattered_scene(edit rng)
  post = random_post(edit rng)
  model = Model.new(small_floor, scene.obstacles + [post], scene.footprint)
  reachable = match motion {
    :sliding => model.reachable_from(scene.start)
    :driving_only => Set.of(model.turns_from(scene.start).keys())
  }

  room = scene.room()
  changed = room.with_obstacles([post])
  after = Search.explore(changed, scene.footprint, motion, scene.start)
  goals = points_of(small_floor).map(at => Goal { at, heading: :west })
  plan = Plan.new(room, scene.footprint, motion, scene.start, goals)

  for i, impact in plan.impacts(changed) {
    target = Pose { at: goals[i].at, heading: :west }
    expect (impact is :already_unreachable) == (plan.trips[i].route is none)
    match impact {
      :already_unreachable => expect after.route_to(goals[i]) is none
      :cut_off => expect not reachable.has(target)
      :same_route(_) => model.expect_clear(plan.trips[i].route else [])
      :detour(route, _) => {
        expect not model.is_clear(plan.trips[i].route else [])
        expect route.first() == scene.start and route.last() == target
        model.expect_clear(route)
        expect motion is :sliding or not has_slide(route)
      }
    }
  }
}
