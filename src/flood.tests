import random
import ./model { Model }
import ./samples { SmallFootprint, SmallRect, points_of, pose, scattered_scene, small_floor }

fn expect_same_as_model(obstacles: [Rect], footprint: Footprint, start: Pose) {
  fewest = Model.new(small_floor, obstacles, footprint).turns_from(start)
  waves = flood(Room.new(small_floor, obstacles), footprint, start)
  for at in points_of(small_floor) {
    for heading in Heading.all {
      target = Pose { at, heading }
      expect waves.find_where(wave => wave.any(strip => strip.has(target))) == fewest.get(target)
    }
  }
}

test "each pose is first in the wave for the model's fewest turns" (
  obstacles: List<SmallRect>,
  load: SmallFootprint,
  heading: Heading,
) {
  expect_same_as_model(obstacles.map(small => small.rect()), load.footprint(), pose(0, 0, heading))
}

test "each pose is first in the wave for the model's fewest turns, among scattered posts" {
  var rng = random.new(each(0..150))
  scene = scattered_scene(edit rng)
  expect_same_as_model(scene.obstacles, scene.footprint, scene.start)
}
