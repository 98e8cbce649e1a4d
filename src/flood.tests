import random
import tasks
import ./model { Model }
import ./samples { SmallFootprint, SmallRect, points_of, pose, rect, scattered_scene, small_floor }

fn expect_same_as_model(obstacles: [Rect], footprint: Footprint, start: Pose) {
  fewest = Model.new(small_floor, obstacles, footprint).turns_from(start)
  waves = flood(Room.new(small_floor, obstacles), footprint, start)
  for at in points_of(small_floor) {
    for heading in Heading.all {
      target = Pose { at, heading }
      expect waves.find_where(wave => wave.any(strip => strip.has(target))) == fewest.get(target)
    }
  }
}

test "each pose is first in the wave for the model's fewest turns" (
  obstacles: List<SmallRect>,
  load: SmallFootprint,
  heading: Heading,
) {
  expect_same_as_model(obstacles.map(small => small.rect()), load.footprint(), pose(0, 0, heading))
}

test "each pose is first in the wave for the model's fewest turns, among scattered posts" {
  var rng = random.new(each(0..150))
  scene = scattered_scene(edit rng)
  expect_same_as_model(scene.obstacles, scene.footprint, scene.start)
}

const pallet = Footprint { front: 1200, back: 500, left: 600, right: 550 }

// Each floor takes about a second. Trying every pair of corridors that cross would take minutes.
fn floods_quickly(floor: Rect, obstacles: [Rect]) -> Bool {
  room = Room.new(floor, obstacles)
  limits = tasks.Limits { cpu: :total(10s) }
  tasks.isolated(limits: limits, () => flood(room, pallet, pose(0, 0, :east)).size) >= 3
}

test "rows that are slightly askew, and so make many long corridors, flood quickly" {
  racks = points_of(rect(1, 1, 70, 70)).map(at => {
    (x, y) = (5000 * at.x + 3 * at.y, 5000 * at.y - 3 * at.x)
    rect(x + 1000, y + 1000, x + 4000, y + 4000)
  })

  expect floods_quickly(rect(-5000, -5000, 360_000, 360_000), racks)
}

test "a wide floor with scattered posts, where most corridors cross, floods quickly" {
  var rng = random.new(1)
  far = 1_000_000_000
  posts = List.filled_by(5000, _ => {
    (x, y) = (5000 + rng.below(far - 5000), 5000 + rng.below(far - 5000))
    rect(x, y, x, y)
  })

  expect floods_quickly(rect(-5000, -5000, far, far), posts)
}
