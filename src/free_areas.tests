import random
import tasks
import ./samples { SmallFootprint, SmallRect, points_of, rect, small_room }

test "an empty floor has one area for each heading that fits" {
  room = Room.new(rect(0, 0, 10, 100), [])
  expect free_areas(room, Footprint { front: 8, back: 2, left: 3, right: 1 }) == [
    FreeArea { rect: rect(4, 3, 8, 91), heading: :north },
    FreeArea { rect: rect(2, 9, 6, 97), heading: :south },
  ]
}

test "a pose is in one area if the robot can stand there, and otherwise in none" (
  obstacles: List<SmallRect>,
  load: SmallFootprint,
  heading: Heading,
) {
  room = small_room(obstacles)
  areas = free_areas(room, load.footprint())
  for at in points_of(room.floor.grown(1, 1)) {
    pose = Pose { at, heading }
    expected = if room.can_stand(load.footprint(), pose) { 1 } else { 0 }
    expect areas.count(area => area.has(pose)) == expected
  }
}

test "a load fits somewhere on a path if it can stand at one of its points" (
  obstacles: List<SmallRect>,
  load: SmallFootprint,
  heading: Heading,
) {
  room = small_room(obstacles)
  for at in points_of(rect(-12, -5, 21, 21)) {
    for path in [rect(at.x, at.y, at.x + 7, at.y), rect(at.y, at.x, at.y, at.x + 7)] {
      expect fits_somewhere(room, load.footprint(), heading, path)
        == points_of(path)
          .any(point => room.can_stand(load.footprint(), Pose { at: point, heading }))
    }
  }
}

const pallet = Footprint { front: 1200, back: 500, left: 600, right: 550 }

// Square rooms, one inside another, with a door in the middle of each one's south wall.
fn nested_rooms(count: Int, pitch: Int) -> List<Rect> {
  var walls = List<Rect>()
  for i in 1..=count {
    half = i * pitch
    walls.extend([
      rect(-half, -half, -half, half),
      rect(half, -half, half, half),
      rect(-half, half, half, half),
      rect(-half, -half, -pitch / 3, -half),
      rect(pitch / 3, -half, half, -half),
    ])
  }

  walls
}

// The search's time and memory grow with the number of areas.
fn areas_per_obstacle(obstacles: [Rect]) -> Int {
  var floor = obstacles[0]
  for obstacle in obstacles { floor = floor.hull(obstacle) }
  free_areas(Room.new(floor.grown(5000, 5000), obstacles), pallet).size / obstacles.size
}

// A dozen for each heading.
const most_areas_per_obstacle = 48

test "rooms inside rooms don't shred the floor" {
  expect areas_per_obstacle(nested_rooms(1000, 4000)) <= most_areas_per_obstacle
}

test "a floor too packed for the load to fit anywhere takes little memory" {
  edge = 2001 * 500
  room = Room.new(rect(-edge, -edge, edge, edge), nested_rooms(2000, 500))
  limits = tasks.Limits { memory: 1 << 25 }
  expect tasks.isolated(limits: limits, () => free_areas(room, pallet).size) == 0
}

// Long racks side by side, with some posts in each aisle.
fn long_racks(edit rng: random.Rng, count: Int, pitch: Int) -> List<Rect> {
  length = count * pitch
  var obstacles = List<Rect>()
  for y in 0..length by pitch {
    obstacles.push(rect(rng.below(pitch), y, length, y + 600))
    for _ in 0..4 { obstacles.push(post(rng.below(length), y + 600)) }
  }

  obstacles
}

// Racks that run east and north from a diagonal aisle.
fn fishbone(count: Int, pitch: Int) -> List<Rect> {
  end = (count + 1) * pitch
  var racks = List<Rect>()
  for at in 0..count * pitch by pitch {
    racks.extend([rect(at + pitch, at, end, at + 600), rect(at, at + pitch, at + 600, end)])
  }

  racks
}

fn post(x: Int, y: Int) -> Rect { rect(x, y, x + 100, y + 100) }

// Turns the obstacles by quarters, and moves them, since both change how they're sorted.
fn placed_anywhere(edit rng: random.Rng, obstacles: [Rect]) -> List<Rect> {
  (quarters, dx, dy) = (rng.below(4), rng.below(20_000_000), rng.below(20_000_000))
  obstacles.map(obstacle => {
    var turned = obstacle
    for _ in 0..quarters {
      turned = rect(-turned.north, turned.west, -turned.south, turned.east)
    }

    rect(turned.west + dx, turned.south + dy, turned.east + dx, turned.north + dy)
  })
}

// Walls that cross are left out: n of them each way really do enclose n * n areas.
test "long walls and racks give few areas, however they're arranged" {
  seed = each(0..24)
  var rng = random.new(seed)
  (count, pitch) = (500 + rng.below(500), 3000 + rng.below(3000))
  obstacles = match seed % 4 {
    0 => nested_rooms(count, pitch)
    1 => nested_rooms(count, pitch).filter(_ => rng.below(10) > 0)
    2 => long_racks(edit rng, count, pitch)
    else => fishbone(count, pitch)
  }

  expect areas_per_obstacle(placed_anywhere(edit rng, obstacles)) <= most_areas_per_obstacle
}
