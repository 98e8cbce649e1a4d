// A slow model of the spec, which moves the robot a millimeter at a time over a tiny floor. It uses
// the program's records, but none of its functions.
import ./geometry { Point, Rect }
import ./robot { Footprint, Heading, Pose }

pub type Model { floor: Rect, blocked: Set<Point>, parts: List<Point> }

pub fn Model.new(floor: Rect, obstacles: [Rect], footprint: Footprint) -> Model {
  var blocked = Set<Point>(), parts = List<Point>()
  for obstacle in obstacles {
    for x in obstacle.west..=obstacle.east {
      for y in obstacle.south..=obstacle.north { blocked.add(Point { x, y }) }
    }
  }

  for x in -footprint.back..=footprint.front {
    for y in -footprint.right..=footprint.left { parts.push(Point { x, y }) }
  }

  Model { floor, blocked, parts }
}

fn Model.is_free(self, x: Int, y: Int) -> Bool {
  @floor.west < x < @floor.east
    and @floor.south < y < @floor.north
    and not @blocked.has(Point { x, y })
}

pub fn Model.fits(self, pose: Pose) -> Bool {
  @parts.all(part => {
    var turned = part
    for _ in 0..Int(pose.heading) { turned = Point { x: -turned.y, y: turned.x } }
    @is_free(pose.at.x + turned.x, pose.at.y + turned.y)
  })
}

pub fn Model.has_room_to_turn(self, at: Point) -> Bool {
  var radius_squared = 0, radius = 0
  for part in @parts {
    radius_squared = max(radius_squared, part.x * part.x + part.y * part.y)
  }

  while radius * radius < radius_squared { radius += 1 }
  for dx in -radius..=radius {
    for dy in -radius..=radius {
      if dx * dx + dy * dy <= radius_squared and not @is_free(at.x + dx, at.y + dy) { return false }
    }
  }

  true
}

pub fn Model.reachable_from(self, start: Pose) -> Set<Pose> {
  var reached = Set<Pose>(), pending: List<Pose> = [start]
  while pending.pop() is some(pose) {
    if reached.has(pose) or not @fits(pose) { continue }
    reached.add(pose)
    for (dx, dy) in [(1, 0), (-1, 0), (0, 1), (0, -1)] {
      pending.push(Pose { ..pose, at: Point { x: pose.at.x + dx, y: pose.at.y + dy } })
    }

    if @has_room_to_turn(pose.at) {
      for heading in Heading.all { pending.push(Pose { ..pose, heading }) }
    }
  }

  reached
}

// The fewest turns that lead to each pose that the robot can reach without sliding.
pub fn Model.turns_from(self, start: Pose) -> Map<Pose, Int> {
  var fewest = Map<Pose, Int>(), pending = Deque<(Pose, Int)>()
  pending.push_back((start, 0))
  while pending.pop_front() is some((pose, turns)) {
    if fewest.has(pose) or not @fits(pose) { continue }
    fewest[pose] = turns
    for length in [1, -1] { pending.push_front((driven(pose, length), turns)) }

    if @has_room_to_turn(pose.at) {
      for heading in Heading.all { pending.push_back((Pose { ..pose, heading }, turns + 1)) }
    }
  }

  fewest
}

// Where the robot is after it drives forward, or backward if `length` is negative.
fn driven(from: Pose, length: Int) -> Pose {
  var shift = Point { x: length, y: 0 }
  for _ in 0..Int(from.heading) { shift = Point { x: -shift.y, y: shift.x } }
  Pose { ..from, at: Point { x: from.at.x + shift.x, y: from.at.y + shift.y } }
}

// Where a robot may stop for a station, from the station itself back to the first thing in the way.
pub fn Model.stops_for(self, station: Pose, stop_short: Int) -> List<Pose> {
  var stops: List<Pose> = [station]
  for short in 1..=stop_short {
    stop = driven(station, -short)
    if @is_solid(stop.at) { break }
    stops.push(stop)
  }

  stops
}

// Whether the point is part of an obstacle or a wall.
fn Model.is_solid(self, at: Point) -> Bool {
  is_on_floor = @floor.west <= at.x <= @floor.east and @floor.south <= at.y <= @floor.north
  @blocked.has(at) or (is_on_floor and not @is_free(at.x, at.y))
}

// Drives the route, and says whether the robot is clear at every millimeter and in every turn.
pub fn Model.is_clear(self, route: [Pose]) -> Bool {
  var pose = route[0]
  if not @fits(pose) { return false }
  for next in route[1..] {
    if next.heading != pose.heading {
      expect next.at == pose.at
      if not @has_room_to_turn(pose.at) { return false }
      pose.heading = next.heading
      continue
    }

    expect (next.at.x == pose.at.x) != (next.at.y == pose.at.y)
    while pose != next {
      pose.at.x += (next.at.x - pose.at.x).sign()
      pose.at.y += (next.at.y - pose.at.y).sign()
      if not @fits(pose) { return false }
    }
  }

  true
}

// Expects the route to keep the rules for a load that can't slide. `wanted` is the heading that its
// station asks for.
pub fn Model.expect_driven(self, route: [Pose], wanted: Heading?, fewest_turns: Int) {
  @expect_clear(route)
  var turns = 0
  for i in 1..route.size {
    (from, to) = (route[i - 1], route[i])
    is_turn = from.heading != to.heading
    if i > 1 { expect is_turn != (route[i - 2].heading != from.heading) }
    if is_turn {
      turns += 1
      continue
    }

    length = (to.at.x - from.at.x).abs() + (to.at.y - from.at.y).abs()
    if to == driven(from, length) { continue }
    expect to == driven(from, -length)

    heading = Heading.all[(Int(to.heading) + 2) % 4]
    could_go_forward = @is_clear([Pose { ..from, heading }, Pose { ..to, heading }])
    expect i == 1 or not could_go_forward or (i == route.size - 1 and wanted == to.heading)
  }

  expect turns == fewest_turns
}

pub fn Model.expect_clear(self, route: [Pose]) { expect @is_clear(route) }
