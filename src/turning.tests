import tasks
import ./robot { Footprint }
import ./samples { SmallFootprint, SmallRect, points_of, rect, small_room }

const origin = Point { x: 0, y: 0 }

test "finds a spot just when trying every point does" (
  obstacles: List<SmallRect>,
  load: SmallFootprint,
  region: SmallRect,
) {
  room = small_room(obstacles)
  circle = Circle.around(load.footprint())
  spots = points_of(region.rect()).filter(at => room.can_turn(circle, at))
  match turning_spot(room, circle, region.rect(), origin) {
    some(spot) => expect spots.has(spot)
    none => expect spots.is_empty()
  }
}

// The corners of a crossing of two aisles, which are 500 mm from its middle if `half_width` is 300.
fn crossing(half_width: Int) -> Room {
  Room.new(rect(-9000, -9000, 9000, 9000), [
    rect(half_width, 400, 9000, 9000),
    rect(-9000, 400, -300, 9000),
    rect(half_width, -9000, 9000, -400),
    rect(-9000, -9000, -300, -400),
  ])
}

test "finds the one millimeter of a crossing where the circle fits" {
  region = rect(-7001, -5003, 8000, 6000)
  just_smaller = Circle.around(Footprint { front: 499, back: 0, left: 31, right: 0 })
  touching = Circle.around(Footprint { front: 500, back: 0, left: 0, right: 0 })
  wanted = Point { x: -5000, y: 0 }
  expect turning_spot(crossing(300), just_smaller, region, wanted) == origin
  expect turning_spot(crossing(300), touching, region, wanted) is none
  expect turning_spot(crossing(302), touching, region, wanted) == Point { x: 1, y: 0 }
}

test "the spot is close to the one that's wanted" {
  room = Room.new(rect(0, 0, 90_000, 4000), [])
  circle = Circle.around(Footprint { front: 400, back: 0, left: 300, right: 0 })
  expect turning_spot(room, circle, rect(0, 2000, 90_000, 2000), origin)
    == Point { x: 501, y: 2000 }
}

test "gives up at once in one barrier's shadow, though another's arc runs through it" {
  far = 100_000_000
  room = Room.new(rect(-9 * far, -9 * far, 9 * far, 9 * far), [
    rect(-3 * far, -3 * far, -3 * far, -3 * far),
    rect(0, 0, 0, 0),
  ])

  circle = Circle.around(Footprint { front: 4 * far, back: 0, left: 0, right: 0 })
  limits = tasks.Limits { cpu: :total(1s) }
  region = rect(-far, -far, far, far)
  expect tasks.isolated(limits: limits, () => turning_spot(room, circle, region, origin)) is none
}
