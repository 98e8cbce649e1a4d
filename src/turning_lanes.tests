import ./model { Model }
import ./robot { Footprint, Heading }
import ./samples {
  SmallFootprint, SmallRect, largest_crossing, points_of, rect, small_floor, small_room,
}

test "finds the lanes and places that trying every point does" (
  obstacles: List<SmallRect>,
  load: SmallFootprint,
  region: SmallRect,
  heading: Heading,
) {
  model = Model.new(small_floor, obstacles.map(small => small.rect()), load.footprint())
  (room, circle) = (small_room(obstacles), Circle.around(load.footprint()))
  window = Strip.of(heading, region.rect().intersection(small_floor))
  lanes = turning_lanes(room, circle, window)
  for at in points_of(window.rect()) {
    lane = window.lane_through(at)
    spot = Strip.of(heading, rect(at.x, at.y, at.x, at.y))
    expect lanes.any(open => open.meets(spot.lanes))
      == points_of(lane.rect()).any(other => model.has_room_to_turn(other))
    expect turning_places(room, circle, lane).any(places => places.meets(spot.stretch))
      == model.has_room_to_turn(at)
    if model.has_room_to_turn(at) {
      expect possible_places(room, circle, window).any(places => places.meets(spot.stretch))
    }
  }
}

test "finds the one lane in a billion where the circle fits a crossing" {
  room = largest_crossing(2)
  circle = Circle.around(Footprint { front: 500_000_000, back: 0, left: 0, right: 0 })
  expect turning_lanes(room, circle, Strip.of(:north, room.floor)) == [Span { low: 1, high: 1 }]
  expect turning_lanes(room, circle, Strip.of(:west, room.floor)) == [Span { low: 0, high: 0 }]
}
