// Routes for a robot that can't slide. They're traced back from the goal, through the flood's
// waves.
import ./circle { Circle }
import ./flood { flood }
import ./geometry { Point, Rect }
import ./reach { Goal }
import ./robot { Footprint, Heading, Pose }
import ./room { Room }
import ./route { can_follow, direction, has_slide }
import ./strip { Strip }
import ./turning_lanes { turning_places }

pub type Driving {
  pub readonly room: Room,
  pub readonly footprint: Footprint,
  pub readonly start: Pose,
  waves: List<List<Strip>>,
}

pub fn Driving.explore(take room: Room, footprint: Footprint, start: Pose) -> Driving {
  waves = flood(room, footprint, start)
  Driving { room, footprint, start, waves }
}

// A route from the start to the goal with the fewest turns, or none if there isn't any.
pub fn Driving.route_to(self, goal: Goal) -> List<Pose>? {
  for turns, wave in @waves {
    last = wave.first_where(strip => strip.rect().has(goal.at) and goal.accepts(strip.heading))
      else continue
    poses = @traced_back(turns, last, goal)

    // Like the check of a route that slides, this is a last defense for the robot.
    is_at_goal = poses.last() is some(end) and end.at == goal.at and goal.accepts(end.heading)
    if not (is_at_goal and can_follow(@room, @footprint, @start, poses)) or has_slide(poses) {
      panic("a planned route is clear, doesn't slide, and ends at its goal")
    }

    return poses
  }

  none
}

// Since no route has fewer turns, this one never turns twice in a row, or to the heading it has.
fn Driving.traced_back(self, turns: Size, last: Strip, goal: Goal) -> List<Pose> {
  var backward = List<Pose>(), at = goal.at, strip = last
  for wave in reverse 0..turns {
    turn = @turn_into(strip.lane_through(at), at, @waves[wave])
    is_heading_fixed = backward.is_empty() and goal.heading is not none
    heading = if is_heading_fixed { strip.heading } else { @facing(turn.at, at, strip.heading) }
    if at != turn.at { backward.push(Pose { at, heading }) }
    backward.push(Pose { at: turn.at, heading })
    at = turn.at
    strip = turn.from
  }

  if at != @start.at { backward.push(Pose { ..@start, at }) }
  backward.push(@start)
  backward.reversed()
}

// The way to face for a drive that's clear with `heading`: forward, if the load fits like that.
fn Driving.facing(self, from: Point, to: Point, heading: Heading) -> Heading {
  is_backing = direction(Pose { at: from, heading }, to) is :backward
  if is_backing and @room.is_clear_along(@footprint, heading.opposite(), Rect.spanning(from, to)) {
    heading.opposite()
  } else {
    heading
  }
}

data Turn { at: Point, from: Strip }

// The best place to turn into `lane` from one of the `earlier` strips, to then drive to `end`.
fn Driving.turn_into(self, lane: Strip, end: Point, earlier: [Strip]) -> Turn {
  // Looking for a place to turn is slow, so first try the strips that could give the best one.
  crossings = earlier
    .filter(strip => strip.rect().meets(lane.rect()))
    .map(strip => (@cost(lane.rect().intersection(strip.rect()), end), strip))
    .sorted_by(crossing => crossing.0)

  var best: (Cost, Turn)? = none
  for (least_cost, from) in crossings {
    if best is some((cost, _)) and cost <= least_cost { break }

    window = Strip.of(lane.heading, lane.rect().intersection(from.rect()))
    for stretch in turning_places(@room, Circle.around(@footprint), window) {
      places = Strip { ..window, stretch }.rect()
      cost = @cost(places, end)
      if best is some((best_cost, _)) and best_cost <= cost { continue }
      best = (cost, Turn { at: places.nearest_to(end), from })
    }
  }

  (best else panic("each lane of a wave is entered from the wave before")).1
}

type Cost = (Int, Int)

// The best turn leads least out of the way from the start to `end`, and then is nearest to `end`.
fn Driving.cost(self, places: Rect, end: Point) -> Cost {
  at = places.nearest_to(end)
  (@start.at.distance_to(at) + at.distance_to(end), at.distance_to(end))
}
