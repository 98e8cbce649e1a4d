// Routes for a robot that can't slide. They're traced back from the goal, through the flood's
// waves.
part proofs/driving

import ./circle { Circle }
import ./corridors { is_corridor }
import ./flood {
  can_enter, flood, is_closed, is_entered_from, is_flooded, lead_back, route_is_flooded,
}
import ./geometry { Point, Rect }
import ./goal { Goal, check_route, ends_nearest, is_reachable, leads_to }
import ./robot { Footprint, Heading, Pose }
import ./room { Room }
import ./route { direction, is_route, is_step, keeps_lane, never_slides }
import ./strip { Strip, is_held, lane_of }
import ./turning_lanes { turning_places }

pub type Driving {
  pub readonly room: Room,
  pub readonly footprint: Footprint,
  pub readonly start: Pose,
  waves: List<List<Strip>>,
}
  claim lead_back(@room, @footprint, @start, @waves), is_complete(@room, @footprint, @start, @waves)

pub spec fn Driving.is_for(self, room: Room, footprint: Footprint, start: Pose) -> Bool {
  identical(@room, room) and @footprint == footprint and @start == start
}

pub fn Driving.explore(take room: Room, footprint: Footprint, start: Pose) -> Driving {
  claim never panics except ["deep recursion"]
  claim identical(result.room, old room), result.footprint == footprint, result.start == start

  waves = flood(room, footprint, start)
  proof flood_is_complete(room, footprint, start, waves)
  Driving { room, footprint, start, waves }
}

// A route with the fewest turns to the goal's nearest stop that has one, or none if there isn't
// any.
pub fn Driving.route_to(self, goal: Goal) -> List<Pose>? {
  claim never panics except ["deep recursion"]
  claim if result is some(poses) {
    leads_to(@room, @footprint, :driving_only, @start, goal, poses)
      and ends_nearest(@room, @footprint, :driving_only, @start, goal, poses)
  }

  claim (result is not none) == is_reachable(@room, @footprint, :driving_only, @start, goal)

  arrival = try @best_arrival(goal)
  poses = @traced_back(arrival, goal)
  check_route(@room, @footprint, :driving_only, @start, goal, poses)
  poses
}

// A stop, and the strip that it's in, which takes this many turns to get to.
data Arrival { at: Point, strip: Strip, turns: Size }

// The flooded stop that's nearest to the goal, in the first wave that has it.
fn Driving.best_arrival(self, goal: Goal) -> Arrival? {
  claim if result is some(arrival) { arrival.is_for(@room, @waves, goal) }
  claim every pose: Pose {
    if is_flooded(pose, @waves) { is_as_near(@room, result, goal, pose) }
  }

  stops = goal.stops(@room)
  var best: Arrival? = none
  for turns, wave in @waves {
    invariant if best is some(known) { known.is_for(@room, @waves, goal) }
    invariant every pose: Pose {
      if is_flooded(pose, @waves[..turns]) { is_as_near(@room, best, goal, pose) }
    }

    for done, strip in wave {
      invariant if best is some(known) { known.is_for(@room, @waves, goal) }
      invariant every pose: Pose {
        if is_flooded(pose, @waves[..turns]) or is_held(pose, wave[..done]) {
          is_as_near(@room, best, goal, pose)
        }
      }

      if not (strip.rect().meets(stops) and goal.accepts(strip.heading)) { continue }

      at = strip.rect().nearest_to(goal.at)
      if best is some(known) and known.at.distance_to(goal.at) <= at.distance_to(goal.at) {
        continue
      }

      best = Arrival { at, strip, turns }
      if at == goal.at { return best }
    }
  }

  best
}

// Since no route has fewer turns, this one never turns twice in a row, or to the heading it has.
fn Driving.traced_back(self, arrival: Arrival, goal: Goal) -> List<Pose> {
  proved require arrival.is_for(@room, @waves, goal)
  claim never panics except ["deep recursion"]
  claim leads_to(@room, @footprint, :driving_only, @start, goal, result)
  claim result[result.size - 1].at == arrival.at

  spec stop = Goal { at: arrival.at, heading: goal.heading }
  var backward = List<Pose>(), at = arrival.at, strip = arrival.strip
  for wave in reverse 0..arrival.turns {
    invariant @waves[wave].has(strip), strip.rect().has(at)
    invariant is_rest_from(@room, @footprint, at, stop, backward)
    invariant if backward.is_empty() { strip == arrival.strip }

    turn = @turn_into(strip.lane_through(at), at, @waves[wave])
    proof corridor_is_drivable(@room, @footprint, strip, turn.at, at)
    is_heading_fixed = backward.is_empty() and goal.heading is not none
    heading = if is_heading_fixed { strip.heading } else { @facing(turn.at, at, strip.heading) }
    spec rest = backward
    push_drive(edit backward, turn.at, at, heading)
    proof drive_leads_on(@room, @footprint, stop, rest, turn.at, at, heading)
    at = turn.at
    strip = turn.from
  }

  proof corridor_is_drivable(@room, @footprint, strip, @start.at, at)
  spec rest = backward
  push_drive(edit backward, @start.at, at, @start.heading)
  proof drive_leads_on(@room, @footprint, stop, rest, @start.at, at, @start.heading)
  proof rest_is_route(@room, @footprint, stop, backward)
  backward.reversed()
}

// Puts a drive before the rest of a route, whose poses are listed last first.
fn push_drive(edit backward: List<Pose>, from: Point, to: Point, heading: Heading) {
  claim backward == with_drive(old backward, from, to, heading)

  if from != to { backward.push(Pose { at: to, heading }) }
  backward.push(Pose { at: from, heading })
}

// The way to face for a drive that's clear with `heading`: forward, if the load fits like that.
fn Driving.facing(self, from: Point, to: Point, heading: Heading) -> Heading {
  proved require can_drive(@room, @footprint, from, to, heading)
  claim never panics except ["deep recursion"]
  claim can_drive(@room, @footprint, from, to, result)

  is_backing = direction(Pose { at: from, heading }, to) is :backward
  if is_backing and @room.is_clear_along(@footprint, heading.opposite(), Rect.spanning(from, to)) {
    heading.opposite()
  } else {
    heading
  }
}

data Turn { at: Point, from: Strip, cost: Cost }

// The best place to turn into `lane` from one of the `earlier` strips, to then drive to `end`.
fn Driving.turn_into(self, lane: Strip, end: Point, earlier: [Strip]) -> Turn {
  proved require lane.is_in_range(), lane.lanes.count() == 1, lane.rect().has(end)
  proved require @start.at.is_in_range()
  proved require is_entered_from(
    @room, @footprint, earlier, lane.heading, lane.stretch, lane.lanes.low,
  )
  claim never panics except ["deep recursion"]
  claim result.is_between(@room, @footprint, earlier, lane)

  // Looking for a place to turn is slow, so first try the strips that could give the best one.
  var crossings = List<(Cost, Strip)>()
  for done, strip in earlier {
    invariant every crossing in crossings {
      earlier.has(crossing.1) and lane.rect().meets(crossing.1.rect())
    }

    invariant every i in 0..done {
      if lane.rect().meets(earlier[i].rect()) {
        any crossing in crossings { crossing.1 == earlier[i] }
      }
    }

    if lane.rect().meets(strip.rect()) {
      crossings.push((@cost(lane.rect().intersection(strip.rect()).nearest_to(end), end), strip))
    }
  }

  crossings.sort_by(crossing => crossing.0)

  var best: Turn? = none
  for done, (least_cost, from) in crossings {
    invariant if best is some(turn) { turn.is_between(@room, @footprint, earlier, lane) }
    invariant if best is none {
      every i in 0..done {
        not can_enter(
          @room,
          @footprint,
          crossings[i].1.rect(),
          lane.heading,
          lane.stretch,
          lane.lanes.low,
        )
      }
    }

    if best is some(known) and known.cost <= least_cost { break }
    turn = @turn_from(from, lane, end) else continue
    if best is some(known) and known.cost <= turn.cost { continue }
    best = turn
  }

  best else panic("each lane of a wave is entered from the wave before")
}

// The best place to turn from one strip into a lane that meets it.
fn Driving.turn_from(self, from: Strip, lane: Strip, end: Point) -> Turn? {
  proved require lane.is_in_range(), lane.lanes.count() == 1, lane.rect().meets(from.rect())
  proved require @start.at.is_in_range(), end.is_in_range()
  claim never panics except ["deep recursion"]
  claim if result is some(turn) {
    turn.from == from and turn.is_between(@room, @footprint, [from], lane)
  }

  claim if result is none {
    not can_enter(@room, @footprint, from.rect(), lane.heading, lane.stretch, lane.lanes.low)
  }

  window = Strip.of(lane.heading, lane.rect().intersection(from.rect()))
  turns = turning_places(@room, Circle.around(@footprint), window).map(stretch => {
    at = Strip { ..window, stretch }.rect().nearest_to(end)
    Turn { at, from, cost: @cost(at, end) }
  })

  turns.min_by(turn => turn.cost)
}

type Cost = (Int, Int)

// The best turn leads least out of the way from the start to `end`, and then is nearest to `end`.
fn Driving.cost(self, at: Point, end: Point) -> Cost {
  proved require @start.at.is_in_range(), at.is_in_range(), end.is_in_range()
  claim never panics

  (@start.at.distance_to(at) + at.distance_to(end), at.distance_to(end))
}
