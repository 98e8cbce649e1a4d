// Finds all that a robot can reach without sliding, one turn at a time.
part proofs/flood

import ./circle { Circle }
import ./corridors { are_corridors, corridors, is_corridor, joining_keeps_corridor }
import ./geometry { Point, Rect, are_in_range }
import ./rect_index { RectIndex, z_order }
import ./robot { Footprint, Heading, Pose }
import ./room { Room }
import ./route { is_route, is_step, keeps_lane, never_slides }
import ./span { Span }
import ./strip { Strip, is_held, joined, lane_of, place_of, point_at }
import ./turning_lanes { possible_places, turning_lanes }

// Wave n holds the lanes that the robot can first get into with n turns, each from end to end.
pub fn flood(room: Room, footprint: Footprint, start: Pose) -> List<List<Strip>> {
  claim never panics except ["deep recursion"]
  claim lead_back(room, footprint, start, result)
  claim is_closed(room, footprint, result)
  claim if room.may_stand(footprint, start) { is_flooded(start, result) }

  all = all_corridors(room, footprint)
  first = all.first_where(strip => strip.has(start)) else return []
  var unreached = Unreached.new(all)
  var waves = List<List<Strip>>(), wave: List<Strip> = [first.lane_through(start.at)]
  while not wave.is_empty() {
    // The robot can get to all that's flooded, and no free pose is lost on the way.
    invariant lead_back(room, footprint, start, waves)
    invariant is_next_wave(room, footprint, start, waves, wave)
    invariant is_flooded(start, waves) or is_held(start, wave)
    invariant every pose: Pose {
      if room.may_stand(footprint, pose) {
        unreached.holds(pose) or is_flooded(pose, waves) or is_held(pose, wave)
      }
    }

    invariant every earlier in waves { unreached.has_no_turn_from(room, footprint, earlier) }
    decreases (unreached.lane_count(), wave.size)

    next = unreached.turn_from_wave(room, footprint, wave)
    waves.push(wave)
    wave = next
  }

  waves
}

// They're sorted for each heading apart, so that the index doesn't group corridors that cross.
fn all_corridors(room: Room, footprint: Footprint) -> List<Strip> {
  claim never panics except ["deep recursion"]
  claim are_corridors(room, footprint, result)
  claim every pose: Pose {
    if room.may_stand(footprint, pose) { is_held(pose, result) }
  }

  var all = List<Strip>()
  for done, heading in Heading.all {
    invariant every pose: Pose {
      if room.may_stand(footprint, pose) and Int(pose.heading) < done { is_held(pose, all) }
    }

    all.append(corridors(room, footprint, heading).sorted_by(strip => z_order(strip.rect())))
  }

  all
}

// What's left of each corridor, once the lanes that the robot has turned into are taken out.
type Unreached { remains: List<List<Strip>>, index: RectIndex }
  claim @remains.size == @index.rects.size, are_in_range(@index.rects)
  claim every i in 0..@remains.size {
    every strip in @remains[i] { @index.rects[i].encloses(strip.rect()) }
  }

fn Unreached.new(corridors: [Strip]) -> Unreached {
  proved require every strip in corridors { strip.is_in_range() }
  claim every pose: Pose { result.holds(pose) == is_held(pose, corridors) }
  claim every strips in result.remains {
    every strip in strips { corridors.has(strip) }
  }

  Unreached {
    remains: corridors.map(corridor => [corridor]),
    index: RectIndex.new(corridors.map(corridor => corridor.rect())),
  }
}

// Takes out the lanes that the robot can turn into from this wave, and returns them as the next.
fn Unreached.turn_from_wave(
  edit self,
  room: Room,
  footprint: Footprint,
  wave: [Strip],
) -> List<Strip> {
  proved require @is_sound(room, footprint), are_corridors(room, footprint, wave)
  claim never panics except ["deep recursion"]
  claim @is_sound(room, footprint), is_taken(old self, self, result)
  claim are_corridors(room, footprint, result), follows(room, footprint, wave, result)
  claim @has_no_turn_from(room, footprint, wave)

  spec before = self
  var entered = List<Strip>()
  for done, strip in wave {
    invariant @is_sound(room, footprint), is_taken(before, self, entered)
    invariant are_corridors(room, footprint, entered), follows(room, footprint, wave, entered)
    invariant @has_no_turn_from(room, footprint, wave[..done])

    entered.append(@turn_from_strip(room, footprint, strip))
  }

  spec narrow = entered
  next = joined(entered)
  proof joining_keeps_wave(room, footprint, wave, narrow, next)
  next
}

fn Unreached.turn_from_strip(
  edit self,
  room: Room,
  footprint: Footprint,
  from: Strip,
) -> List<Strip> {
  proved require @is_sound(room, footprint), from.is_in_range()
  claim never panics except ["deep recursion"]
  claim @is_sound(room, footprint), is_taken(old self, self, result)
  claim are_entered(room, footprint, from.rect(), result)
  claim @has_no_turn_in(room, footprint, from.rect())

  // A strip may cross thousands of others, most of them where there's no room to turn.
  places = possible_places(room, Circle.around(footprint), from)
  spec before = self
  var entered = List<Strip>()
  for done, stretch in places {
    invariant @is_sound(room, footprint), is_taken(before, self, entered)
    invariant every tried in places[..done] {
      @has_no_turn_in(room, footprint, Strip { ..from, stretch: tried }.rect())
    }

    entered.append(@turn_in(room, footprint, Strip { ..from, stretch }.rect()))
  }

  entered
}

// Takes out and returns the lanes that the robot can turn into from somewhere in `area`.
fn Unreached.turn_in(edit self, room: Room, footprint: Footprint, area: Rect) -> List<Strip> {
  proved require @is_sound(room, footprint)
  claim never panics except ["deep recursion"]
  claim @is_sound(room, footprint), is_taken(old self, self, result)
  claim are_entered(room, footprint, area, result)
  claim @has_no_turn_in(room, footprint, area)

  nearby = @index.meeting(area)
  var entered = List<Strip>()
  for done, corridor in nearby {
    invariant every i in 0..@remains.size {
      nearby[done..].has(i) or have_no_turn_in(room, footprint, area, @remains[i])
    }

    if not @remains[corridor].is_empty() {
      entered.append(@turn_into(room, footprint, area, corridor))
    }
  }

  entered
}

fn Unreached.turn_into(
  edit self,
  room: Room,
  footprint: Footprint,
  area: Rect,
  corridor: Size,
) -> List<Strip> {
  proved require @is_sound(room, footprint), corridor < @remains.size
  claim never panics except ["deep recursion"]
  claim @remains.size == old @remains.size
  claim @remains == (old @remains).with_item_at(corridor, @remains[corridor])
  claim @is_sound(room, footprint), is_taken(old self, self, result)
  claim are_entered(room, footprint, area, result)
  claim have_no_turn_in(room, footprint, area, @remains[corridor])

  Split { entered, left } = take split_all(room, footprint, area, @remains[corridor])

  // On an open floor nearly every corridor crosses every other. So one that's used up shrinks to a
  // point, which few later searches of the index will meet.
  if left.is_empty() {
    center = @index.rects[corridor].center()
    @index.replace(corridor, Rect.spanning(center, center))
  }

  @remains[corridor] = left
  entered
}

// The lanes that the robot can turn into from some area, and those that it can't.
data Split { entered: List<Strip>, left: List<Strip> }

fn split_all(room: Room, footprint: Footprint, area: Rect, strips: [Strip]) -> Split {
  proved require are_corridors(room, footprint, strips)
  claim never panics except ["deep recursion"]
  claim is_split(room, footprint, area, strips, result.entered, result.left)

  var entered = List<Strip>(), left = List<Strip>()
  for done, strip in strips {
    invariant is_split(room, footprint, area, strips[..done], entered, left)

    parts = split(room, footprint, area, strip)
    entered.extend(parts.entered)
    left.extend(parts.left)
  }

  Split { entered, left }
}

fn split(room: Room, footprint: Footprint, area: Rect, strip: Strip) -> Split {
  proved require is_corridor(room, footprint, strip)
  claim never panics except ["deep recursion"]
  claim is_split(room, footprint, area, [strip], result.entered, result.left)

  if not strip.rect().meets(area) { return Split { entered: [], left: [strip] } }

  window = Strip.of(strip.heading, strip.rect().intersection(area))
  open = turning_lanes(room, Circle.around(footprint), window)
  Split {
    entered: open.map(lanes => Strip { ..strip, lanes }),
    left: strip.lanes.gaps(open).map(lanes => Strip { ..strip, lanes }),
  }
}
