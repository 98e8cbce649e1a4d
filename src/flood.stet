// Finds all that a robot can reach without sliding, one turn at a time.
import ./circle { Circle }
import ./corridors { corridors }
import ./geometry { Rect }
import ./rect_index { RectIndex, z_order }
import ./robot { Footprint, Heading, Pose }
import ./room { Room }
import ./strip { Strip, joined }
import ./turning_lanes { possible_places, turning_lanes }

// Wave n holds the lanes that the robot can first get into with n turns, each from end to end.
pub fn flood(room: Room, footprint: Footprint, start: Pose) -> List<List<Strip>> {
  all = Heading.all.flat_map(heading => {
    corridors(room, footprint, heading).sorted_by(strip => z_order(strip.rect()))
  })

  first = all.first_where(strip => strip.has(start)) else return []
  circle = Circle.around(footprint)
  var unreached = Unreached.new(all)
  var waves = List<List<Strip>>(), wave: List<Strip> = [first.lane_through(start.at)]
  while not wave.is_empty() {
    var next = List<Strip>()
    for strip in wave {
      // A strip may cross thousands of others, most of them where there's no room to turn.
      for stretch in possible_places(room, circle, strip) {
        unreached.turn_from(room, circle, Strip { ..strip, stretch }.rect(), edit next)
      }
    }

    waves.push(wave)
    wave = joined(next)
  }

  waves
}

// What's left of each corridor, once the lanes that the robot has turned into are taken out.
type Unreached { remains: List<List<Strip>>, index: RectIndex }

fn Unreached.new(corridors: [Strip]) -> Unreached {
  Unreached {
    remains: corridors.map(corridor => [corridor]),
    index: RectIndex.new(corridors.map(corridor => corridor.rect())),
  }
}

// Takes out the lanes that the robot can turn into from somewhere in `from`, and adds them to
// `entered`.
fn Unreached.turn_from(
  edit self,
  room: Room,
  circle: Circle,
  from: Rect,
  edit entered: List<Strip>,
) {
  for corridor in @index.meeting(from) {
    if @remains[corridor].is_empty() { continue }

    var left = List<Strip>()
    for strip in @remains[corridor] {
      if not strip.rect().meets(from) {
        left.push(strip)
        continue
      }

      open = turning_lanes(room, circle, Strip.of(strip.heading, strip.rect().intersection(from)))
      entered.append(open.map(lanes => Strip { ..strip, lanes }))
      left.append(strip.lanes.gaps(open).map(lanes => Strip { ..strip, lanes }))
    }

    // On an open floor nearly every corridor crosses every other. So one that's used up shrinks to
    // a point, which few later searches of the index will meet.
    if left.is_empty() {
      center = @index.rects[corridor].center()
      @index.replace(corridor, Rect.spanning(center, center))
    }

    @remains[corridor] = left
  }
}
