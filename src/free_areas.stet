// Cuts the floor into the rectangles where the pivot may be, for each heading.
import ./cutting { uncovered }
import ./geometry { Point, Rect }
import ./robot { Footprint, Heading, Pose }
import ./room { Room }

pub data FreeArea { rect: Rect, heading: Heading }

pub fn FreeArea.has(self, pose: Pose) -> Bool { @heading == pose.heading and @rect.has(pose.at) }

pub fn FreeArea.nearest_to(self, point: Point) -> Pose {
  Pose { at: @rect.nearest_to(point), heading: @heading }
}

// Whether the robot may stand everywhere in the area.
pub spec fn FreeArea.is_free(self, room: Room, footprint: Footprint) -> Bool {
  room.floor.encloses(@rect) and every at: Point {
    if @rect.has(at) { room.may_stand(footprint, Pose { at, heading: @heading }) }
  }
}

pub fn free_areas(room: Room, footprint: Footprint) -> List<FreeArea> {
  claim never panics except ["deep recursion"]
  claim every area in result { area.is_free(room, footprint) }
  claim every pose: Pose {
    if room.may_stand(footprint, pose) {
      any area in result { area.has(pose) }
    }
  }

  facing(room, footprint, :east)
    + facing(room, footprint, :north)
    + facing(room, footprint, :west)
    + facing(room, footprint, :south)
}

fn facing(room: Room, footprint: Footprint, heading: Heading) -> List<FreeArea> {
  claim every area in result { area.is_free(room, footprint) }
  claim every at: Point {
    if room.may_stand(footprint, Pose { at, heading }) {
      any area in result { area.has(Pose { at, heading }) }
    }
  }

  forbidden = room.barriers.rects.map(barrier => footprint.forbidden_area(heading, barrier))
  uncovered(room.floor, forbidden, :compact).map(rect => FreeArea { rect, heading })
}

// Whether the robot may stand with its pivot at some point of `path`.
pub fn fits_somewhere(room: Room, footprint: Footprint, heading: Heading, path: Rect) -> Bool {
  claim never panics except ["deep recursion"]
  claim result == any at: Point {
    path.has(at) and room.may_stand(footprint, Pose { at, heading })
  }

  if not path.meets(room.floor) { return false }

  on_floor = path.intersection(room.floor)
  forbidden = room.barriers.meeting(footprint.swept_area(heading, on_floor))
    .map(i => footprint.forbidden_area(heading, room.barriers.rects[i]))
  not uncovered(on_floor, forbidden, :compact).is_empty()
}
