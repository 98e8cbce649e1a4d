// A floor with its obstacles, and the rules for where a robot may stand, drive and turn on it.
import ./circle { Circle }
import ./geometry { Point, Rect, are_in_range }
import ./rect_index { RectIndex, z_order }
import ./robot { Footprint, Heading, Pose }

// The barriers are the obstacles and the floor's four edges, so walls need no rules of their own.
pub type Room { pub readonly floor: Rect, pub readonly barriers: RectIndex }
  claim every wall in walls(@floor) { @barriers.rects.has(wall) }
  claim @floor.is_in_range(), are_in_range(@barriers.rects)

pub fn walls(floor: Rect) -> [Rect; 4] {
  [
    Rect { ..floor, east: floor.west },
    Rect { ..floor, north: floor.south },
    Rect { ..floor, west: floor.east },
    Rect { ..floor, south: floor.north },
  ]
}

pub fn Room.new(floor: Rect, obstacles: [Rect]) -> Room {
  proved require floor.is_in_range(), are_in_range(obstacles)
  claim result.floor == floor
  claim every rect: Rect {
    result.barriers.rects.has(rect) == (obstacles.has(rect) or walls(floor).has(rect))
  }

  var barriers = copy obstacles
  barriers.extend(walls(floor))
  Room { floor, barriers: indexed(barriers) }
}

pub fn Room.with_obstacles(self, added: [Rect]) -> Room {
  proved require are_in_range(added)
  claim result.floor == @floor
  claim every rect: Rect {
    result.barriers.rects.has(rect) == (@barriers.rects.has(rect) or added.has(rect))
  }

  var barriers = copy @barriers.rects
  barriers.extend(added)
  Room { floor: @floor, barriers: indexed(barriers) }
}

fn indexed(take barriers: List<Rect>) -> RectIndex {
  proved require are_in_range(barriers)

  barriers.sort_by_int(z_order)
  RectIndex.new(barriers)
}

pub spec fn Room.has_all_of(self, other: Room) -> Bool {
  @floor == other.floor and every barrier in other.barriers.rects { @barriers.rects.has(barrier) }
}

pub spec fn Room.may_stand(self, footprint: Footprint, pose: Pose) -> Bool {
  @floor.has(pose.at) and every barrier in @barriers.rects { not footprint.touches(pose, barrier) }
}

pub spec fn Room.may_turn(self, circle: Circle, at: Point) -> Bool {
  every barrier in @barriers.rects { not circle.touches(at, barrier) }
}

// Whether nothing touches the line from `from` to `to`, which runs along an axis, except at `to`.
pub spec fn Room.may_see(self, from: Point, to: Point) -> Bool {
  opaque
  every at: Point {
    if Rect.spanning(from, to).has(at) and at != to {
      every barrier in @barriers.rects { not barrier.has(at) }
    }
  }
}

// A robot that may stand somewhere is wholly on the floor, and not only its pivot.
pub proof fn stays_on_the_floor(room: Room, footprint: Footprint, pose: Pose, point: Point) {
  require room.may_stand(footprint, pose)
  require footprint.covers(pose.heading, point.x - pose.at.x, point.y - pose.at.y)
  claim room.floor.west < point.x < room.floor.east
  claim room.floor.south < point.y < room.floor.north
}

// Whether the robot may stand with its pivot at every point of `path`.
pub fn Room.is_clear_along(self, footprint: Footprint, heading: Heading, path: Rect) -> Bool {
  claim result == every at: Point {
    if path.has(at) { @may_stand(footprint, Pose { at, heading }) }
  }

  // If the path leaves the floor, one of these corners shows it.
  spec south_west = Pose { at: Point { x: path.west, y: path.south }, heading }
  spec north_east = Pose { at: Point { x: path.east, y: path.north }, heading }
  prove path.has(south_west.at) and path.has(north_east.at)
  prove if @may_stand(footprint, south_west) and @may_stand(footprint, north_east) {
    @floor.encloses(path)
  }

  @floor.encloses(path) and @barriers.meeting(footprint.swept_area(heading, path)).is_empty()
}

pub fn Room.can_stand(self, footprint: Footprint, pose: Pose) -> Bool {
  claim result == @may_stand(footprint, pose)

  @is_clear_along(footprint, pose.heading, Rect.spanning(pose.at, pose.at))
}

pub fn Room.can_see(self, from: Point, to: Point) -> Bool {
  claim result == @may_see(from, to)

  if from == to { return true }

  // A barrier that touches the line does so first at its point that's nearest to `from`.
  @barriers.meeting(Rect.spanning(from, to)).all(i => @barriers.rects[i].nearest_to(from) == to)
}

pub fn Room.can_turn(self, circle: Circle, at: Point) -> Bool {
  proved require at.is_in_range()
  claim result == @may_turn(circle, at)

  nearby = @barriers.meeting(circle.bounds(Rect.spanning(at, at)))
  not nearby.any(i => circle.meets(at, @barriers.rects[i]))
}
