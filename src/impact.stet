// What new obstacles would do to a load's routes.
import ./reach { Goal, Reach }
import ./robot { Footprint, Pose }
import ./room { Room }
import ./route { can_follow }

// A goal, and the route that leads there today, if there is one.
pub data Trip { goal: Goal, route: List<Pose>? }

pub type Impact = already_unreachable | same_route | detour(List<Pose>) | cut_off

// The impact on each trip, where `changed` is the room with the new obstacles in it.
pub fn impacts(changed: Room, footprint: Footprint, start: Pose, trips: [Trip]) -> List<Impact> {
  // Each route counts as cut off if it's blocked, until the search below finds a detour.
  var found = trips.map(trip => match trip.route {
    none => Impact.already_unreachable
    some(route) => if can_follow(changed, footprint, start, route) { :same_route } else { :cut_off }
  })

  // Many obstacles are in no route's way, and then nothing has to be searched again.
  if not found.has(:cut_off) { return found }

  reach = Reach.explore(changed, footprint, start)
  for i, trip in trips {
    if found[i] is :cut_off and reach.route_to(trip.goal) is some(route) {
      found[i] = :detour(route)
    }
  }

  found
}
