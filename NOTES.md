# Notes

## Rules that must always hold
1. A printed route never brings any part of the robot or its load into contact with an obstacle or
   a wall.
2. The robot turns only where the whole circle around its loaded footprint is clear, and rounding
   never decides that.
3. A station is called unreachable only if there really is no route to it, or to any allowed stop
   behind it. For a load that can't slide, only routes without sliding count, however many turns
   they take.
4. Adding an obstacle never makes another station reachable, whether or not the load slides.
5. A proposal lists exactly the stations that it cuts off, whose route it blocks, or whose room to
   turn it takes. It cuts off just those that can be reached now, and couldn't be with it in place.
   Each load is judged by its own way of moving.
6. A load that can't slide never moves sideways, on a route or a detour, and never reaches a station
   that it couldn't reach by sliding.
7. The robot never stops farther back than `stop_short` allows, beyond the station, to one side of
   it, or with an obstacle or a wall on the line between them. The station's own point isn't part of
   that line.
8. The printed distance is exactly how far the route's end is from the station.

## Other rules
- The robot stops as near to a station as it can get, even if a stop farther back would take fewer
  turns.
- A load's footprint is the same on the whole route, and the robot carries it from the start. If it
  doesn't fit there, it reaches no station.
- The turning circle goes through the footprint's farthest corner. A quarter turn needs all of it,
  as a half turn does.
- Obstacles may overlap, lie outside the floor, or be as thin as a line. A start or a station that's
  outside the floor or in an obstacle isn't a mistake in the layout: the load just doesn't fit there.
- "All proposals together" is printed only if there are two or more. It doesn't repeat the warnings
  for obstacles outside the floor, and present obstacles get none.
- Loads, stations and proposals are reported in the layout's order, and each list may be empty.
- Names have to differ within each of those lists, and can't be blank, begin with a space or have
  control characters. They're printed without quotes.
- `null` for `slides` or `stop_short` is a mistake in the layout. So is any `stop_short`, even 0, on
  a station with no heading.
- An unknown or repeated field is refused, so that a slip can't hide obstacles.
