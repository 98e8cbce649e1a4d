# Notes

## Open questions about the spec
None.

## Rules that must always hold
1. A printed route never brings any part of the robot or its load into contact with an obstacle or
   a wall.
2. The robot turns only where the whole circle around its loaded footprint is clear, and rounding
   never decides that.
3. A station is called unreachable only if there really is no route to it, or to any allowed stop
   behind it. For a load that can't slide, only routes without sliding count, however many turns
   they take.
4. Adding an obstacle never makes another station reachable, whether or not the load slides.
5. A proposed obstacle is said to cut off exactly the stations that I can reach now and couldn't
   reach with it in place. Each load is judged by its own way of moving.
6. A route for a load that can't slide never moves sideways, and nor does a detour.
7. A load that can't slide never reaches a station that it couldn't reach by sliding.
8. The robot never stops farther back than `stop_short` allows, beyond the station, or to one side
   of it.
9. The printed distance is exactly how far the route's end is from the station.
10. A station without `stop_short`, or with 0, is reported as if there were no such field.
11. The robot never counts as reaching a station with an obstacle or a wall on the line between
    them. The station's own point isn't part of that line.
12. A proposal lists exactly the stations that it cuts off, whose route it blocks, or whose room to
    turn it takes.

## Other rules
- `stop_short` is a whole number from 0 to a billion, on a station with a heading. Anything else,
  even `null`, or 0 on a station with no heading, is a mistake in the layout.
- The robot stops as near to the station as it can get, facing the station's heading, even if a stop
  farther back would take fewer turns, or the load would fit at a nearer one that has no route.
- The reasons for "unreachable" are about all of a station's allowed points, and no others: the load
  "doesn't fit there" if it fits at none, and "could get there only by sliding" if sliding gets it
  to any.
- A proposal that only moves the stop back doesn't cut the station off. Its new distance is from the
  station, and not from the old stop.
- A load slides unless it has `"slides": false`. Any value but `true` or `false`, even `null`, is a
  mistake in the layout.
- For a load that can't slide, the first line ends with " without sliding", and a station that the
  same footprint could reach by sliding reads "the load could get there only by sliding". A proposal
  that leaves only a sliding route cuts the station off.
- Such a load's routes and detours have the fewest turns possible, even if more turns would save
  distance. They never have two drives in a row, or two turns in a row.
- After a turn, such a load drives forward. It backs only if it couldn't make that drive facing the
  other way, or if that's the last step and the station asks for that heading.
- A load's footprint is the same on the whole route, and the robot carries it from the start. If it
  doesn't fit there, it reaches no station.
- The turning circle is centered on the pivot and goes through the farthest corner. A quarter turn
  needs all of it, as a half turn does.
- Obstacles may overlap, lie outside the floor, or be as thin as a line. A start or a station that's
  outside the floor or in an obstacle isn't a mistake in the layout: the load just doesn't fit there.
- "All proposals together" is printed only if there are two or more. It doesn't repeat the warnings
  for obstacles outside the floor, and present obstacles get none.
- Loads, stations and proposals are reported in the layout's order. Their names have to differ
  within each list, and can't be blank, begin with a space or have control characters.
- Names are printed without quotes. A layout may have no loads.
- An unknown or repeated field is refused, so that a slip can't hide obstacles.
