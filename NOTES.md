# Notes

## Open questions about the spec
- **Can the robot move sideways?** The spec links whole free areas, so the program assumes that it
  can, as a robot on mecanum wheels does. One that only drives forward and backward may be unable
  to reach a station that is reported as reachable. Routes name every sideways move.
- **Is touching clear?** The program says no, which is the safer answer. A footprint or a turning
  circle that touches an obstacle or a wall is blocked.
- **Where does the robot start, and where does the floor end?** The spec doesn't say, so the input
  gives a start and a rectangular floor, whose edges are walls.
- **Do routes have to be the shortest?** The spec asks for example routes, so the search keeps just
  one way into each free area. On small floors drawn at random, about 1 route in 500 cost a quarter
  more than the best that a finer search found, and the worst 59% more. Shortest routes would need
  a slower search.

## Rules that must always hold
1. A printed route never brings any part of the robot or its load into contact with an obstacle or
   a wall.
2. The robot turns only where the whole circle around its loaded footprint is clear, and rounding
   never decides that.
3. A station is called unreachable only if there really is no route to it.
4. Adding an obstacle never makes another station reachable.
5. A proposed obstacle is said to cut off exactly the stations that I can reach now and couldn't
   reach with it in place.

## Other rules
- A load's footprint is the same on the whole route, and the robot carries it from the start. If it
  doesn't fit there, it reaches no station.
- The turning circle is centered on the pivot and goes through the farthest corner. A quarter turn
  needs all of it, as a half turn does.
- Obstacles may overlap, lie outside the floor, or be as thin as a line. A start or a station that's
  outside the floor or in an obstacle isn't a mistake in the layout: the load just doesn't fit there.
- A proposal lists only the stations that it cuts off, and those whose printed route it blocks,
  which get a new route.
- "All proposals together" is printed only if there are two or more.
- Loads, stations and proposals are reported in the layout's order. Their names have to differ
  within each list, and can't be blank, begin with a space or have control characters.
- An unknown or repeated field is refused, so that a slip can't hide obstacles.
