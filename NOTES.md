# Notes

## Open questions about the spec
- **Can the robot move sideways?** The spec links whole free areas, so the program assumes that it
  can, as a robot on mecanum wheels does. One that only drives forward and backward may be unable
  to reach a station that is reported as reachable. Routes name every sideways move.
- **Is touching clear?** The program says no, which is the safer answer. A footprint or a turning
  circle that touches an obstacle or a wall is blocked.
- **Where does the robot start, and where does the floor end?** The spec doesn't say, so the input
  gives a start and a rectangular floor, whose edges are walls.

## Rules that must always hold
1. A printed route never brings any part of the robot or its load into contact with an obstacle or
   a wall.
2. The robot turns only where the whole circle around its loaded footprint is clear, and rounding
   never decides that.
3. A station is called unreachable only if there really is no route to it.
4. Adding an obstacle never makes another station reachable.
5. A proposed obstacle is said to cut off exactly the stations that I can reach now and couldn't
   reach with it in place.
