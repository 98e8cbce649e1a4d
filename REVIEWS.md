# Reviews

## 2027-01-07, of d9aeccb: no bug found

### What was tried
- 9,170 small random layouts, with every line of each report checked by a new model that tries every
  millimeter. They had both kinds of load, lopsided and point-sized footprints, thin and overlapping
  obstacles, `stop_short` up to a billion, proposals, and floors near the ends of the allowed range.
  All agreed.
- 3,000 layouts on the widest floor, with loads up to the largest size. None crashed or was slow.
- About 60 odd inputs (numbers, nulls, repeated and misspelled fields, names that resemble report
  lines, a layout given twice or inside a list), a file cut short at each byte, a link, a folder,
  and a report piped back in. Each was read rightly or refused with the right exit code.
- About 70 large layouts, most of 10,000 obstacles and one of 100,000, with both kinds of load:
  scattered posts, diagonal, round and ragged walls, skewed halls, long loads and 10,000 stations.
  Most took under 3 s, and the slowest 34 s.
- The lengths of routes, against the shortest ones.

### For the owner to decide
The first two use this layout, whose proposed wall runs across the whole floor:

    {"floor": {"west": 0, "south": 0, "east": 12000, "north": 6000},
     "start": {"x": 3000, "y": 3000, "heading": "east"},
     "stations": [{"name": "dock", "x": 11400, "y": 3000, "heading": "east", "stop_short": 1000}],
     "loads": [{"name": "empty", "front": 500, "back": 500, "left": 400, "right": 400}],
     "proposals": [{"name": "wall",
       "obstacles": [{"west": 11000, "south": 0, "east": 11000, "north": 6000}]}]}

1. **A proposal can wall a dock off and still read "loses 0 stations".** The report goes on with
   `dock: still reachable 901 mm short, by another route`, and doesn't say that the wall is between
   the robot and the dock. That follows the ticket and NOTES.md, but it takes no large allowance:
   1000 is the ticket's own example. Should the report say when something lies in between?
2. **The robot may stop short even though the load fits at the station.** Move the wall to 10899 and
   allow 1002, and the dock is `still reachable 1002 mm short`. By the ticket's words it's cut off,
   but then a crate on the dock would make it reachable, which SPEC.md forbids. This is the open
   question in NOTES.md.
3. **A route can be over twice as long as it need be.** Take a floor from (0, 0) to (30000, 20000)
   with one rack from (5000, 1500) to (19000, 2500), the example's pipes, a start at (11000, 5000)
   facing east, and a station at (20000, 1000). The route is 28,002 mm around the rack's west end,
   where 13,002 mm would do around its east end. Under 1 in 100 sliding routes were a tenth too
   long. Without sliding, the worst was 2.8 times the shortest route with as many turns. An earlier
   ticket says that routes needn't be the shortest, so this matters only if you plan by their
   lengths.
4. **Some unlikely warehouses are far slower than README.md's figures.** Take a floor 20.1 km square
   and, for each i below 5,000, a rack from (30000 + 4000i, 0) to (31000 + 4000i, 20000 + i) and
   another with x and y swapped. From (25000, 25000), the pipes take 13 s, or 26 s and 1.1 GB if
   they can't slide, where README.md says 1 to 3 s. In a zigzag of 10,000 walls, each sliding route
   takes about a second and not a millisecond. Neither is counted as a bug, since the floors are
   20 km or more across.

## 2027-01-07, of 6409920: no bug found
This second review looked where the one above didn't.

### What was tried
- 1,500 random warehouses of ordinary size, with real-sized loads of both kinds. A new checker drove
  all 172,555 routes and detours. It also checked "room to turn there" and the rules on backing and
  on repeated steps, and looked for loops, needless last turns and missed straight drives. All held.
- The tickets' "exactly as today": the same warehouses, without the newer fields, through builds from
  before `slides` (a1d3bdd) and before `stop_short` (d5d2921). The reports matched byte for byte, as
  they did with `"stop_short": 0`. One station's allowance never changed another's lines.
- The same warehouses mirrored, with their obstacles shuffled and given twice. No station's verdict
  or distance short changed, and the same stations were cut off.
- About 1,700 layouts of up to 12,000 obstacles, many with aisles about as wide as the turning
  circle: diagonal and ring-shaped aisles, rotated racks, round rooms and pillars, rack legs and
  noisy scans. Each took under 6 s. Of 200 with 2,000 stations each, the slowest took 19 s. Among
  10,000 racks, 500 proposals took 9 s.
- About 40 odd encodings, names and arguments: a byte-order mark, UTF-16, escaped field names,
  nesting a million deep, invisible characters, and a file name that isn't UTF-8. Also slow
  non-blocking pipes, and a file replaced during a run. Each was read rightly or refused with the
  right exit code.

### For the owner to decide
These follow the spec and NOTES.md, so they aren't counted as bugs. The four above are still open.

5. **A proposal can take away a station's room to turn, and the report doesn't say so.** Here the
   dock reads "with room to turn there", and the crate only `loses 0 stations`. Once the crate is
   moved into `obstacles`, the dock reads "with no room to turn there". Should a proposal list that?

       {"floor": {"west": 0, "south": 0, "east": 12000, "north": 6000},
        "start": {"x": 3000, "y": 3000, "heading": "east"},
        "stations": [{"name": "dock", "x": 9000, "y": 3000, "heading": "east"}],
        "loads": [{"name": "pipes", "front": 1500, "back": 1000, "left": 400, "right": 400}],
        "proposals": [{"name": "crate",
          "obstacles": [{"west": 8500, "south": 3600, "east": 9500, "north": 4600}]}]}

6. **A proposal that misses the floor reads as harmless.** In examples/warehouse.json, mistype the
   pallet's south and north as 40000 and 50000. Both loads then read `loses 0 stations`, with no
   warning, where the real pallet cuts packing off for the pipes. Should an obstacle that's wholly
   outside the floor be pointed out?
7. **"Reachable" without sliding can mean thousands of turns.** Take a floor from (-4000, 0) to
   (14000, 14000) with a diagonal aisle: for each i below 200, one obstacle from (50i, 0) to
   (50i + 50, 50i), and another from (50i, 50i + 1863) to (50i + 50, 14000). Start the example's
   empty robot, with `"slides": false`, at (-2000, 2000) facing east. A station at (12000, 12000)
   counts as reached, by a legal route of 12,797 turns whose drives are mostly 1 mm. With 1900 for
   1863, it's 459 turns and about 40 mm. The ticket lets the robot turn as often as it needs, but a
   real one may not manage that. Should a station's line give the number of turns?
