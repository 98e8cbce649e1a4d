# Reviews

## 2027-01-07, of d9aeccb: no bug found

### What was tried
- 9,170 small random layouts, with every line of each report checked by a new model that tries every
  millimeter. They had both kinds of load, lopsided and point-sized footprints, thin and overlapping
  obstacles, `stop_short` up to a billion, proposals, and floors near the ends of the allowed range.
  All agreed.
- 3,000 layouts on the widest floor, with loads up to the largest size. None crashed or was slow.
- About 60 odd inputs (numbers, nulls, repeated and misspelled fields, names that resemble report
  lines, a layout given twice or inside a list), a file cut short at each byte, a link, a folder,
  and a report piped back in. Each was read rightly or refused with the right exit code.
- About 70 large layouts, most of 10,000 obstacles and one of 100,000, with both kinds of load:
  scattered posts, diagonal, round and ragged walls, skewed halls, long loads and 10,000 stations.
  Most took under 3 s, and the slowest 34 s.
- The lengths of routes, against the shortest ones.

### For the owner to decide
The first two use this layout, whose proposed wall runs across the whole floor:

    {"floor": {"west": 0, "south": 0, "east": 12000, "north": 6000},
     "start": {"x": 3000, "y": 3000, "heading": "east"},
     "stations": [{"name": "dock", "x": 11400, "y": 3000, "heading": "east", "stop_short": 1000}],
     "loads": [{"name": "empty", "front": 500, "back": 500, "left": 400, "right": 400}],
     "proposals": [{"name": "wall",
       "obstacles": [{"west": 11000, "south": 0, "east": 11000, "north": 6000}]}]}

1. **A proposal can wall a dock off and still read "loses 0 stations".** The report goes on with
   `dock: still reachable 901 mm short, by another route`, and doesn't say that the wall is between
   the robot and the dock. That follows the ticket and NOTES.md, but it takes no large allowance:
   1000 is the ticket's own example. Should the report say when something lies in between?
2. **The robot may stop short even though the load fits at the station.** Move the wall to 10899 and
   allow 1002, and the dock is `still reachable 1002 mm short`. By the ticket's words it's cut off,
   but then a crate on the dock would make it reachable, which SPEC.md forbids. This is the open
   question in NOTES.md.
3. **A route can be over twice as long as it need be.** Take a floor from (0, 0) to (30000, 20000)
   with one rack from (5000, 1500) to (19000, 2500), the example's pipes, a start at (11000, 5000)
   facing east, and a station at (20000, 1000). The route is 28,002 mm around the rack's west end,
   where 13,002 mm would do around its east end. Under 1 in 100 sliding routes were a tenth too
   long. Without sliding, the worst was 2.8 times the shortest route with as many turns. An earlier
   ticket says that routes needn't be the shortest, so this matters only if you plan by their
   lengths.
4. **Some unlikely warehouses are far slower than README.md's figures.** Take a floor 20.1 km square
   and, for each i below 5,000, a rack from (30000 + 4000i, 0) to (31000 + 4000i, 20000 + i) and
   another with x and y swapped. From (25000, 25000), the pipes take 13 s, or 26 s and 1.1 GB if
   they can't slide, where README.md says 1 to 3 s. In a zigzag of 10,000 walls, each sliding route
   takes about a second and not a millisecond. Neither is counted as a bug, since the floors are
   20 km or more across.
