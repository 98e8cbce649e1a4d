# Loaded Robot Reach Map

A robot that fits an aisle when empty may be unable to turn there with a long load. This command
reads a warehouse's layout, and prints the stations that a rectangular robot can reach with each
load, a route to each, and the stations that proposed obstacles would cut off.

    stet build                          # writes tmp/main
    tmp/main examples/warehouse.json    # with no file, it reads standard input

That prints [examples/warehouse.txt](examples/warehouse.txt), which includes:

    Load pipes: reaches 1 of 2 stations
      packing: reachable, with no room to turn there
        start at (2000, 5000) facing east
        turn to face west
        drive backward 10000 mm to (12000, 5000)
        slide left 100 mm to (12000, 4900)
      charger: unreachable, the load fits there but has no route

It exits with 0 after a report, even if stations are unreachable, with 1 for a mistake in the layout,
with 2 for a wrong option or a file that can't be read, and with 3 if the report couldn't be written.
If its reader goes away first, as with `| head`, it ends quietly with 141.

## The layout
A layout is a JSON object like [examples/warehouse.json](examples/warehouse.json). Numbers are whole
millimeters, up to a billion either side of 0. x grows to the east, and y to the north.

| Field | What it holds |
|-|-|
| `floor` | A rectangle, given by its `west`, `south`, `east` and `north` edges, which are walls. |
| `obstacles` | Optional. A list of such rectangles. Each may have a `name`, for your own use. |
| `start` | The `x` and `y` of the robot's pivot, and its `heading`: `east`, `north`, `west` or `south`. |
| `stations` | A list of `name`, `x` and `y`, where the pivot has to get to. With a `heading`, the robot has to face that way there, and `stop_short` may let it stop that many millimeters earlier. |
| `loads` | A list of `name`, `front`, `back`, `left` and `right`: how far the robot and that load together reach from the pivot. With `"slides": false`, it can't move sideways. |
| `proposals` | Optional. A list of `name` and `obstacles`. Each is tried alone, and then all are tried together. |

## How the robot moves
It faces one of the four headings, and moves forward, backward or, unless its load says otherwise,
**sideways** by whole millimeters. It turns on the spot, and only where the circle about its pivot
that encloses the whole footprint is clear. Touching counts as a collision, so a gap has to be 2 mm
wider than the load. A route may pass 1 mm from an obstacle, so **add your safety margin to each
load**. Most routes that may slide are close to the shortest, but one may go the long way around a
rack, and be more than twice as long.

On one core, a warehouse of 10,000 racks takes 1 to 3 seconds for each load, whether or not it
slides and however wide the floor is, and as long again for each proposal that blocks one of that
load's routes. Each printed route adds about a millisecond. A load that's many racks long takes
longer.

### What a proposal lists
For each load, a proposal lists the stations that it cuts off, those whose route it blocks, which
get a new route, and those whose room to turn it takes:

    Load pipes: loses 1 station
      door: cut off
      dock: still reachable, but loses its room to turn

A station loses its room to turn if it has some today, and is still reachable but has none where the
robot then stops. **"Loses N stations" counts only those that are cut off,** so read the lines below
it too.

A proposed obstacle that shares no point with the floor or its walls is probably mistyped. It gets a
line such as `obstacle 1 is outside the floor` under its proposal's title, by its place in that
proposal's list. That's only a warning, and doesn't change the exit code.

### A robot that can't slide
Give its load `"slides": false`. One layout may mix both kinds, as
[test/cases/both-kinds.json](test/cases/both-kinds.json) does:

    {"name": "pipes", "front": 1500, "back": 1000, "left": 400, "right": 400, "slides": false}

Its report includes:

    Load pipes: reaches 1 of 5 stations without sliding
      end: reachable, with no room to turn there
        start at (2000, 750) facing east
        drive forward 15000 mm to (17000, 750)
      off line: unreachable, the load could get there only by sliding

Such a load only drives forward and backward, and turns. It shifts over by turning, driving a little
and turning back, so a route may depend on a single point where the circle is clear. A proposal cuts
a station off if it leaves no route without sliding.

Its routes have the fewest turns possible, even where more turns would save a long drive. After a
turn it drives forward, unless the load wouldn't fit that way round, or that's the last step and the
station asks for the other heading.

### Stopping short of a station
A station with a `heading` may have `stop_short`, from 0 to a billion, as in
[test/cases/short-of-a-wall.json](test/cases/short-of-a-wall.json):

    {"name": "dock", "x": 11400, "y": 3000, "heading": "east", "stop_short": 1000}

A load that doesn't fit there stops at the nearest point straight behind it where it fits, at most
that far back, and facing that heading. This dock faces east, so behind it is west:

    Load pallet: reaches 1 of 2 stations
      dock: reachable 701 mm short, with no room to turn there
        start at (3000, 3000) facing east
        drive forward 7699 mm to (10699, 3000)

The station counts as reached, and "room to turn there" is about where the robot stops. "The load
doesn't fit there" means at none of the allowed points. Under a proposal, the stop is worked out
again, as in `dock: still reachable 201 mm short, by another route`, which is also measured from the
station. Among 10,000 racks, the largest allowance adds about a millisecond for each station.

A point is an allowed stop only if no obstacle or wall touches the straight line from there to the
station, apart from the station's own point. So a station on a wall or on a rack's near face can be
reached by stopping short, but one that's 1 mm inside the rack or outside the floor can't. A
proposal that touches the line between today's stop and the station cuts the station off, even if it
doesn't block the route.

**Only the line is tested, so a gateway that's too narrow for the load doesn't rule out a stop
before it,** as in [test/cases/narrow-gateway.json](test/cases/narrow-gateway.json). The robot stops
at the nearest allowed point that it can get to, even if the load would fit at a nearer one.

## What's proved
These rules hold for every layout that the program accepts, and for both kinds of load. For one that
can't slide, a route means one without sliding. A route to a station may end at any stop that the
station allows.

The proofs cover the planning. Getting each number and heading from your file to the planner is only
tested, and so is putting the results into words.
- Every route, detours included, goes from the start to its station, keeps the whole footprint off
  the obstacles and inside the walls at each millimeter, and turns only where the circle is clear.
  Each route is also checked again as the program runs, and that check is proved to pass.
- A route never ends farther back than `stop_short`, beyond its station or to one side of it. With
  no allowance, it ends at the station itself.
- No obstacle or wall touches the line from a route's end to its station, apart from the station's
  own point. With new obstacles in place, that holds for each station that's still reachable. A
  station that's outside the floor or inside an obstacle is never reached.
- No legal route ends at an allowed stop that's nearer to the station. With new obstacles in place,
  that holds for a detour, and for a route that they don't block.
- A route for a load that can't slide never moves sideways, and such a load never reaches a station
  that it couldn't reach by sliding.
- The test for a turn compares squared distances exactly. Where it passes, every point of each
  obstacle and wall is farther from the pivot than every part of the footprint.
- A station is found unreachable only if no legal route leads there.
- The reason that's picked for it is true. The load doesn't fit at the start, or fits at none of the
  allowed stops, or fits at both ends but has no route even by sliding. "Only by sliding" is picked
  only where the program would find a route for the same footprint if it could slide.
- Adding obstacles never makes another station reachable.
- New obstacles are found to cut off exactly the stations that have a route without them, and none
  with them. Any other station gets a new route if, and only if, they block the one that it had.
- Room to turn is found just where the circle is clear at the route's end. It's found to be lost
  exactly when it's there today, and isn't at the stop with the new obstacles in place.
- Under a proposal, a line is made for a station if, and only if, it's cut off, its route is blocked
  or it loses its room to turn. Wording that line and putting it in the report are only tested.
- Each load's results are worked out for that load, with its way of moving, with the layout's
  floor, start and stations, and with all of its obstacles and no others.
- A move's direction, such as forward or left, is right for the way that the robot faces.
- Once a layout is read, the program finishes working out its report, and doesn't crash on the way.
  That leaves out running out of memory or stack, and a route too long to add up, which would cross
  some 750 million pieces of floor. It says nothing about how long the program takes.

The proofs take Stet's own libraries, such as its sorting, to work as they say.

## What's only tested
- Reading the layout, and handing the planner each edge, extent, position, heading and `stop_short`
  as you wrote it.
- The exit codes.
- Putting the results into words: the names, counts, order and numbers in the report, its words for
  room to turn and "mm short", and which obstacles are tried under each proposal's title.
- Pointing out the proposed obstacles that are outside the floor.
- That a `stop_short` of 0 gives the same report as none.
- Whether a heading is the one that a station asks for. The proofs use the program's own test of it.
- That routes are short, and that those which may slide have no needless steps. Only a few examples
  test that.
- That a route without sliding has the fewest turns, never has two drives or two turns in a row, and
  backs after a turn only where it should. These are compared with a model, on small floors.
- That long walls and racks, even rooms inside rooms, don't cut the floor into too many pieces to
  search quickly, and that skewed rows and wide floors aren't slow for a load that can't slide.

Two tests check every line of a report, and drive each route as it's worded:
- src/main.tests runs the command on 200 small layouts that are drawn at random, on 400 with both
  kinds of load, on 400 that also allow stopping short, and on 1,000 with a post proposed near each
  station. It compares each report with a model that tries every millimeter.
- test/large.py runs it on 10,000 racks with both kinds of load and the largest allowance. It floods
  the floor from each station that's called unreachable or cut off, and from each nearer stop that
  was passed over.
