# Loaded Robot Reach Map

A warehouse robot that fits an aisle when empty may be unable to turn there with a long load. This
command tells you which stations a rectangular robot can reach with each of its loads, and gives a
route to each. Before you put up a rack or set down a crate, it also tells you which stations that
would cut off.

## Running it
From this folder, build the program and give it a file that describes your warehouse. If you name no
file, it reads standard input.

    stet build
    tmp/main examples/warehouse.json

That prints [examples/warehouse.txt](examples/warehouse.txt). This is its part for one load:

    Load pipes: reaches 1 of 2 stations
      packing: reachable, with no room to turn there
        start at (2000, 5000) facing east
        turn to face west
        drive backward 10000 mm to (12000, 5000)
        slide left 100 mm to (12000, 4900)
      charger: unreachable, the load fits there but has no route

So the robot can bring the pipes to packing, but has to turn first and back down the aisle. It can't
bring them to the charger.

The program exits with 0 after a report, even if stations are unreachable. It exits with 1 for a
mistake in the layout, with 2 for a wrong option or a file that can't be read, and with 3 if the
report couldn't be written. If its reader goes away first, as with `| head`, it ends quietly with 141.

## Describing your warehouse
A layout is a JSON object like [examples/warehouse.json](examples/warehouse.json). Numbers are whole
millimeters, up to a billion either side of 0. x grows to the east, and y to the north. The robot's
position is that of its *pivot*, the point that it turns about. Its *footprint* is the rectangle that
it covers together with its load.

| Field | What it holds |
|-|-|
| `floor` | A rectangle, given by its `west`, `south`, `east` and `north` edges, which are walls. |
| `obstacles` | An optional list of such rectangles. Each may have a `name`, for your own use. |
| `start` | The `x` and `y` of the pivot, and the robot's `heading`: `east`, `north`, `west` or `south`. |
| `stations` | A list of `name`, `x` and `y`, where the pivot has to get to. With a `heading`, the robot has to face that way there, and `stop_short` may let it stop that many millimeters earlier. |
| `loads` | A list of `name`, `front`, `back`, `left` and `right`, which say how far the footprint reaches from the pivot. `slides` is `true` unless you make it `false`, for a robot that can't move sideways. |
| `proposals` | An optional list of `name` and `obstacles`, for the obstacles that you're thinking of adding. |

## How the robot moves
It faces one of the four headings, and moves forward, backward or, unless its load says otherwise,
**sideways** by whole millimeters. It turns on the spot, and only where the circle about its pivot
that encloses the whole footprint is clear. The report calls that "room to turn".

Touching counts as a collision, so a gap has to be 2 mm wider than the load. A route may pass 1 mm
from an obstacle, so **add your safety margin to each load**. Most routes that may slide are close to
the shortest, but one may go the long way around a rack, and be more than twice as long.

## Trying out new obstacles
Each proposal is tried alone, and then all are tried together. For each load, the report lists the
stations that a proposal cuts off, those whose route it blocks, and those whose room to turn it
takes. [examples/crates.json](examples/crates.json) proposes three crates:

    tmp/main examples/crates.json

Its report ends like this:

    Proposal crates:
      obstacle 3 is outside the floor
      Load pipes: loses 1 station
        door: cut off
        dock: still reachable, but loses its room to turn

**"Loses N stations" counts only those that are cut off,** so read the lines below it too. A station
loses its room to turn if it has some today, and is still reachable but has none where the robot then
stops. If a station's route is blocked but there's a detour, it reads "still reachable, by another
route", and the detour follows, as in [examples/warehouse.txt](examples/warehouse.txt).

A proposed obstacle that shares no point with the floor or its walls is probably mistyped, as the
third crate is. The report points it out by its place in that proposal's list. That's only a warning,
and doesn't change the exit code.

## A robot that can't slide
If the robot can't move sideways with a load, give that load `"slides": false`. One layout may mix
both kinds, as [this one](test/cases/both-kinds.json) does:

    tmp/main test/cases/both-kinds.json

Its report includes these lines:

    Load pipes: reaches 1 of 5 stations without sliding
      end: reachable, with no room to turn there
        start at (2000, 750) facing east
        drive forward 15000 mm to (17000, 750)
      off line: unreachable, the load could get there only by sliding

"Only by sliding" marks each unreachable station that the same footprint would reach if it could
slide. A proposal cuts a station off if it leaves no route without sliding.

Such a load only drives forward and backward, and turns. It shifts over by turning, driving a little
and turning back, so a route may depend on a single point where the circle is clear. **A route
without sliding may have thousands of turns,** and its station still counts as reachable. One tight
diagonal aisle takes 12,797 turns, with drives of mostly 1 mm between them. A real robot may not
manage that, so look at the route before you rely on it.

These routes have the fewest turns possible, even where more turns would save a long drive, and never
have two drives or two turns in a row. After a turn the robot drives forward, unless the load
wouldn't fit that way round, or that's the last step and the station asks for the other heading.

## Stopping short of a station
A station with a `heading` may have `stop_short`, an allowance from 0 to a billion millimeters. The
robot may then stop up to that far straight behind the station, facing that heading. It stops at the
nearest allowed point that it can get to. In [this layout](test/cases/short-of-a-wall.json), a dock at
x = 11400 has `"stop_short": 1000`. It faces east, so behind it is west.

    tmp/main test/cases/short-of-a-wall.json

The pallet would hit the wall at the dock itself, so the report includes these lines:

    Load pallet: reaches 1 of 2 stations
      dock: reachable 701 mm short, with no room to turn there
        start at (3000, 3000) facing east
        drive forward 7699 mm to (10699, 3000)

The station counts as reached, and "room to turn there" is about where the robot stops. For a station
that's unreachable, "doesn't fit there" means at none of the allowed points, and "only by sliding"
means that sliding gets to one of them.

A point is an allowed stop only if no obstacle or wall touches the straight line from there to the
station, apart from the station's own point. So a station on a wall or on a rack's near face can be
reached by stopping short, but one that's 1 mm inside the rack or outside the floor can't.

**Only the line is tested, so a gateway that's too narrow for the load doesn't rule out a stop
before it,** as in [test/cases/narrow-gateway.json](test/cases/narrow-gateway.json). The robot stops
there even if the load would fit at a nearer point, beyond the gateway.

Under a proposal, the stop is worked out again. If it only moves back, the station isn't cut off, and
its line gives the new distance from the station, as in "still reachable 201 mm short, by another
route". A proposal that touches the line between today's stop and the station does cut the station
off, even if it doesn't block the route.

## How long it takes
The warehouse in test/large.py is a grid of 10,000 racks on a floor about 500 m square. On one core,
it takes up to about 3 seconds for each load, whether or not the load slides, and as long again for
each proposal that blocks one of that load's routes. Each printed route adds about a millisecond
there, and so does each station with the largest `stop_short`.

Other layouts of 10,000 racks can be much slower. A floor 20 km square, with racks of 5,000 different
lengths along two of its walls, took 11 seconds for one load. Without sliding, it took 21 seconds and
1.1 GB of memory. In a zigzag of 10,000 walls, each sliding route takes about a second. A load that's
many racks long also takes longer.

## What's proved
Stet proves these promises for every layout that the program accepts, and for both kinds of load.
They cover the planning. Reading your file and putting the results into words are only tested.

1. **Every route is clear.** It keeps the whole footprint off the obstacles and inside the walls at
   each millimeter.
2. **The robot turns only where its whole circle is clear.** The test compares squared distances
   exactly, so rounding never decides it.
3. **A station is found unreachable only if no legal route leads there.**
4. **Adding obstacles never makes another station reachable.**
5. **New obstacles are found to cut off exactly the stations that have a route without them, and none
   with them.**

Here a detour counts as a route, and a route may end at any stop that its station allows. For a load
that can't slide, only routes without sliding count. The finer points below are proved too.

### Routes and stops
- A route goes from the start to its station. It never ends farther back than `stop_short`, beyond
  the station or to one side of it.
- No obstacle or wall touches the line from a route's end to its station, apart from the station's
  own point, and no legal route ends at a nearer allowed stop. With new obstacles in place, both hold
  for each station that's still reachable.
- A station that's outside the floor or inside an obstacle is never reached.
- A load that can't slide never moves sideways, and never reaches a station that it couldn't reach by
  sliding.
- A move's direction, such as forward or left, is right for the way that the robot faces.

### What's found about each station
- The reason that's picked for an unreachable station is true. "Only by sliding" is picked only where
  the program would find a route for the same footprint if it could slide.
- Room to turn is found just where the circle is clear at the route's end. It's found to be lost
  exactly when it's there today, and isn't at the stop with the new obstacles in place.
- Under a proposal, a line is made for a station if, and only if, it's cut off, its route is blocked
  or it loses its room to turn.
- A station that isn't cut off gets a new route if, and only if, its old one is blocked.

### The program as a whole
- Each load's results are worked out for that load, with its way of moving, with the layout's floor,
  start and stations, and with all of its obstacles and no others.
- Each route is checked again as the program runs, and that check always passes.
- Once a layout is read, the program finishes its report without crashing, however long that takes.
  This leaves out running out of memory or stack, and a route too long to add up, which would cross
  some 750 million pieces of floor.

The proofs take Stet's own libraries, such as its sorting, to work as they say.

## What's only tested
- The layout is read rightly, and the planner gets each edge, extent, position, heading and
  `stop_short` as you wrote it. A `stop_short` of 0 gives the same report as none.
- The exit codes are those given above.
- The report has the right names, counts, numbers and words, in the right order. That includes its
  words for each reason, for room to turn and for "mm short".
- The right obstacles are tried under each proposal's title, each line that's made for a station gets
  into the report, and the obstacles that are outside the floor are pointed out.
- The program rightly tells whether a heading is the one that a station asks for. The proofs use its
  own test of that.
- Routes are short, and those that may slide have no needless steps. Only a few examples test that.
- A route without sliding has the fewest turns, never has two drives or two turns in a row, and backs
  after a turn only where it should. These are compared with a model, on small floors.
- Long walls and racks, even rooms inside rooms, don't cut the floor into too many pieces to search
  quickly. The skewed rows and wide floors in the tests aren't slow for a load that can't slide.

Two sets of tests check every line of a report, and drive each route as it's worded:
- src/main.tests runs the command on 2,000 small layouts that are drawn at random. Most have both
  kinds of load and allow stopping short, and half have a post proposed near each station. It
  compares each report with a model that tries every millimeter.
- test/large.py runs it on 10,000 racks with both kinds of load and the largest allowance. It
  searches the floor for itself from each station that's called unreachable or cut off, and from each
  nearer stop that was passed over.

To check all of this, run `stet prove --thorough` and then `stet test --thorough --scripts`.
