# Loaded Robot Reach Map

A robot that fits an aisle when empty may be unable to turn there with a long load. This command
reads a warehouse's layout, and prints the stations that a rectangular robot can reach with each
load, a route to each, and the stations that proposed obstacles would cut off.

    stet build                          # writes tmp/main
    tmp/main examples/warehouse.json    # with no file, it reads standard input

That prints [examples/warehouse.txt](examples/warehouse.txt), which includes:

    Load pipes: reaches 1 of 2 stations
      packing: reachable, with no room to turn there
        start at (2000, 5000) facing east
        turn to face west
        drive backward 10000 mm to (12000, 5000)
        slide left 100 mm to (12000, 4900)
      charger: unreachable, the load fits there but has no route

It exits with 0 after a report, even if stations are unreachable, with 1 for a mistake in the layout,
with 2 for a wrong option or a file that can't be read, and with 3 if output was lost.

## The layout
A layout is a JSON object like [examples/warehouse.json](examples/warehouse.json). Numbers are whole
millimeters, up to a billion either side of 0. x grows to the east, and y to the north.

| Field | What it holds |
|-|-|
| `floor` | A rectangle, given by its `west`, `south`, `east` and `north` edges, which are walls. |
| `obstacles` | Optional. A list of such rectangles. Each may have a `name`, for your own use. |
| `start` | The `x` and `y` of the robot's pivot, and its `heading`: `east`, `north`, `west` or `south`. |
| `stations` | A list of `name`, `x` and `y`, where the pivot has to get to. With a `heading`, the robot has to face that way there. |
| `loads` | A list of `name`, `front`, `back`, `left` and `right`: how far the robot and that load together reach from the pivot. |
| `proposals` | Optional. A list of `name` and `obstacles`. Each is tried alone, and then all are tried together. |

## How the robot moves
It faces one of the four headings, and moves forward, backward or **sideways** by whole millimeters.
It turns on the spot, and only where the circle about its pivot that encloses the whole footprint is
clear. Touching counts as a collision. A route may pass 1 mm from an obstacle, so **add your safety
margin to each load**. Routes are short, but not always the shortest.

On one core, a warehouse of 10,000 racks takes 1 to 2 seconds for each load, and as long again for
each proposal that blocks one of that load's routes.

## What's proved
These are about the routes and results as the program holds them, between reading and printing.
- A station is found unreachable only if no legal route leads there.
- Adding obstacles never makes another station reachable.
- A proposal is found to cut off exactly the stations that have a route without it, and none with it.
- The test for a turn compares squared distances exactly. Where it passes, every point of each
  obstacle and wall is farther from the pivot than every part of the footprint.
- Every route, detours included, goes from the start to its station, keeps the whole footprint off
  the obstacles and inside the walls at each millimeter, and turns only where that test passes.
  This rule is **checked on every call**: the check is proved, and the program would stop rather
  than print a route that failed it.

## What's only tested
- Reading the layout, and wording the report, including the reason why a station is unreachable.
- That the program finishes, and that its routes do pass the check. Tests compare it with a model
  that tries every millimeter of small floors, and test/large.py drives every route that's printed
  for 10,000 racks.
