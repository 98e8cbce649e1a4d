Load 800 wide: reaches 1 of 1 station
  Süd: reachable, with room to turn there
    start at (-3000, -2000) facing south
    drive forward 8000 mm to (-3000, -10000)

Load 801 wide: reaches 0 of 1 station
  Süd: unreachable, the load fits there but has no route
