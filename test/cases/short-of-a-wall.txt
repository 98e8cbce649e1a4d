Load empty: reaches 2 of 2 stations
  dock: reachable, with no room to turn there
    start at (3000, 3000) facing east
    drive forward 8400 mm to (11400, 3000)
  as today: reachable, with no room to turn there
    start at (3000, 3000) facing east
    drive forward 8400 mm to (11400, 3000)

Load pallet: reaches 1 of 2 stations
  dock: reachable 701 mm short, with no room to turn there
    start at (3000, 3000) facing east
    drive forward 7699 mm to (10699, 3000)
  as today: unreachable, the load doesn't fit there

Load pipes: reaches 0 of 2 stations
  dock: unreachable, the load doesn't fit there
  as today: unreachable, the load doesn't fit there
