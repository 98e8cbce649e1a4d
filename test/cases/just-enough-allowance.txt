Load pole: reaches 2 of 5 stations
  just enough: reachable 1001 mm short, with room to turn there
    start at (3000, 3000) facing east
    drive forward 4999 mm to (7999, 3000)
  one less: unreachable, the load doesn't fit there
  touching: reachable 1 mm short, with room to turn there
    start at (3000, 3000) facing east
    drive forward 4999 mm to (7999, 3000)
  zero: unreachable, the load doesn't fit there
  past the wall: unreachable, the load doesn't fit there
