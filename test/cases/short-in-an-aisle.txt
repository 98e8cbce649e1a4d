Load pallet: reaches 1 of 4 stations without sliding
  end: reachable 1301 mm short, with no room to turn there
    start at (2000, 750) facing east
    drive forward 8699 mm to (10699, 750)
  off line: unreachable, the load could get there only by sliding
  behind: unreachable, the load fits there but has no route
  in the wall: unreachable, the load doesn't fit there
