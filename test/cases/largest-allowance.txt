Load pallet: reaches 1 of 2 stations without sliding
  far: reachable 1301 mm short, with no room to turn there
    start at (0, 0) facing east
    drive forward 999998699 mm to (999998699, 0)
  near wall: unreachable, the load doesn't fit there
