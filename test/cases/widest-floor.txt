Load pallet: reaches 1 of 2 stations without sliding
  far: reachable, with no room to turn there
    start at (0, -999998999) facing east
    drive forward 999998999 mm to (999998999, -999998999)
    turn to face north
    drive forward 1999994999 mm to (999998999, 999996000)
  off line: unreachable, the load could get there only by sliding
