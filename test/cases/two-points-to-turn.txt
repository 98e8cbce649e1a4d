Load 800: reaches 2 of 4 stations without sliding
  a: unreachable, the load could get there only by sliding
  b: reachable, with no room to turn there
    start at (3000, 1001) facing east
    drive forward 5998 mm to (8998, 1001)
    turn to face north
    drive forward 2999 mm to (8998, 4000)
  c: reachable, with no room to turn there
    start at (3000, 1001) facing east
    drive forward 5999 mm to (8999, 1001)
    turn to face north
    drive forward 2999 mm to (8999, 4000)
  d: unreachable, the load could get there only by sliding

Load 801: reaches 1 of 4 stations without sliding
  a: unreachable, the load could get there only by sliding
  b: unreachable, the load could get there only by sliding
  c: reachable, with no room to turn there
    start at (3000, 1001) facing east
    drive forward 5999 mm to (8999, 1001)
    turn to face north
    drive forward 2999 mm to (8999, 4000)
  d: unreachable, the load could get there only by sliding
