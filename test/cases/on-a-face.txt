Load tug: reaches 3 of 7 stations without sliding
  on the face: reachable 501 mm short, with no room to turn there
    start at (2000, 3000) facing east
    drive forward 3000 mm to (5000, 3000)
    turn to face north
    drive forward 3499 mm to (5000, 6499)
  1 mm in: unreachable, the load doesn't fit there
  along its end: unreachable, the load doesn't fit there
  beside its end: reachable 1901 mm short, with no room to turn there
    start at (2000, 3000) facing east
    drive forward 6001 mm to (8001, 3000)
    turn to face north
    drive forward 3499 mm to (8001, 6499)
  door: reachable 501 mm short, with no room to turn there
    start at (2000, 3000) facing east
    drive forward 10000 mm to (12000, 3000)
    turn to face south
    drive forward 2499 mm to (12000, 501)
  outside: unreachable, the load doesn't fit there
  fenced: unreachable, the load fits there but has no route
