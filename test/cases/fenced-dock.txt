Load empty: reaches 1 of 2 stations
  dock: reachable 3901 mm short, with no room to turn there
    start at (3000, 3000) facing east
    drive forward 4499 mm to (7499, 3000)
  not so far: unreachable, the load fits there but has no route

Load pallet: reaches 1 of 2 stations without sliding
  dock: reachable 4701 mm short, with no room to turn there
    start at (3000, 3000) facing east
    drive forward 3699 mm to (6699, 3000)
  not so far: unreachable, the load fits there but has no route
