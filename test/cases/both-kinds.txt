Load mecanum: reaches 3 of 5 stations
  end: reachable, with no room to turn there
    start at (2000, 750) facing east
    drive forward 15000 mm to (17000, 750)
  off line: reachable, with no room to turn there
    start at (2000, 750) facing east
    drive forward 15000 mm to (17000, 750)
    slide left 1 mm to (17000, 751)
  bay: reachable, with no room to turn there
    start at (2000, 750) facing east
    drive forward 7250 mm to (9250, 750)
    slide left 4250 mm to (9250, 5000)
  store: unreachable, the load fits there but has no route
  rack: unreachable, the load doesn't fit there

Load pipes: reaches 1 of 5 stations without sliding
  end: reachable, with no room to turn there
    start at (2000, 750) facing east
    drive forward 15000 mm to (17000, 750)
  off line: unreachable, the load could get there only by sliding
  bay: unreachable, the load could get there only by sliding
  store: unreachable, the load fits there but has no route
  rack: unreachable, the load doesn't fit there

Load beam: reaches 0 of 5 stations without sliding
  end: unreachable, the load doesn't fit at the start
  off line: unreachable, the load doesn't fit at the start
  bay: unreachable, the load doesn't fit at the start
  store: unreachable, the load doesn't fit at the start
  rack: unreachable, the load doesn't fit at the start

Proposal gate:
  Load mecanum: loses 1 station
    bay: cut off
  Load pipes: loses 0 stations
  Load beam: loses 0 stations
