Load empty: reaches 1 of 1 station
  dock: reachable, with no room to turn there
    start at (3000, 3000) facing east
    drive forward 8400 mm to (11400, 3000)

Load tug: reaches 1 of 1 station without sliding
  dock: reachable, with no room to turn there
    start at (3000, 3000) facing east
    drive forward 8400 mm to (11400, 3000)

Proposal wall:
  Load empty: loses 1 station
    dock: cut off
  Load tug: loses 1 station
    dock: cut off

Proposal buffer:
  Load empty: loses 0 stations
    dock: still reachable 501 mm short, by another route
      start at (3000, 3000) facing east
      drive forward 7899 mm to (10899, 3000)
  Load tug: loses 0 stations
    dock: still reachable 501 mm short, by another route
      start at (3000, 3000) facing east
      drive forward 7899 mm to (10899, 3000)

All proposals together:
  Load empty: loses 1 station
    dock: cut off
  Load tug: loses 1 station
    dock: cut off
