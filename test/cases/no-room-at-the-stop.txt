Load empty: reaches 2 of 2 stations
  dock: reachable, with room to turn there
    start at (9000, 3000) facing west
    drive forward 7000 mm to (2000, 3000)
  door: reachable 501 mm short, with no room to turn there
    start at (9000, 3000) facing west
    drive forward 8499 mm to (501, 3000)

Load pole: reaches 2 of 2 stations without sliding
  dock: reachable, with room to turn there
    start at (9000, 3000) facing west
    drive forward 7000 mm to (2000, 3000)
  door: reachable 1001 mm short, with room to turn there
    start at (9000, 3000) facing west
    drive forward 7999 mm to (1001, 3000)

Proposal bin:
  Load empty: loses 1 station
    dock: still reachable 201 mm short, by another route, but loses its room to turn
      start at (9000, 3000) facing west
      drive forward 6799 mm to (2201, 3000)
    door: cut off
  Load pole: loses 1 station
    dock: still reachable 701 mm short, by another route
      start at (9000, 3000) facing west
      drive forward 6299 mm to (2701, 3000)
    door: cut off

Proposal post:
  Load empty: loses 0 stations
  Load pole: loses 0 stations
    door: still reachable 1001 mm short, but loses its room to turn

All proposals together:
  Load empty: loses 1 station
    dock: still reachable 201 mm short, by another route, but loses its room to turn
      start at (9000, 3000) facing west
      drive forward 6799 mm to (2201, 3000)
    door: cut off
  Load pole: loses 1 station
    dock: still reachable 701 mm short, by another route
      start at (9000, 3000) facing west
      drive forward 6299 mm to (2701, 3000)
    door: cut off
