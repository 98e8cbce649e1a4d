Load empty: reaches 1 of 1 station
  dock: reachable, with no room to turn there
    start at (9000, 3000) facing west
    drive forward 8400 mm to (600, 3000)

Load pallet: reaches 1 of 1 station without sliding
  dock: reachable 701 mm short, with no room to turn there
    start at (9000, 3000) facing west
    drive forward 7699 mm to (1301, 3000)

Proposal bumper:
  Load empty: loses 0 stations
    dock: still reachable 201 mm short, by another route
      start at (9000, 3000) facing west
      drive forward 8199 mm to (801, 3000)
  Load pallet: loses 0 stations
    dock: still reachable 1001 mm short, by another route
      start at (9000, 3000) facing west
      drive forward 7399 mm to (1601, 3000)

Proposal bin:
  Load empty: loses 1 station
    dock: cut off
  Load pallet: loses 1 station
    dock: cut off

All proposals together:
  Load empty: loses 1 station
    dock: cut off
  Load pallet: loses 1 station
    dock: cut off
