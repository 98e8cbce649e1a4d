Load empty: reaches 1 of 1 station
  dock: reachable 3901 mm short, with no room to turn there
    start at (3000, 3000) facing east
    drive forward 4499 mm to (7499, 3000)

Load pallet: reaches 1 of 1 station without sliding
  dock: reachable 4701 mm short, with no room to turn there
    start at (3000, 3000) facing east
    drive forward 3699 mm to (6699, 3000)

Proposal chain:
  Load empty: loses 1 station
    dock: cut off
  Load pallet: loses 1 station
    dock: cut off
