Load pallet: reaches 1 of 1 station without sliding
  dock: reachable, with no room to turn there
    start at (3000, 1001) facing east
    drive forward 5999 mm to (8999, 1001)
    turn to face north
    drive forward 2999 mm to (8999, 4000)

Proposal cone:
  Load pallet: loses 0 stations
    dock: still reachable, by another route
      start at (3000, 1001) facing east
      drive backward 1999 mm to (1001, 1001)
      turn to face north
      drive forward 5998 mm to (1001, 6999)
      turn to face east
      drive forward 7998 mm to (8999, 6999)
      turn to face north
      drive backward 2999 mm to (8999, 4000)

Proposal bollard:
  Load pallet: loses 0 stations

All proposals together:
  Load pallet: loses 1 station
    dock: cut off
