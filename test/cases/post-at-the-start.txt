Load empty: reaches 2 of 3 stations
  home: reachable, with room to turn there
    start at (3000, 3000) facing east
  yard: unreachable, the load doesn't fit there
  dock: reachable, with room to turn there
    start at (3000, 3000) facing east
    drive forward 6000 mm to (9000, 3000)

Proposal post:
  Load empty: loses 2 stations
    home: cut off
    dock: cut off
