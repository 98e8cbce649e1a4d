Load pipes: reaches 1 of 1 station
  dock: reachable, with room to turn there
    start at (3000, 3000) facing east
    drive forward 6000 mm to (9000, 3000)

Proposal crate:
  Load pipes: loses 0 stations
    dock: still reachable, but loses its room to turn
