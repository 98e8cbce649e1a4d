Load pipes: reaches 2 of 2 stations
  door: reachable, with room to turn there
    start at (3000, 3000) facing east
    drive forward 11000 mm to (14000, 3000)
  dock: reachable, with room to turn there
    start at (3000, 3000) facing east
    drive forward 6000 mm to (9000, 3000)

Proposal crates:
  obstacle 3 is outside the floor
  Load pipes: loses 1 station
    door: cut off
    dock: still reachable, but loses its room to turn
