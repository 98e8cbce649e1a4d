Load pipes: reaches 1 of 1 station
  dock: reachable, with room to turn there
    start at (3000, 3000) facing east
    drive forward 6000 mm to (9000, 3000)

Proposal pallet:
  obstacle 1 is outside the floor
  Load pipes: loses 0 stations

Proposal several:
  obstacle 2 is outside the floor
  obstacle 4 is outside the floor
  Load pipes: loses 1 station
    dock: cut off

Proposal nothing:
  Load pipes: loses 0 stations

All proposals together:
  Load pipes: loses 1 station
    dock: cut off
