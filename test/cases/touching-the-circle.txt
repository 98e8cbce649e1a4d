Load pallet: reaches 2 of 2 stations without sliding
  bench: reachable, with room to turn there
    start at (3000, 3000) facing east
    drive forward 3000 mm to (6000, 3000)
  end: reachable, with no room to turn there
    start at (3000, 3000) facing east
    drive forward 8100 mm to (11100, 3000)

Proposal touching:
  Load pallet: loses 0 stations
    bench: still reachable, but loses its room to turn

Proposal clear:
  Load pallet: loses 0 stations

All proposals together:
  Load pallet: loses 0 stations
    bench: still reachable, but loses its room to turn
