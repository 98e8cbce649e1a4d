Load empty: reaches 2 of 2 stations
  packing: reachable, with room to turn there
    start at (2000, 5000) facing east
    drive forward 10000 mm to (12000, 5000)
    turn to face west
    slide left 100 mm to (12000, 4900)
  charger: reachable, with room to turn there
    start at (2000, 5000) facing east
    drive forward 17000 mm to (19000, 5000)
    turn to face north
    drive forward 3000 mm to (19000, 8000)

Load pipes: reaches 1 of 2 stations
  packing: reachable, with no room to turn there
    start at (2000, 5000) facing east
    turn to face west
    drive backward 10000 mm to (12000, 5000)
    slide left 100 mm to (12000, 4900)
  charger: unreachable, the load fits there but has no route

Proposal pallet:
  Load empty: loses 0 stations
    packing: still reachable, by another route
      start at (2000, 5000) facing east
      slide right 3601 mm to (2000, 1399)
      drive forward 16501 mm to (18501, 1399)
      slide left 3501 mm to (18501, 4900)
      turn to face west
      drive forward 6501 mm to (12000, 4900)
    charger: still reachable, by another route
      start at (2000, 5000) facing east
      slide right 3692 mm to (2000, 1308)
      drive forward 17000 mm to (19000, 1308)
      turn to face north
      drive forward 6692 mm to (19000, 8000)
  Load pipes: loses 1 station
    packing: cut off
