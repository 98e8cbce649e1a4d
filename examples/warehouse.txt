Load empty: reaches 2 of 2 stations
  packing: reachable, with room to turn there
    start at (2000, 5000) facing east
    drive forward 3500 mm to (5500, 5000)
    turn to face west
    drive backward 6500 mm to (12000, 5000)
    slide left 100 mm to (12000, 4900)
  charger: reachable, with room to turn there
    start at (2000, 5000) facing east
    drive forward 16401 mm to (18401, 5000)
    turn to face north
    slide right 599 mm to (19000, 5000)
    drive forward 3000 mm to (19000, 8000)

Load pipes: reaches 1 of 2 stations
  packing: reachable, with no room to turn there
    start at (2000, 5000) facing east
    turn to face west
    drive backward 10000 mm to (12000, 5000)
    slide left 100 mm to (12000, 4900)
  charger: unreachable, the load fits there but has no route
