Load sheet: reaches 2 of 2 stations without sliding
  aisle: reachable, with no room to turn there
    start at (2000, 2000) facing east
    drive forward 3000 mm to (5000, 2000)
    turn to face south
    drive backward 6000 mm to (5000, 8000)
  other side: reachable, with no room to turn there
    start at (2000, 2000) facing east
    drive forward 3500 mm to (5500, 2000)
    turn to face north
    drive forward 6000 mm to (5500, 8000)
