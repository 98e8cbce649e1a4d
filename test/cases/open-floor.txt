Load pallet: reaches 7 of 7 stations without sliding
  here: reachable, with room to turn there
    start at (3000, 3000) facing east
  about: reachable, with room to turn there
    start at (3000, 3000) facing east
    turn to face north
  behind: reachable, with no room to turn there
    start at (3000, 3000) facing east
    drive backward 2000 mm to (1000, 3000)
  dock: reachable, with room to turn there
    start at (3000, 3000) facing east
    drive forward 5000 mm to (8000, 3000)
    turn to face north
    drive forward 3000 mm to (8000, 6000)
  back in: reachable, with room to turn there
    start at (3000, 3000) facing east
    drive forward 5000 mm to (8000, 3000)
    turn to face south
    drive backward 3000 mm to (8000, 6000)
  any way: reachable, with room to turn there
    start at (3000, 3000) facing east
    drive forward 3000 mm to (6000, 3000)
    turn to face south
    drive forward 1500 mm to (6000, 1500)
  beside: reachable, with room to turn there
    start at (3000, 3000) facing east
    turn to face north
    drive forward 1 mm to (3000, 3001)
