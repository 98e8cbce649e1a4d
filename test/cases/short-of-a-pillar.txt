Load lopsided: reaches 4 of 4 stations without sliding
  north door: reachable 1301 mm short, with no room to turn there
    start at (4000, 5000) facing east
    drive forward 1500 mm to (5500, 5000)
    turn to face north
    drive forward 3699 mm to (5500, 8699)
  south door: reachable 1301 mm short, with no room to turn there
    start at (4000, 5000) facing east
    drive forward 3000 mm to (7000, 5000)
    turn to face south
    drive forward 3699 mm to (7000, 1301)
  by the pillar: reachable 3301 mm short, with no room to turn there
    start at (4000, 5000) facing east
    drive forward 3000 mm to (7000, 5000)
    turn to face north
    drive forward 1699 mm to (7000, 6699)
  past the pillar: reachable 1301 mm short, with no room to turn there
    start at (4000, 5000) facing east
    drive forward 2999 mm to (6999, 5000)
    turn to face north
    drive forward 3699 mm to (6999, 8699)
