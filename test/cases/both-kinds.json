{
  "floor": {"west": 0, "south": 0, "east": 20000, "north": 10000},
  "obstacles": [
    {"west": 0, "south": 1500, "east": 8000, "north": 4000},
    {"west": 11000, "south": 1500, "east": 20000, "north": 4000},
    {"west": 7000, "south": 4000, "east": 8000, "north": 10000},
    {"west": 11000, "south": 4000, "east": 20000, "north": 10000}
  ],
  "start": {"x": 2000, "y": 750, "heading": "east"},
  "stations": [
    {"name": "end", "x": 17000, "y": 750, "heading": "east"},
    {"name": "off line", "x": 17000, "y": 751, "heading": "east"},
    {"name": "bay", "x": 9250, "y": 5000, "heading": "east"},
    {"name": "store", "x": 3500, "y": 7000},
    {"name": "rack", "x": 15000, "y": 3000}
  ],
  "loads": [
    {"name": "mecanum", "front": 1500, "back": 1000, "left": 400, "right": 400, "slides": true},
    {"name": "pipes", "front": 1500, "back": 1000, "left": 400, "right": 400, "slides": false},
    {"name": "beam", "front": 3000, "back": 2500, "left": 400, "right": 400, "slides": false}
  ],
  "proposals": [
    {"name": "gate", "obstacles": [{"west": 8000, "south": 2000, "east": 11000, "north": 2000}]}
  ]
}
