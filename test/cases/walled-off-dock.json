{
  "floor": {"west": 0, "south": 0, "east": 12000, "north": 6000},
  "start": {"x": 3000, "y": 3000, "heading": "east"},
  "stations": [
    {"name": "dock", "x": 11400, "y": 3000, "heading": "east", "stop_short": 1000}
  ],
  "loads": [
    {"name": "empty", "front": 500, "back": 500, "left": 400, "right": 400},
    {"name": "tug", "front": 500, "back": 500, "left": 400, "right": 400, "slides": false}
  ],
  "proposals": [
    {"name": "wall", "obstacles": [{"west": 11000, "south": 0, "east": 11000, "north": 6000}]},
    {"name": "buffer", "obstacles": [{"west": 11400, "south": 2000, "east": 12000, "north": 4000}]}
  ]
}
