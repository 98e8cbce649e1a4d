{
  "floor": {"west": 0, "south": 0, "east": 12000, "north": 6000},
  "start": {"x": 9000, "y": 3000, "heading": "west"},
  "stations": [
    {"name": "dock", "x": 2000, "y": 3000, "heading": "west", "stop_short": 1000},
    {"name": "door", "x": 0, "y": 3000, "heading": "west", "stop_short": 3000}
  ],
  "loads": [
    {"name": "empty", "front": 500, "back": 500, "left": 400, "right": 400},
    {"name": "pole", "front": 1000, "back": 500, "left": 40, "right": 40, "slides": false}
  ],
  "proposals": [
    {"name": "bin", "obstacles": [{"west": 1000, "south": 2500, "east": 1700, "north": 3500}]},
    {"name": "post", "obstacles": [{"west": 1000, "south": 3500, "east": 1100, "north": 3600}]}
  ]
}
