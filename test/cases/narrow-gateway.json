{
  "floor": {"west": 0, "south": 0, "east": 12000, "north": 6000},
  "obstacles": [
    {"west": 8000, "south": 0, "east": 8000, "north": 2700},
    {"west": 8000, "south": 3300, "east": 8000, "north": 6000}
  ],
  "start": {"x": 3000, "y": 3000, "heading": "east"},
  "stations": [
    {"name": "dock", "x": 11400, "y": 3000, "heading": "east", "stop_short": 5000}
  ],
  "loads": [
    {"name": "empty", "front": 500, "back": 500, "left": 400, "right": 400},
    {"name": "pallet", "front": 1300, "back": 500, "left": 550, "right": 550, "slides": false}
  ],
  "proposals": [
    {"name": "chain", "obstacles": [{"west": 8000, "south": 2700, "east": 8000, "north": 3300}]}
  ]
}
