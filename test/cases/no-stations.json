{
  "floor": {"west": 0, "south": 0, "east": 12000, "north": 6000},
  "start": {"x": 3000, "y": 3000, "heading": "east"},
  "stations": [],
  "loads": [
    {"name": "empty", "front": 500, "back": 500, "left": 400, "right": 400},
    {"name": "tug", "front": 500, "back": 500, "left": 400, "right": 400, "slides": false}
  ],
  "proposals": [
    {"name": "bin", "obstacles": [{"west": 8000, "south": 2000, "east": 9000, "north": 3000}]}
  ]
}
