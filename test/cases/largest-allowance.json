{
  "floor": {"west": -1000000000, "south": -1000000000, "east": 1000000000, "north": 1000000000},
  "start": {"x": 0, "y": 0, "heading": "east"},
  "stations": [
    {"name": "far", "x": 1000000000, "y": 0, "heading": "east", "stop_short": 1000000000},
    {"name": "near wall", "x": -1000000000, "y": 0, "heading": "east", "stop_short": 1000000000}
  ],
  "loads": [
    {"name": "pallet", "front": 1300, "back": 500, "left": 550, "right": 550, "slides": false}
  ]
}
