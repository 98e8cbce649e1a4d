{
  "floor": {"west": 0, "south": 0, "east": 12000, "north": 6000},
  "start": {"x": 3000, "y": 3000, "heading": "east"},
  "stations": [
    {"name": "dock", "x": 11400, "y": 3000, "heading": "east", "stop_short": 1000},
    {"name": "as today", "x": 11400, "y": 3000, "heading": "east"}
  ],
  "loads": [
    {"name": "empty", "front": 500, "back": 500, "left": 400, "right": 400},
    {"name": "pallet", "front": 1300, "back": 500, "left": 550, "right": 550},
    {"name": "pipes", "front": 2000, "back": 1500, "left": 450, "right": 450}
  ]
}
