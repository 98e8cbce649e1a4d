{
  "floor": {"west": 0, "south": 0, "east": 20000, "north": 10000},
  "obstacles": [
    {"west": 4000, "south": 7000, "east": 8000, "north": 8000},
    {"west": 18000, "south": 0, "east": 18000, "north": 10000}
  ],
  "start": {"x": 2000, "y": 3000, "heading": "east"},
  "stations": [
    {"name": "on the face", "x": 5000, "y": 7000, "heading": "north", "stop_short": 3000},
    {"name": "1 mm in", "x": 6000, "y": 7001, "heading": "north", "stop_short": 3000},
    {"name": "along its end", "x": 8000, "y": 8400, "heading": "north", "stop_short": 3000},
    {"name": "beside its end", "x": 8001, "y": 8400, "heading": "north", "stop_short": 3000},
    {"name": "door", "x": 12000, "y": 0, "heading": "south", "stop_short": 3000},
    {"name": "outside", "x": 13000, "y": -1, "heading": "south", "stop_short": 3000},
    {"name": "fenced", "x": 19400, "y": 3000, "heading": "east", "stop_short": 3000}
  ],
  "loads": [
    {"name": "tug", "front": 500, "back": 500, "left": 400, "right": 400, "slides": false}
  ]
}
