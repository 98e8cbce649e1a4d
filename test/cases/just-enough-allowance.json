{
  "floor": {"west": 0, "south": 0, "east": 12000, "north": 6000},
  "obstacles": [
    {"west": 9000, "south": 2000, "east": 12000, "north": 4000}
  ],
  "start": {"x": 3000, "y": 3000, "heading": "east"},
  "stations": [
    {"name": "just enough", "x": 9000, "y": 3000, "heading": "east", "stop_short": 1001},
    {"name": "one less", "x": 9000, "y": 3000, "heading": "east", "stop_short": 1000},
    {"name": "touching", "x": 8000, "y": 3000, "heading": "east", "stop_short": 1},
    {"name": "zero", "x": 8000, "y": 3000, "heading": "east", "stop_short": 0},
    {"name": "past the wall", "x": 13000, "y": 3000, "heading": "east", "stop_short": 9000}
  ],
  "loads": [
    {"name": "pole", "front": 1000, "back": 500, "left": 40, "right": 40}
  ]
}
