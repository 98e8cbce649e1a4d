{
  "floor": {"west": 0, "south": 0, "east": 10000, "north": 10000},
  "obstacles": [
    {"west": 0, "south": 4000, "east": 4700, "north": 10000},
    {"west": 5800, "south": 4000, "east": 10000, "north": 10000}
  ],
  "start": {"x": 2000, "y": 2000, "heading": "east"},
  "stations": [
    {"name": "aisle", "x": 5000, "y": 8000},
    {"name": "other side", "x": 5500, "y": 8000}
  ],
  "loads": [
    {"name": "sheet", "front": 600, "back": 600, "left": 700, "right": 100, "slides": false}
  ]
}
