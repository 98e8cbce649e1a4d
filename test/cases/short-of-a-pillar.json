{
  "floor": {"west": 0, "south": 0, "east": 12000, "north": 10000},
  "obstacles": [
    {"west": 7300, "south": 8000, "east": 8000, "north": 10000}
  ],
  "start": {"x": 4000, "y": 5000, "heading": "east"},
  "stations": [
    {"name": "north door", "x": 5500, "y": 10000, "heading": "north", "stop_short": 2000},
    {"name": "south door", "x": 7000, "y": 0, "heading": "south", "stop_short": 2000},
    {"name": "by the pillar", "x": 7000, "y": 10000, "heading": "north", "stop_short": 4000},
    {"name": "past the pillar", "x": 6999, "y": 10000, "heading": "north", "stop_short": 4000}
  ],
  "loads": [
    {"name": "lopsided", "front": 1300, "back": 500, "left": 700, "right": 300, "slides": false}
  ]
}
