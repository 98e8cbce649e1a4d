{
  "floor": {"west": 0, "south": 0, "east": 12000, "north": 1500},
  "start": {"x": 2000, "y": 750, "heading": "east"},
  "stations": [
    {"name": "end", "x": 12000, "y": 750, "heading": "east", "stop_short": 1500},
    {"name": "off line", "x": 12000, "y": 800, "heading": "east", "stop_short": 1500},
    {"name": "behind", "x": 0, "y": 750, "heading": "west", "stop_short": 1500},
    {"name": "in the wall", "x": 12000, "y": 1200, "heading": "east", "stop_short": 1500}
  ],
  "loads": [
    {"name": "pallet", "front": 1300, "back": 500, "left": 550, "right": 550, "slides": false}
  ]
}
