{
  "floor": {"west": 0, "south": 0, "east": 10000, "north": 8000},
  "start": {"x": 3000, "y": 3000, "heading": "east"},
  "stations": [
    {"name": "here", "x": 3000, "y": 3000, "heading": "east"},
    {"name": "about", "x": 3000, "y": 3000, "heading": "north"},
    {"name": "behind", "x": 1000, "y": 3000},
    {"name": "dock", "x": 8000, "y": 6000, "heading": "north"},
    {"name": "back in", "x": 8000, "y": 6000, "heading": "south"},
    {"name": "any way", "x": 6000, "y": 1500},
    {"name": "beside", "x": 3000, "y": 3001}
  ],
  "loads": [
    {"name": "pallet", "front": 800, "back": 500, "left": 600, "right": 600, "slides": false}
  ]
}
