{
  "floor": {"west": -1000000000, "south": -1000000000, "east": 1000000000, "north": 1000000000},
  "obstacles": [
    {"west": -999998291, "south": -999998291, "east": 999998291, "north": 999998291}
  ],
  "start": {"x": 0, "y": -999998999, "heading": "east"},
  "stations": [
    {"name": "far", "x": 999998999, "y": 999996000, "heading": "north"},
    {"name": "off line", "x": 999998998, "y": 999996000, "heading": "north"}
  ],
  "loads": [
    {"name": "pallet", "front": 801, "back": 500, "left": 600, "right": 600, "slides": false}
  ]
}
