{
  "floor": {"west": 0, "south": 0, "east": 10000, "north": 8000},
  "obstacles": [
    {"west": 1709, "south": 1709, "east": 8291, "north": 6291}
  ],
  "start": {"x": 3000, "y": 1001, "heading": "east"},
  "stations": [
    {"name": "dock", "x": 8999, "y": 4000, "heading": "north"}
  ],
  "loads": [
    {"name": "pallet", "front": 801, "back": 500, "left": 600, "right": 600, "slides": false}
  ],
  "proposals": [
    {"name": "cone", "obstacles": [{"west": 6000, "south": 300, "east": 6100, "north": 401}]},
    {"name": "bollard", "obstacles": [{"west": 0, "south": 0, "east": 300, "north": 300}]}
  ]
}
