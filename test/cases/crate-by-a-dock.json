{
  "floor": {"west": 0, "south": 0, "east": 12000, "north": 6000},
  "start": {"x": 3000, "y": 3000, "heading": "east"},
  "stations": [
    {"name": "dock", "x": 9000, "y": 3000, "heading": "east"}
  ],
  "loads": [
    {"name": "pipes", "front": 1500, "back": 1000, "left": 400, "right": 400}
  ],
  "proposals": [
    {"name": "crate", "obstacles": [{"west": 8500, "south": 3600, "east": 9500, "north": 4600}]}
  ]
}
