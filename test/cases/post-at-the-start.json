{
  "floor": {"west": 0, "south": 0, "east": 12000, "north": 6000},
  "start": {"x": 3000, "y": 3000, "heading": "east"},
  "stations": [
    {"name": "home", "x": 3000, "y": 3000},
    {"name": "yard", "x": 13000, "y": 3000},
    {"name": "dock", "x": 9000, "y": 3000, "heading": "east"}
  ],
  "loads": [{"name": "empty", "front": 500, "back": 500, "left": 400, "right": 400}],
  "proposals": [
    {"name": "post", "obstacles": [{"west": 2500, "south": 2600, "east": 2500, "north": 2600}]}
  ]
}
