{
  "floor": {"west": 0, "south": 0, "east": 12000, "north": 6000},
  "start": {"x": 3000, "y": 3000, "heading": "east"},
  "stations": [{"name": "dock", "x": 9000, "y": 3000, "heading": "east"}],
  "loads": [],
  "proposals": [
    {"name": "dock", "obstacles": [{"west": 8000, "south": 2000, "east": 10000, "north": 4000}]},
    {"name": "skip", "obstacles": [{"west": -900, "south": 0, "east": -1, "north": 900}]}
  ]
}
