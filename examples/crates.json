{
  "floor": {"west": 0, "south": 0, "east": 16000, "north": 6000},
  "start": {"x": 3000, "y": 3000, "heading": "east"},
  "stations": [
    {"name": "door", "x": 14000, "y": 3000, "heading": "east"},
    {"name": "dock", "x": 9000, "y": 3000, "heading": "east"}
  ],
  "loads": [{"name": "pipes", "front": 1500, "back": 1000, "left": 400, "right": 400}],
  "proposals": [
    {"name": "crates", "obstacles": [
      {"name": "beside the dock", "west": 8500, "south": 3600, "east": 9500, "north": 4600},
      {"name": "at the door", "west": 14500, "south": 2500, "east": 15500, "north": 3500},
      {"name": "mistyped", "west": 5000, "south": 40000, "east": 6000, "north": 50000}
    ]}
  ]
}
