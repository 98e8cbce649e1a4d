{
  "floor": {"west": 0, "south": 0, "east": 12000, "north": 6000},
  "start": {"x": 9000, "y": 3000, "heading": "west"},
  "stations": [
    {"name": "dock", "x": 600, "y": 3000, "heading": "west", "stop_short": 1200}
  ],
  "loads": [
    {"name": "empty", "front": 500, "back": 500, "left": 400, "right": 400},
    {"name": "pallet", "front": 1300, "back": 500, "left": 550, "right": 550, "slides": false}
  ],
  "proposals": [
    {"name": "bumper", "obstacles": [{"west": 0, "south": 2000, "east": 300, "north": 4000}]},
    {"name": "bin", "obstacles": [{"west": 0, "south": 2500, "east": 800, "north": 3500}]}
  ]
}
