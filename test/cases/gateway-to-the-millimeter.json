{
  "floor": {"west": -6000, "south": -12000, "east": 0, "north": 0},
  "obstacles": [
    {"name": "west wall", "west": -6000, "south": -6100, "east": -3401, "north": -5900},
    {"west": -2599, "south": -6100, "east": 0, "north": -5900}
  ],
  "start": {"x": -3000, "y": -2000, "heading": "south"},
  "stations": [{"name": "S\u00fcd", "x": -3000, "y": -10000, "heading": "south"}],
  "loads": [
    {"name": "800 wide", "front": 500, "back": 500, "left": 400, "right": 400},
    {"name": "801 wide", "front": 500, "back": 500, "left": 401, "right": 400}
  ]
}
