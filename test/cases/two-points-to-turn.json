{
  "floor": {"west": 0, "south": 0, "east": 10000, "north": 8000},
  "obstacles": [
    {"west": 1709, "south": 1709, "east": 8291, "north": 6291}
  ],
  "start": {"x": 3000, "y": 1001, "heading": "east"},
  "stations": [
    {"name": "a", "x": 8997, "y": 4000, "heading": "north"},
    {"name": "b", "x": 8998, "y": 4000, "heading": "north"},
    {"name": "c", "x": 8999, "y": 4000, "heading": "north"},
    {"name": "d", "x": 9000, "y": 4000, "heading": "north"}
  ],
  "loads": [
    {"name": "800", "front": 800, "back": 500, "left": 600, "right": 600, "slides": false},
    {"name": "801", "front": 801, "back": 500, "left": 600, "right": 600, "slides": false}
  ]
}
