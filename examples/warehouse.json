{
  "floor": {"west": 0, "south": 0, "east": 20000, "north": 10000},
  "obstacles": [
    {"name": "south rack", "west": 6000, "south": 1800, "east": 18000, "north": 4000},
    {"name": "north rack", "west": 6000, "south": 5800, "east": 18000, "north": 10000}
  ],
  "start": {"x": 2000, "y": 5000, "heading": "east"},
  "stations": [
    {"name": "packing", "x": 12000, "y": 4900, "heading": "west"},
    {"name": "charger", "x": 19000, "y": 8000, "heading": "north"}
  ],
  "loads": [
    {"name": "empty", "front": 500, "back": 500, "left": 400, "right": 400},
    {"name": "pipes", "front": 1500, "back": 1000, "left": 400, "right": 400}
  ],
  "proposals": [
    {"name": "pallet", "obstacles": [{"west": 8000, "south": 4000, "east": 9200, "north": 5000}]}
  ]
}
