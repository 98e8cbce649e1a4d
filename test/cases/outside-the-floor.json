{
  "floor": {"west": 0, "south": 0, "east": 12000, "north": 6000},
  "obstacles": [
    {"west": -5000, "south": 0, "east": -4000, "north": 1000}
  ],
  "start": {"x": 3000, "y": 3000, "heading": "east"},
  "stations": [
    {"name": "dock", "x": 9000, "y": 3000, "heading": "east"}
  ],
  "loads": [
    {"name": "pipes", "front": 1500, "back": 1000, "left": 400, "right": 400}
  ],
  "proposals": [
    {"name": "pallet", "obstacles": [{"west": 8000, "south": 25000, "east": 9200, "north": 35000}]},
    {"name": "several", "obstacles": [
      {"west": 6000, "south": -1000, "east": 6100, "north": 7000},
      {"west": 12001, "south": 0, "east": 13000, "north": 1000},
      {"west": 12000, "south": 6000, "east": 13000, "north": 7000},
      {"name": "typo", "west": 0, "south": -500, "east": 1000, "north": -1}
    ]},
    {"name": "nothing", "obstacles": []}
  ]
}
