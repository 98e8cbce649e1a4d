{
  "floor": {"west": 0, "south": 0, "east": 12000, "north": 6000},
  "start": {"x": 3000, "y": 3000, "heading": "east"},
  "stations": [
    {"name": "bench", "x": 6000, "y": 3000},
    {"name": "end", "x": 11100, "y": 3000, "heading": "east"}
  ],
  "loads": [
    {"name": "pallet", "front": 800, "back": 500, "left": 600, "right": 600, "slides": false}
  ],
  "proposals": [
    {"name": "touching", "obstacles": [{"west": 5500, "south": 4000, "east": 11500, "north": 4500}]},
    {"name": "clear", "obstacles": [{"west": 5500, "south": 1500, "east": 11500, "north": 1999}]}
  ]
}
