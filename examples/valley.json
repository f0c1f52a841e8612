{
  "cell_meters": 30,
  "safety_margin_minutes": 10,
  "wind": {"km_per_hour": 5, "from_degrees": 270},
  "ignition": {"x": 1, "y": 2},
  "places": [{"name": "Farm", "at": {"x": 8, "y": 1}}],
  "fuels": [
    {"name": "grass", "symbol": "g", "meters_per_minute": 1},
    {"name": "brush", "symbol": "b", "meters_per_minute": 0.5}
  ],
  "crews": [
    {"name": "Alpha", "at": {"x": 9, "y": 4}, "ready_minutes": 15,
      "dig_meters_per_hour": {"grass": 200, "brush": 80}}
  ],
  "map": [
    "^^^^^^^^^^",
    "^gbbbbgggg",
    "^ggggggggg",
    "^ggggggggg",
    "=========="
  ]
}
