{
  "cell_meters": 30,
  "safety_margin_minutes": 15,
  "wind": {"km_per_hour": 12, "from_degrees": 260},
  "ignition": {"x": 8, "y": 13},
  "places": [
    {"name": "Pine Ranch", "at": {"x": 31, "y": 9}, "width": 3, "height": 2},
    {"name": "Radio mast", "at": {"x": 22, "y": 1}}
  ],
  "safety_zones": [
    {"name": "Boat ramp", "at": {"x": 7, "y": 19}, "width": 2},
    {"name": "Staging area", "at": {"x": 33, "y": 18}, "width": 3}
  ],
  "longest_escape_minutes": 30,
  "fuels": [
    {"name": "grass", "symbol": "g", "meters_per_minute": 0.8},
    {"name": "brush", "symbol": "b", "meters_per_minute": 0.5},
    {"name": "timber", "symbol": "t", "meters_per_minute": 0.2}
  ],
  "crews": [
    {"name": "Hotshots", "at": {"x": 35, "y": 18}, "ready_minutes": 20,
      "dig_meters_per_hour": {"grass": 340, "brush": 130, "timber": 200}},
    {"name": "Crew 7", "at": {"x": 28, "y": 12}, "ready_minutes": 45,
      "dig_meters_per_hour": {"grass": 200, "brush": 80, "timber": 140}}
  ],
  "map": [
    "tttttttttttttttttttttttttttttttttttt",
    "tttttttttttttttttttttttttttttttttttt",
    "tttttttttttttttttttttttttttttttttttt",
    "tttttttttttttttttttttttttttttttttttt",
    "ttttttttttttt^^^^^tttttttttttttttttt",
    "ttttttttttttt^^^^^bbbbbbtttttttttttt",
    "btttttttttttt^^^^^bbbbbbbbtttttttttt",
    "bbbttttttttbbbbbbbbbbbbbbbbbbttttttt",
    "bbbbbbbbbbbbbbbbbbbbbbbbbbbbbbbbbbbb",
    "bbbbbbbbgggggggbbbbbbbbbbbbgggggggbb",
    "bbbbbbbgggggggggbbbbbbbbbbgggggggggb",
    "bbbbbgggggggggggggbbbbbbgggggggggggg",
    "gggggggggggggggggggggggggggg=ggggggg",
    "gggggggggggggggggggbbbgggggg=ggggggg",
    "ggggggggggggggggggbbbbbggggg=ggggggg",
    "ggggggggggggggggggbbbbbggggg=ggggggg",
    "ggggggggggggggggggbbbbbggggg=ggggggg",
    "gggggggggggggggggggbbbgggggg=ggggggg",
    "gg~~~~~gggggggggggggggg=============",
    "g~~~~~~=========gggggg==gggggggggggg",
    "g~~~~~~~ggggggg========ggggggggggggg",
    "g~~~~~~~gggggggggggggggggggggggggggg",
    "gg~~~~~ggggggggggggggggggggggggggggg",
    "gggggggggggggggggggggggggggggggggggg"
  ],
  "slopes": [
    "30N 30N 30N 30N 30N 30N 30N 30N 30N 30N 30N 30N 30N 30N 30N 30N 30N 30N 30N 30N 30N 30N 30N 30N 30N 30N 30N 30N 30N 30N 30N 30N 30N 30N 30N 30N",
    "30N 30N 30N 30N 30N 30N 30N 30N 30N 30N 30N 30N 30N 30N 30N 30N 30N 30N 30N 30N 30N 30N 30N 30N 30N 30N 30N 30N 30N 30N 30N 30N 30N 30N 30N 30N",
    "30N 30N 30N 30N 30N 30N 30N 30N 30N 30N 30N 30N 30N 30N 30N 30N 30N 30N 30N 30N 30N 30N 30N 30N 30N 30N 30N 30N 30N 30N 30N 30N 30N 30N 30N 30N",
    "30N 30N 30N 30N 30N 30N 30N 30N 30N 30N 30N 30N 30N 30N 30N 30N 30N 30N 30N 30N 30N 30N 30N 30N 30N 30N 30N 30N 30N 30N 30N 30N 30N 30N 30N 30N",
    "30N 30N 30N 30N 30N 30N 30N 30N 30N 30N 30N 30N 30N 30N 30N 30N 30N 30N 30N 30N 30N 30N 30N 30N 30N 30N 30N 30N 30N 30N 30N 30N 30N 30N 30N 30N",
    "30N 30N 30N 30N 30N 30N 30N 30N 30N 30N 30N 30N 30N 30N 30N 30N 30N 30N 30N 30N 30N 30N 30N 30N 30N 30N 30N 30N 30N 30N 30N 30N 30N 30N 30N 30N",
    "15N 15N 15N 15N 15N 15N 15N 15N 15N 15N 15N 15N 15N 15N 15N 15N 15N 15N 15N 15N 15N 15N 15N 15N 15N 15N 15N 15N 15N 15N 15N 15N 15N 15N 15N 15N",
    "15N 15N 15N 15N 15N 15N 15N 15N 15N 15N 15N 15N 15N 15N 15N 15N 15N 15N 15N 15N 15N 15N 15N 15N 15N 15N 15N 15N 15N 15N 15N 15N 15N 15N 15N 15N",
    "15N 15N 15N 15N 15N 15N 15N 15N 15N 15N 15N 15N 15N 15N 15N 15N 15N 15N 15N 15N 15N 15N 15N 15N 15N 15N 15N 15N 15N 15N 15N 15N 15N 15N 15N 15N",
    "15N 15N 15N 15N 15N 15N 15N 15N 15N 15N 15N 15N 15N 15N 15N 15N 15N 15N 15N 15N 15N 15N 15N 15N 15N 15N 15N 15N 15N 15N 15N 15N 15N 15N 15N 15N",
    "0 0 0 0 0 0 0 0 0 0 0 0 0 0 0 0 0 0 0 0 0 0 0 0 0 0 0 0 0 0 0 0 0 0 0 0",
    "0 0 0 0 0 0 0 0 0 0 0 0 0 0 0 0 0 0 0 0 0 0 0 0 0 0 0 0 0 0 0 0 0 0 0 0",
    "0 0 0 0 0 0 0 0 0 0 0 0 0 0 0 0 0 0 0 0 0 0 0 0 0 0 0 0 0 0 0 0 0 0 0 0",
    "0 0 0 0 0 0 0 0 0 0 0 0 0 0 0 0 0 0 0 0 0 0 0 0 0 0 0 0 0 0 0 0 0 0 0 0",
    "0 0 0 0 0 0 0 0 0 0 0 0 0 0 0 0 0 0 0 0 0 0 0 0 0 0 0 0 0 0 0 0 0 0 0 0",
    "0 0 0 0 0 0 0 0 0 0 0 0 0 0 0 0 0 0 0 0 0 0 0 0 0 0 0 0 0 0 0 0 0 0 0 0",
    "0 0 0 0 0 0 0 0 0 0 0 0 0 0 0 0 0 0 0 0 0 0 0 0 0 0 0 0 0 0 0 0 0 0 0 0",
    "0 0 0 0 0 0 0 0 0 0 0 0 0 0 0 0 0 0 0 0 0 0 0 0 0 0 0 0 0 0 0 0 0 0 0 0",
    "0 0 0 0 0 0 0 0 0 0 0 0 0 0 0 0 0 0 0 0 0 0 0 0 0 0 0 0 0 0 0 0 0 0 0 0",
    "0 0 0 0 0 0 0 0 0 0 0 0 0 0 0 0 0 0 0 0 0 0 0 0 0 0 0 0 0 0 0 0 0 0 0 0",
    "0 0 0 0 0 0 0 0 0 0 0 0 0 0 0 0 0 0 0 0 0 0 0 0 0 0 0 0 0 0 0 0 0 0 0 0",
    "0 0 0 0 0 0 0 0 0 0 0 0 0 0 0 0 0 0 0 0 0 0 0 0 0 0 0 0 0 0 0 0 0 0 0 0",
    "0 0 0 0 0 0 0 0 0 0 0 0 0 0 0 0 0 0 0 0 0 0 0 0 0 0 0 0 0 0 0 0 0 0 0 0",
    "0 0 0 0 0 0 0 0 0 0 0 0 0 0 0 0 0 0 0 0 0 0 0 0 0 0 0 0 0 0 0 0 0 0 0 0"
  ]
}
