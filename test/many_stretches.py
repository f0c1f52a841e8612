#!/usr/bin/env python3
"""Checks the map and the tables on each side of where the stretches' names get a letter longer."""
from answer_check import NAMES, check, run

for count in (26, 27, 702, 703):
    # Strips of timber cross a lake, and each has its own crew.
    width = 2 * count - 1
    pads = [{"x": x, "y": 3} for x in range(0, width, 2)]
    scenario = {
        "cell_meters": 30,
        "safety_margin_minutes": 10,
        "wind": {"km_per_hour": 0, "from_degrees": 270},
        "fuels": [
            {"name": "g", "symbol": "g", "meters_per_minute": 1000},
            {"name": "t", "symbol": "t", "meters_per_minute": 0.2},
        ],
        "map": ["g" * width] + ["~".join(symbol * count) for symbol in "tt="],
        "ignition": {"x": count - 1, "y": 0},
        "places": [{"name": "Town", "at": {"x": 0, "y": 2}, "width": width}],
        "crews": [
            {"name": f"Crew{n}", "at": pad, "ready_minutes": 20,
             "dig_meters_per_hour": {"g": 200, "t": 200}}
            for n, pad in enumerate(pads)
        ],
        "safety_zones": [{"name": f"Pad {n}", "at": pad} for n, pad in enumerate(pads)],
    }
    finished = run(scenario)
    assert check(scenario, finished) == "line"
    assert f" {NAMES[count - 1]}\n2 " in finished.stdout, "each strip is a stretch"
