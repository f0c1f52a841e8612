#!/usr/bin/env python3
"""Five crews can each close one of six long corridors. The search mustn't try every way to fail."""
from timing import check_in_time, hard_map

LENGTH, HEIGHT = 30, 11
END = {"x": LENGTH - 1, "y": 0}
scenario = hard_map(LENGTH, crew_count=5, dig=1, spread=0.3) | {
    "map": ["g" + ("^" if y % 2 else "g") * (LENGTH - 2) + "g" for y in range(HEIGHT)],
    "ignition": {"x": 0, "y": HEIGHT // 2},
    "places": [{"name": "Town", "at": END, "height": HEIGHT}],
    "protect_edge": False,
    "safety_zones": [],
}
for crew in scenario["crews"]:
    crew["at"] = END

assert check_in_time(scenario, limit=10) is None
