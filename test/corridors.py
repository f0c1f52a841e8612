#!/usr/bin/env python3
"""Five crews can each close one of six long corridors. The search mustn't try every way to fail."""
from maps import calm_day
from timing import check_in_time

LENGTH, HEIGHT = 30, 11
END = {"x": LENGTH - 1, "y": 0}
scenario = calm_day(spread=0.3, crew_count=5, dig=1, base=END) | {
    "map": ["g" + ("^" if y % 2 else "g") * (LENGTH - 2) + "g" for y in range(HEIGHT)],
    "ignition": {"x": 0, "y": HEIGHT // 2},
    "places": [{"name": "Town", "at": END, "height": HEIGHT}],
}

assert check_in_time(scenario, limit=10) is None
