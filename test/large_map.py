#!/usr/bin/env python3
"""Runs the built program on a large map, and checks what it prints against README.md's rules."""
import math

from answer_check import check, check_returns, run

SIDE = 120
METERS = 30
MARGIN_MINUTES = 15
WIND, WIND_FROM = 9, 250
SPREAD = {"g": 0.8, "b": 0.5, "t": 0.2}
DIG = {"g": 340, "b": 130, "t": 200}
IGNITION = (40, 60)
BASE = (SIDE - 1, 90)
READY = {"Alpha": 180, "Bravo": 200, "Charlie": 260}


def ground_at(x, y):
    if y == BASE[1] and x > 30:
        return "="
    wave = math.sin(x / 13) + math.sin(y / 11 + 1) + math.sin((x + y) / 7)
    return "^" if wave > 2.4 else "t" if wave > 1 else "b" if wave > 0 else "~" if wave < -2.6 else "g"


def northward_rise(y):
    return max(0, 60 - y)


ground = {(x, y): ground_at(x, y) for x in range(SIDE) for y in range(SIDE)}
scenario = {
    "cell_meters": METERS,
    "safety_margin_minutes": MARGIN_MINUTES,
    "wind": {"km_per_hour": WIND, "from_degrees": WIND_FROM},
    "ignition": {"x": IGNITION[0], "y": IGNITION[1]},
    "places": [],
    "protect_edge": True,
    "fuels": [{"name": s, "symbol": s, "meters_per_minute": rate} for s, rate in SPREAD.items()],
    "crews": [
        {"name": name, "at": {"x": BASE[0], "y": BASE[1]}, "ready_minutes": ready,
         "dig_meters_per_hour": DIG}
        for name, ready in READY.items()
    ],
    "map": ["".join(ground[x, y] for x in range(SIDE)) for y in range(SIDE)],
    "slopes": [" ".join([f"{northward_rise(y)}N"] * SIDE) for y in range(SIDE)],
}

assert check(scenario, run(scenario)) == "line"

# With a refuge at each end of the road, and then with a limit on the walk there.
scenario["safety_zones"] = [
    {"name": "Base", "at": {"x": BASE[0], "y": BASE[1]}},
    {"name": "Road end", "at": {"x": 31, "y": BASE[1]}, "width": 2},
]
assert check(scenario, run(scenario)) == "line"
scenario["longest_escape_minutes"] = 60
plain = run(scenario)
assert check(scenario, plain) == "line"

# With every crew going back to where it started.
for crew in scenario["crews"]:
    crew["return_to"] = "Base"
assert check_returns(scenario, plain) == "other walks"
