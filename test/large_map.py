#!/usr/bin/env python3
"""Runs the built program on a large map, and checks what it prints against README.md's rules."""
import heapq
import json
import math
import os
import re
import subprocess

SIDE = 120
METERS = 30
MARGIN = 15 * 60
WIND, WIND_FROM = 9, 250
SPREAD = {"g": 0.8, "b": 0.5, "t": 0.2}
DIG = {"g": 340, "b": 130, "t": 200}
IGNITION = (40, 60)
BASE = (SIDE - 1, 90)
READY = {"Alpha": 180, "Bravo": 200, "Charlie": 260}
AROUND = [(dx, dy) for dx in (-1, 0, 1) for dy in (-1, 0, 1) if dx or dy]


def ground_at(x, y):
    if y == BASE[1] and x > 30:
        return "="
    wave = math.sin(x / 13) + math.sin(y / 11 + 1) + math.sin((x + y) / 7)
    return "^" if wave > 2.4 else "t" if wave > 1 else "b" if wave > 0 else "~" if wave < -2.6 else "g"


def northward_rise(y):
    return max(0, 60 - y)


ground = {(x, y): ground_at(x, y) for x in range(SIDE) for y in range(SIDE)}
scenario = {
    "cell_meters": METERS,
    "safety_margin_minutes": MARGIN // 60,
    "wind": {"km_per_hour": WIND, "from_degrees": WIND_FROM},
    "ignition": {"x": IGNITION[0], "y": IGNITION[1]},
    "places": [],
    "protect_edge": True,
    "fuels": [{"name": s, "symbol": s, "meters_per_minute": rate} for s, rate in SPREAD.items()],
    "crews": [
        {"name": name, "at": {"x": BASE[0], "y": BASE[1]}, "ready_minutes": ready,
         "dig_meters_per_hour": DIG}
        for name, ready in READY.items()
    ],
    "map": ["".join(ground[x, y] for x in range(SIDE)) for y in range(SIDE)],
    "slopes": [" ".join([f"{northward_rise(y)}N"] * SIDE) for y in range(SIDE)],
}


def half_crossing(cell, dx, dy):
    toward = math.radians(WIND_FROM + 180)
    east, north = WIND * math.sin(toward), WIND * math.cos(toward) + northward_rise(cell[1]) / 4
    speedup = (1 + math.hypot(east, north) / 10) ** 2
    cosine = math.cos(math.atan2(-dy, dx) - math.atan2(north, east))
    share = (1 + cosine) / 2 / speedup + (1 - cosine) / 2
    return int(METERS * math.hypot(dx, dy) / 2 / SPREAD[ground[cell]] * 60 * share + 1e-6)


def burn(line):
    times, pending = {}, [(0, IGNITION)]
    while pending:
        time, cell = heapq.heappop(pending)
        if cell in times:
            continue
        times[cell] = time
        for dx, dy in AROUND:
            to = (cell[0] + dx, cell[1] + dy)
            if ground.get(to) in SPREAD and to not in line:
                crossing = half_crossing(cell, dx, dy) + half_crossing(to, dx, dy)
                heapq.heappush(pending, (time + crossing, to))
    return times


def seconds(clock):
    hours, minutes, rest = map(int, clock.split(":"))
    return hours * 3600 + minutes * 60 + rest


output = subprocess.run(
    [os.environ["PROGRAM"], "-", "--steps", "--arrivals"],
    input=json.dumps(scenario), stdout=subprocess.PIPE, text=True, check=True,
).stdout
summary, picture, _, stretches, steps, arrival_table = output.split("\n\n")
arrivals = burn(set())

for y, row in enumerate(arrival_table.splitlines()[2:]):
    expected = [str(arrivals[x, y] // 60) if (x, y) in arrivals else "-" for x in range(SIDE)]
    assert row.split()[1:] == expected, f"the arrival times of row {y}"

dug_at = {}
crews = {name: (BASE, ready * 60) for name, ready in READY.items()}
for row in steps.splitlines()[1:]:
    name, action, label, done = row.split()[:4]
    cell, time = tuple(map(int, re.findall(r"\d+", label))), seconds(done)
    before, began = crews[name]
    assert math.dist(before, cell) == (0 if action == "dig" else 1) and ground[cell] != "~", row
    if action == "dig":
        rate = DIG[ground[cell]]
        dug_at[cell] = time
    else:
        rate = 5000 if ground[before] == ground[cell] == "=" else 3000
    assert (time - began) * rate >= METERS * 3600, row
    assert time + MARGIN <= arrivals.get(cell, math.inf), row
    crews[name] = (cell, time)

burned = burn(dug_at).keys()
assert all(0 < x < SIDE - 1 and 0 < y < SIDE - 1 for x, y in burned), "the fire escapes"
assert f"ha ({len(burned):,} cells)" in summary, summary

drawn = {
    (x, y): symbol
    for y, row in enumerate(picture.splitlines()[1:])
    for x, symbol in enumerate(row.split()[1:])
}
assert {cell for cell, symbol in drawn.items() if symbol in ":*"} == burned
assert {cell for cell, symbol in drawn.items() if symbol.isupper()} == dug_at.keys()
for row in stretches.splitlines()[1:]:
    letter, *_, margin = row.split()
    cells = [cell for cell in dug_at if drawn[cell] == letter]
    assert seconds(margin) == min(arrivals[cell] - dug_at[cell] for cell in cells), row
print(summary)
