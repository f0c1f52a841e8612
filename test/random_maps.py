#!/usr/bin/env python3
"""Runs the built program on random scenarios, out to the ends of each range, and checks its answers."""
import collections
import json
import os
import random

from answer_check import COMPASS, MINUTE, Landscape, check, check_returns, point, run

RUNS = 1000


def random_scenario(rng):
    def number(usual, extremes):
        return rng.choice(extremes) if rng.random() < 0.06 else usual

    def cell_in(symbols):
        fit = [(x, y) for y in range(height) for x in range(width) if rows[y][x] in symbols]
        x, y = rng.choice(fit)
        return {"x": x, "y": y}

    def place(name):
        at = cell_in("gt")
        return {
            "name": name, "at": at,
            "width": rng.randint(1, min(3, width - at["x"])),
            "height": rng.randint(1, min(2, height - at["y"])),
        }

    def crew(name):
        entry = {
            "name": name, "at": cell_in("gt=^"),
            "dig_meters_per_hour": {fuel: rate(100, 2000) for fuel in ("timber", "grass")},
        }
        optional = {
            "ready_minutes": number(rng.randint(0, 20), [1_000_000]),
            "walk_meters_per_hour": rate(500, 6000),
            "road_meters_per_hour": rate(500, 30_000),
        }
        return entry | {field: value for field, value in optional.items() if rng.random() < 0.7}

    def rate(low, high):
        return number(rng.randint(low, high), [1, 1_000_000])

    def slope():
        return rng.choice(["0", f"{number(rng.randint(0, 40), [1000])}{rng.choice(COMPASS)}"])

    width, height = rng.randint(1, 16), rng.randint(1, 16)
    palette = rng.choice(["gt", "ttttg", "gggtt=^~", "gtt==^"])
    rows = [[rng.choice(palette) for _ in range(width)] for _ in range(height)]
    if rng.random() < 0.3:
        rows[rng.randrange(height)] = ["="] * width
    rows[height // 2][width // 2] = "t"

    has_edge = rng.random() < 0.3
    scenario = {
        "cell_meters": number(rng.randint(10, 100), [1, 1000]),
        "fuels": [
            {"name": name, "symbol": name[0], "meters_per_minute": number(usual, [0.01, 1000])}
            for name, usual in [("grass", rng.uniform(0.5, 4)), ("timber", rng.uniform(0.1, 1))]
        ],
        "map": ["".join(row) for row in rows],
        "wind": {
            "km_per_hour": number(rng.uniform(0, 15), [0, 300]),
            "from_degrees": number(rng.uniform(0, 360), [0, 360]),
        },
        "ignition": {"x": width // 2, "y": height // 2} if has_edge else cell_in("gt"),
        "places": [place(f"Place {n}") for n in range(rng.randint(0 if has_edge else 1, 3))],
        "protect_edge": has_edge,
        "crews": [crew(f"Crew{n}") for n in range(number(rng.randint(1, 4), [0]))],
        "safety_margin_minutes": number(rng.randint(0, 15), [0, 1_000_000]),
    }
    if rng.random() < 0.7:
        scenario["slopes"] = [" ".join(slope() for _ in range(width)) for _ in range(height)]
    return scenario


def with_zones(rng, scenario):
    """Adds up to four zones, which may overlap. They're paved over anything but a place or the fire."""
    rows = [list(row) for row in scenario["map"]]
    width, height = len(rows[0]), len(rows)
    needed = {point(scenario["ignition"])} | {point(place["at"]) for place in scenario["places"]}
    zones = []
    for number in range(rng.randint(1, 4)):
        x, y = rng.randrange(width), rng.randrange(height)
        zone = {
            "name": f"Zone {number}", "at": {"x": x, "y": y},
            "width": rng.randint(1, min(3, width - x)), "height": rng.randint(1, min(2, height - y)),
        }
        if needed.isdisjoint(Landscape.cells_of(zone)):
            zones.append(zone)
            for x, y in Landscape.cells_of(zone):
                rows[y][x] = rng.choice("=^")

    scenario = scenario | {"map": ["".join(row) for row in rows], "safety_zones": zones}
    if zones and rng.random() < 0.6:
        scenario["longest_escape_minutes"] = rng.choice([1, 1_000_000, *range(2, 20)])
    return scenario


def with_latecomers(rng, scenario):
    """Adds crews that start in zones as the fire spreads, when it may have cut them off from others."""
    times = list(Landscape(scenario).arrivals.values())
    return scenario | {"crews": scenario["crews"] + [
        {
            "name": f"Late{number}", "at": zone["at"],
            "ready_minutes": min(rng.choice(times) // MINUTE, 1_000_000),
            "dig_meters_per_hour": {"timber": 100, "grass": 100},
        }
        for number, zone in enumerate(scenario["safety_zones"])
    ]}


def with_returns(rng, scenario):
    """Sends most crews back to a zone."""
    names = [zone["name"] for zone in scenario["safety_zones"]]
    return scenario | {"crews": [
        crew | {"return_to": rng.choice(names)} if rng.random() < 0.8 else crew
        for crew in scenario["crews"]
    ]}


def use_one_core():
    os.sched_setaffinity(0, [min(os.sched_getaffinity(0))])


kinds, returns = collections.Counter(), collections.Counter()
for seed in range(2 * RUNS):
    rng = random.Random(seed)
    scenario = random_scenario(rng)
    if seed >= RUNS:
        scenario = with_zones(rng, scenario)
    finished = run(scenario)
    try:
        kinds[check(scenario, finished), bool(scenario.get("safety_zones"))] += 1
        if seed % 10 == 0 and hasattr(os, "sched_setaffinity"):
            alone = run(scenario, preexec_fn=use_one_core)
            assert alone.stdout == finished.stdout, "the answer differs on one core"
        if scenario.get("safety_zones"):
            if finished.returncode == 0:
                scenario = with_latecomers(rng, scenario)
                finished = run(scenario)
            scenario = with_returns(rng, scenario)
            returns[check_returns(scenario, finished)] += 1
    except Exception:
        print(f"seed {seed}: {json.dumps(scenario)}\n{finished.stdout}")
        raise

print(dict(kinds), dict(returns))
for kind in ("line", "no digging", "impossible", "not found"):
    for has_zones in (False, True):
        assert kinds[kind, has_zones] >= 5, f"too few answers were of this kind: {kind}, {has_zones}"
for kind in ("same walks", "other walks", "can't get back"):
    assert returns[kind] >= 50, f"too few answers with return_to were of this kind: {kind}"
