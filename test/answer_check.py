"""Runs the built program on a scenario, and checks all that it prints against README.md's rules.

It works from the scenario's JSON, so it also covers reading the file, the spread formula and the
report, which the proofs leave out.
"""
import heapq
import itertools
import json
import math
import os
import re
import string
import subprocess
from decimal import Decimal

AROUND = [(dx, dy) for dx in (-1, 0, 1) for dy in (-1, 0, 1) if dx or dy]
COMPASS = ["N", "NE", "E", "SE", "S", "SW", "W", "NW"]
SIDES = {"N": (0, -1), "E": (1, 0), "S": (0, 1), "W": (-1, 0)}

# Times are in hundredths of a second.
SECOND = 100
MINUTE = 60 * SECOND
HOUR = 60 * MINUTE

# Rounding may hurry the fire or slow a crew by a second in 50 cells, and never the other way.
DRIFT_PER_CELL = SECOND / 50
FLOAT_ERROR = SECOND / 1000


def point(entry):
    return entry["x"], entry["y"]


def start_of(crew):
    return point(crew["at"]), crew.get("ready_minutes", 0) * MINUTE


def label(cell):
    return f"({cell[0]},{cell[1]})"


def clock(time):
    return f"{time // HOUR}:{time // MINUTE % 60:02}:{time // SECOND % 60:02}"


def cells(count):
    return f"{count:,} cell" + ("" if count == 1 else "s")


class Landscape:
    def __init__(self, scenario):
        self.scenario = scenario
        self.meters = scenario["cell_meters"]
        self.margin = scenario["safety_margin_minutes"] * MINUTE
        self.ignition = point(scenario["ignition"])
        self.width, self.height = len(scenario["map"][0]), len(scenario["map"])
        self.ground = {(x, y): s for y, row in enumerate(scenario["map"]) for x, s in enumerate(row)}
        fuels = {fuel["symbol"]: fuel for fuel in scenario["fuels"]}
        self.fuel = {cell: fuels[s] for cell, s in self.ground.items() if s in fuels}
        self.slopes = {
            (x, y): word
            for y, row in enumerate(scenario.get("slopes", []))
            for x, word in enumerate(row.split())
        }
        self.edge = {
            (x, y) for x, y in self.ground if x in (0, self.width - 1) or y in (0, self.height - 1)
        }
        self.places = {place["name"]: self.cells_of(place) for place in scenario["places"]}
        if scenario.get("protect_edge"):
            self.places["the map's edge"] = self.edge
        self.protected = set().union(*self.places.values())
        self.crews = {crew["name"]: crew for crew in scenario["crews"]}
        self.zones = {zone["name"]: self.cells_of(zone) for zone in scenario.get("safety_zones", [])}
        self.zone_cells = set().union(*self.zones.values())
        self.longest_escape = scenario.get("longest_escape_minutes", math.inf) * MINUTE
        self.arrivals = self.burn(set())

    @staticmethod
    def cells_of(place):
        left, top = point(place["at"])
        width, height = place.get("width", 1), place.get("height", 1)
        return {(left + x, top + y) for x in range(width) for y in range(height)}

    def true_half_crossing(self, cell, dx, dy):
        wind = self.scenario["wind"]
        pushes = [(wind["km_per_hour"], wind["from_degrees"] + 180)]
        if slope := re.fullmatch(r"(\d+)([NESW]+)", self.slopes.get(cell, "0")):
            pushes.append((int(slope[1]) / 4, 45 * COMPASS.index(slope[2])))
        east = sum(speed * math.sin(math.radians(toward)) for speed, toward in pushes)
        north = sum(speed * math.cos(math.radians(toward)) for speed, toward in pushes)
        speedup = (1 + math.hypot(east, north) / 10) ** 2
        cosine = math.cos(math.atan2(-dy, dx) - math.atan2(north, east))
        share = (1 + cosine) / 2 / speedup + (1 - cosine) / 2
        minutes = self.meters * math.hypot(dx, dy) / 2 / self.fuel[cell]["meters_per_minute"]
        return minutes * MINUTE * share

    def burn(self, line, rounded=lambda half: int(half + 1e-4)):
        times, pending = {}, [(0, self.ignition)]
        while pending:
            time, cell = heapq.heappop(pending)
            if cell in times:
                continue
            times[cell] = time
            for dx, dy in AROUND:
                to = (cell[0] + dx, cell[1] + dy)
                if to in self.fuel and to not in line:
                    crossing = sum(rounded(self.true_half_crossing(c, dx, dy)) for c in (cell, to))
                    heapq.heappush(pending, (time + crossing, to))
        return times

    def is_safe(self, cell, time):
        if cell in self.zone_cells:
            return True
        return all(time + self.margin <= self.arrivals.get(c, math.inf) for c in self.threats(cell))

    def threats(self, cell):
        return [cell] if cell in self.fuel else around(cell)

    def can_step(self, before, began, cell, time):
        return self.is_safe(before, (began + time) / 2) and self.is_safe(cell, time)

    def pace(self, crew, before, cell):
        """The crew's meters an hour for a step, which is digging if it stays in its cell."""
        if before == cell:
            return crew["dig_meters_per_hour"][self.fuel[cell]["name"]]
        if self.ground[before] == self.ground[cell] == "=":
            return crew.get("road_meters_per_hour", 5000)
        return crew.get("walk_meters_per_hour", 3000)

    def step_ends(self, crew, before, began, cell):
        """When the crew is done with a step, or None if it can't take it safely."""
        if self.ground.get(cell, "~") == "~":
            return None
        time = began + math.ceil(self.meters * HOUR / self.pace(crew, before, cell))
        return time if self.can_step(before, began, cell, time) else None

    def walks(self, crew, start, sets_out):
        """Yields each cell that the crew can get to, and when, soonest first."""
        reached, pending = set(), [(sets_out, start)]
        while pending:
            began, before = heapq.heappop(pending)
            if before in reached:
                continue
            reached.add(before)
            yield before, began
            for dx, dy in SIDES.values():
                cell = (before[0] + dx, before[1] + dy)
                if cell not in reached and (time := self.step_ends(crew, before, began, cell)):
                    heapq.heappush(pending, (time, cell))

    def way_out(self, crew, start, sets_out):
        """How long the quickest walk to a zone takes, and the zone's name, or None."""
        takes, ends = math.inf, set()
        for cell, time in self.walks(crew, start, sets_out):
            if time - sets_out > takes:
                break
            if cell in self.zone_cells:
                takes = time - sets_out
                ends.add(cell)
        return next(((takes, name) for name, zone in self.zones.items() if zone & ends), None)

    def way_back(self, crew, start, sets_out):
        """The same for the walk that a crew leaves by, which is to its own zone if it can be."""
        if name := crew.get("return_to"):
            for cell, time in self.walks(crew, start, sets_out):
                if cell in self.zones[name]:
                    return time - sets_out, name
        return self.way_out(crew, start, sets_out)

    def may_finish(self, crew, cell, time):
        if not self.zones:
            return True
        way = self.way_out(crew, cell, time)
        return way is not None and way[0] <= self.longest_escape

    def diggable_by(self, crew):
        """The cells that the crew could dig in time if it went straight there, protected or not."""
        return {
            cell for cell, began in self.walks(crew, *start_of(crew))
            if cell in self.fuel
            and (time := self.step_ends(crew, cell, began, cell))
            and self.may_finish(crew, cell, time)
        }


def around(cell):
    return [(cell[0] + dx, cell[1] + dy) for dx, dy in AROUND]


def check_arrivals(land, table):
    expected = [
        [str(y)] + [
            str(land.arrivals[x, y] // MINUTE) if (x, y) in land.arrivals else "-"
            for x in range(land.width)
        ]
        for y in range(land.height)
    ]
    assert [row.split() for row in table.splitlines()[2:]] == expected, "the arrival times"


def check_fire_drift(land):
    """Compares the arrival times with those of the formula, with no rounding at all."""
    latest = land.burn(set(), lambda half: half)
    soonest = land.burn(set(), lambda half: max(half - DRIFT_PER_CELL / 2, 0))
    for cell, time in land.arrivals.items():
        assert soonest[cell] - FLOAT_ERROR <= time <= latest[cell] + FLOAT_ERROR, (
            f"the fire is at {label(cell)} at {time}, and not {latest[cell]:.2f}"
        )


def follow_steps(land, table):
    """Checks each step. Returns the stretches as (crew, start, {cell: when it's dug}), and the cells
    by which each crew leaves."""
    crews = land.crews
    now = {name: start_of(crew) for name, crew in crews.items()}
    leaves = {name: [] for name in crews}
    walked = dict.fromkeys(crews, math.inf)
    true_times = {name: [ready] for name, (_, ready) in now.items()}
    stretches = []
    for row in table.splitlines()[1:]:
        name, action, where, done, *fire = row.split()
        cell = tuple(map(int, re.findall(r"\d+", where)))
        crew, (before, began) = crews[name], now[name]
        assert math.dist(before, cell) == {"dig": 0, "walk": 1, "leave": 1}[action], row
        assert action == "leave" or not leaves[name], f"{row}, after leaving"
        assert land.ground[cell] != "~", row
        rate = land.pace(crew, before, cell)

        # Crews never wait, so the rates give the fractions of a second that aren't printed.
        time = began + math.ceil(land.meters * HOUR / rate)
        assert done == clock(time), row
        true = true_times[name]
        true.append(true[-1] + land.meters * HOUR / rate)
        assert time <= true[-1] + len(true) * DRIFT_PER_CELL, f"{row}, and not {true[-1]:.2f}"
        assert land.can_step(before, began, cell, time), row
        arrival = land.arrivals.get(cell)
        assert fire == ([] if arrival is None else [clock(arrival), clock(arrival - time)]), row
        if action == "dig":
            if walked[name] > 1:
                stretches.append((name, began, {}))
            stretches[-1][2][cell] = time
        if action == "leave":
            assert leaves[name] or walked[name] in (0, math.inf), f"{row}, and not after digging"
            leaves[name].append(cell)
        now[name] = (cell, time)
        walked[name] = 0 if action == "dig" else walked[name] + 1
    return stretches, leaves


def check_way_out(land, row, title, name, start, sets_out):
    """Checks a row of the table, and returns the cells of its route."""
    crew = land.crews[name]
    takes, zone = (land.way_back if title == "End" else land.way_out)(crew, start, sets_out)
    *columns, route = re.split("  +", row)
    assert columns == [title, name, label(start), zone, clock(sets_out), clock(takes)], row
    assert re.fullmatch(r"-|[1-9]\d*[NESW]( [1-9]\d*[NESW])*", route), row
    assert not re.search(r"([NESW]) \d+\1", route), f"a leg is split: {row}"

    cell, time, entered = start, sets_out, []
    for count, side in re.findall(r"(\d+)(\w)", route):
        for _ in range(int(count)):
            before, cell = cell, (cell[0] + SIDES[side][0], cell[1] + SIDES[side][1])
            time = land.step_ends(crew, before, time, cell)
            assert time, f"the route isn't safe: {row}"
            entered.append(cell)
    assert cell in land.zones[zone] and time == sets_out + takes, row
    return entered


def ends_of_work(land, stretches):
    """Where and when each crew leaves."""
    starts = {name: start_of(crew) for name, crew in land.crews.items()}
    return starts | {name: list(digs.items())[-1] for name, _, digs in stretches}


def check_ways_out(land, tables, stretches, leaves):
    """Checks the table of ways out, if there should be one, and the steps by which crews leave."""
    expected = []
    ends = ends_of_work(land, stretches)
    for number, (name, _, digs) in enumerate(stretches if land.zones else []):
        crew = land.crews[name]
        assert land.way_out(crew, *start_of(crew)), f"{name} has work, and no way out from its start"
        assert all(land.may_finish(crew, *dig) for dig in digs.items()), f"{name} is cut off"
        longest = max(digs.items(), key=lambda dig: land.way_out(crew, *dig)[0])
        expected.append((NAMES[number], name, *longest))
    for name, crew in land.crews.items():
        if land.zones and land.way_out(crew, *ends[name]):
            expected.append(("End", name, *ends[name]))

    assert len(tables) == bool(expected), tables
    rows = [row for table in tables for row in table.splitlines()[1:]]
    assert len(rows) == len(expected), rows
    routes = {name: [] for name in land.crews}
    for row, (title, name, *start) in zip(rows, expected):
        route = check_way_out(land, row, title, name, *start)
        if title == "End":
            routes[name] = route
    assert leaves == routes, leaves


def expected_summary(land, dug_at, burned):
    lines = ["No digging is needed: the barriers already keep the fire from every place."]
    if dug_at:
        least = min(land.arrivals[cell] - time for cell, time in dug_at.items())
        lines = [
            f"Best line found: {len(dug_at) * land.meters:,} m ({cells(len(dug_at))}), "
            f"finished {clock(max(dug_at.values()))} after ignition.",
            f"Least margin: {clock(least)}, where {clock(land.margin)} is required.",
        ]
    hectares = Decimal(len(burned) * land.meters**2) / 10_000
    lines.append(f"Area given up: {hectares:,f} ha ({cells(len(burned))}).")
    if dug_at and land.protected.isdisjoint(land.arrivals):
        lines.append(
            "The barriers already keep the fire from every place, so the line only saves ground."
        )
    if burned & land.edge:
        lines.append("Warning: the fire reaches the map's edge, and nothing beyond it is counted.")
    return lines


def cut_off_warning(land, name):
    crew = land.crews[name]
    if land.zones and not land.way_out(crew, *start_of(crew)):
        return f"Warning: {name} has no way out from its start."


def walk_back_warning(land, name, end):
    crew = land.crews[name]
    if wanted := crew.get("return_to"):
        _, zone = land.way_back(crew, *end)
        if zone != wanted:
            return f"Warning: {name} can't get back to {wanted} safely, and ends in {zone}."


def idle_warning(land, name, burned):
    start = point(land.crews[name]["at"])
    if any(cell in burned for cell in land.threats(start)):
        position = "on" if start in burned else "beside"
        return f"Warning: {name} has no work, and is left {position} ground that's given up."


def warnings_with_line(land, stretches, burned):
    if land.zones:
        warnings = [
            cut_off_warning(land, name) or walk_back_warning(land, name, end)
            for name, end in ends_of_work(land, stretches).items()
        ]
    else:
        working = {name for name, _, _ in stretches}
        warnings = [idle_warning(land, name, burned) for name in land.crews if name not in working]
    return [warning for warning in warnings if warning]


def warnings_without_line(land):
    return [warning for name in land.crews if (warning := cut_off_warning(land, name))]


NAMES = [
    "".join(letters)
    for length in (1, 2, 3)
    for letters in itertools.product(string.ascii_uppercase, repeat=length)
]


def expected_picture(land, stretches, burned):
    symbols = land.ground | {cell: ":" if cell in burned else "." for cell in land.fuel}
    symbols |= dict.fromkeys(land.zone_cells, "+")
    symbols |= {point(crew["at"]): "@" for crew in land.scenario["crews"]}
    symbols |= {cell: "#" for cell in land.protected if cell in land.fuel}
    symbols |= {cell: NAMES[n] for n, (_, _, digs) in enumerate(stretches) for cell in digs}
    symbols[land.ignition] = "*"
    widest, gutter = max(map(len, symbols.values())), len(str(land.height - 1))
    rows = [[" " * gutter] + [str(x).ljust(5 * widest + 4) for x in range(0, land.width, 5)]] + [
        [str(y).rjust(gutter)] + [symbols[x, y].ljust(widest) for x in range(land.width)]
        for y in range(land.height)
    ]
    return [" ".join(row).rstrip() for row in rows]


def expected_row(land, number, name, start, digs):
    first, last = list(digs)[0], list(digs)[-1]
    tightest = min(digs, key=lambda cell: land.arrivals[cell] - digs[cell])
    dug, fire = digs[tightest], land.arrivals[tightest]
    return [
        NAMES[number], name, label(first), label(last), f"{len(digs) * land.meters:,}", "m",
        clock(start), clock(digs[last]), label(tightest), clock(dug), clock(fire), clock(fire - dug),
    ]


def check_plan(land, summary, picture, legend, *tables):
    stretches, leaves = follow_steps(land, tables[-1])
    dug_at = {cell: time for _, _, digs in stretches for cell, time in digs.items()}
    burned = set(land.burn(dug_at))
    assert len(dug_at) == tables[-1].split().count("dig"), "a cell is dug twice"
    assert not land.protected & (burned | dug_at.keys()), "a place is burned or dug"
    kept = land.fuel.keys() - burned - dug_at.keys()
    assert all(kept.intersection(around(cell)) for cell in dug_at), "a cell shields no fuel"

    warnings = warnings_with_line(land, stretches, burned)
    assert summary.splitlines() == expected_summary(land, dug_at, burned) + warnings, summary
    assert picture.splitlines() == expected_picture(land, stretches, burned), picture
    assert legend.endswith("~ water   + safety zone" if land.zones else "~ water"), legend
    rows = [row.split() for row in tables[0].splitlines()[1:]] if stretches else []
    assert rows == [expected_row(land, n, *stretch) for n, stretch in enumerate(stretches)], rows
    check_ways_out(land, tables[1 if stretches else 0:-1], stretches, leaves)
    return "line" if dug_at else "no digging"


def check_refusal(land, text):
    assert not land.protected.isdisjoint(land.arrivals), "the barriers are enough"
    lines = text.splitlines()
    proviso = " with a way out" if land.zones else ""
    warnings = warnings_without_line(land)
    if text.startswith("No line qualifies among those tried"):
        assert lines[1].endswith(f"too late to dig{proviso}.") and lines[2:] == warnings, text
        return "not found"
    assert lines[1].endswith(f"dug in time{proviso}.") and lines[3:] == warnings, text
    name = re.match(
        "No line qualifies, and none is possible.\n"
        "The fire has a path to (.+) on which every cell is either protected or can't be dug in time.",
        text,
    )
    diggable = set().union(*map(land.diggable_by, land.scenario["crews"])) - land.protected
    assert not land.places[name[1]].isdisjoint(land.burn(diggable)), f"there's no such path: {text}"
    return "impossible"


def run(scenario, **options):
    return subprocess.run(
        [os.environ["PROGRAM"], "-", "--steps", "--arrivals"],
        input=json.dumps(scenario), stdout=subprocess.PIPE, text=True, **options,
    )


def check(scenario, finished):
    """Checks a finished run, and returns the kind of answer that it gave."""
    assert finished.returncode in (0, 1), f"exit code {finished.returncode}"
    land = Landscape(scenario)
    *parts, arrival_table = finished.stdout.split("\n\n")
    check_arrivals(land, arrival_table)
    check_fire_drift(land)
    return check_refusal(land, *parts) if finished.returncode else check_plan(land, *parts)


def apart_from_leaving(output):
    """The words of each line, other than those about the walks that crews leave by."""
    leaving = r"End  |\S+ +leave  |Warning: \S+ can't get back"
    return [line.split() for line in output.splitlines() if not re.match(leaving, line)]


def check_returns(scenario, plain):
    """Runs and checks a scenario with `return_to`, given the finished run of it without any."""
    finished = run(scenario)
    check(scenario, finished)
    assert finished.returncode == plain.returncode, "return_to changed the exit code"
    assert apart_from_leaving(finished.stdout) == apart_from_leaving(plain.stdout), finished.stdout
    assert finished.returncode == 0 or finished.stdout == plain.stdout, finished.stdout
    if "can't get back" in finished.stdout:
        return "can't get back"
    return "same walks" if finished.stdout == plain.stdout else "other walks"
