"""Maps on which the fire nearly outruns the crews, and a check on how long the program takes."""
import re
import resource
import time

from answer_check import check, run

# The processor time that `slowness` took on the machine where README.md's times were measured.
USUAL_SECONDS = 1.0


def hard_map(side, crew_count, dig, spread):
    """Open fuel with a road along the south. The crews have to ring a fire in the middle."""
    base = {"x": 0, "y": side - 1}
    return {
        "cell_meters": 30,
        "safety_margin_minutes": 10,
        "wind": {"km_per_hour": 0, "from_degrees": 270},
        "fuels": [{"name": "g", "symbol": "g", "meters_per_minute": spread}],
        "map": ["g" * side] * (side - 1) + ["=" * side],
        "ignition": {"x": side // 2, "y": side // 2},
        "places": [],
        "protect_edge": True,
        "safety_zones": [{"name": "Base", "at": base}],
        "crews": [
            {"name": f"Crew{n}", "at": base, "ready_minutes": 20, "dig_meters_per_hour": {"g": dig}}
            for n in range(crew_count)
        ],
    }


def slowness():
    """How many times slower this machine is than that one, if it's slower at all."""
    began = time.process_time()
    sum(n * n % 7 for n in range(15_000_000))
    return max(1, (time.process_time() - began) / USUAL_SECONDS)


def check_in_time(scenario, limit):
    """Runs and checks a scenario, and returns how many cells it gives up, or None with no line.

    The limit is in seconds on all cores together, which other busy programs hardly change.
    """
    began, used = time.monotonic(), resource.getrusage(resource.RUSAGE_CHILDREN).ru_utime
    finished = run(scenario)
    used = resource.getrusage(resource.RUSAGE_CHILDREN).ru_utime - used
    print(f"{time.monotonic() - began:.0f} s, and {used:.0f} s of processor time", flush=True)
    check(scenario, finished)
    assert used <= limit * slowness(), f"it took {used:.0f} s of processor time, and not {limit:.0f}"
    area = re.search(r"ha \(([\d,]+) cell", finished.stdout)
    return area and int(area[1].replace(",", ""))
