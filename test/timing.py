"""A check on how long the program takes."""
import re
import resource
import time

from answer_check import check, run

# The processor time that `slowness` took on the machine where README.md's times were measured.
USUAL_SECONDS = 1.0


def slowness():
    """How many times slower this machine is than that one, if it's slower at all."""
    began = time.process_time()
    sum(n * n % 7 for n in range(15_000_000))
    return max(1, (time.process_time() - began) / USUAL_SECONDS)


def check_in_time(scenario, limit):
    """Runs and checks a scenario, and returns how many cells it gives up, or None with no line.

    The limit is in seconds on all cores together, which other busy programs hardly change.
    """
    began, used = time.monotonic(), resource.getrusage(resource.RUSAGE_CHILDREN).ru_utime
    finished = run(scenario)
    used = resource.getrusage(resource.RUSAGE_CHILDREN).ru_utime - used
    print(f"{time.monotonic() - began:.0f} s, and {used:.0f} s of processor time", flush=True)
    check(scenario, finished)
    assert used <= limit * slowness(), f"it took {used:.0f} s of processor time, and not {limit:.0f}"
    area = re.search(r"ha \(([\d,]+) cell", finished.stdout)
    return area and int(area[1].replace(",", ""))
