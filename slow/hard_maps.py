#!/usr/bin/env python3
"""Times the program on hard maps, for README.md: PROGRAM=out/fireline slow/hard_maps.py [SIDE]

On a side of over 100, checking an answer takes far longer than finding it.
"""
import pathlib
import random
import sys

sys.path.insert(0, str(pathlib.Path(__file__).parent.parent / "test"))
from maps import ring_map, town_map
from timing import check_in_time

side = int(sys.argv[1]) if len(sys.argv) > 1 else 100
rng = random.Random(0)
for crew_count in (20, 10, 6, 3):
    for has_ring in (True, False):
        # The crews can only just keep up, which is when the search tries the most lines.
        spread = rng.choice([1, 2, 3])
        dig = rng.randint(350, 450) * spread // crew_count
        scenario = (ring_map if has_ring else town_map)(side, crew_count, dig, spread)
        print(f"{crew_count} crews dig {dig}, spread {spread}, ring {has_ring}: ", end="")
        check_in_time(scenario, limit=90 * (side / 100) ** 3)
