#!/usr/bin/env python3
"""Twenty slow crews ring a fire on a 100 by 100 map. Finding their line mustn't take long."""
from maps import ring_map
from timing import check_in_time

assert check_in_time(ring_map(100, crew_count=20, dig=60, spread=3), limit=90) <= 2250
