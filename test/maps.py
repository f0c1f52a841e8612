"""Scenarios for the scripts that time the program."""


def calm_day(spread, crew_count, dig, base):
    """All but the land: one fuel, g, with no wind, and identical crews that start at the base."""
    return {
        "cell_meters": 30,
        "safety_margin_minutes": 10,
        "wind": {"km_per_hour": 0, "from_degrees": 270},
        "fuels": [{"name": "g", "symbol": "g", "meters_per_minute": spread}],
        "crews": [
            {"name": f"Crew{n}", "at": base, "ready_minutes": 20, "dig_meters_per_hour": {"g": dig}}
            for n in range(crew_count)
        ],
    }


def open_ground(side, crew_count, dig, spread):
    """Open fuel with a road along the south, at whose west end the crews start."""
    return calm_day(spread, crew_count, dig, base={"x": 0, "y": side - 1}) | {
        "map": ["g" * side] * (side - 1) + ["=" * side],
    }


def ring_map(side, crew_count, dig, spread):
    """The crews have to ring a fire in the middle of open ground, and their base is a zone."""
    return open_ground(side, crew_count, dig, spread) | {
        "ignition": {"x": side // 2, "y": side // 2},
        "places": [],
        "protect_edge": True,
        "safety_zones": [{"name": "Base", "at": {"x": 0, "y": side - 1}}],
    }


def town_map(side, crew_count, dig, spread):
    """The wind drives a fire across open ground, toward a town in the east."""
    return open_ground(side, crew_count, dig, spread) | {
        "wind": {"km_per_hour": 5, "from_degrees": 270},
        "ignition": {"x": side // 3, "y": side // 2},
        "places": [{"name": "Town", "at": {"x": side - 3, "y": side // 2}}],
    }
