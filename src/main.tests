// These tests run the real main on a simulated machine.
import server/scenarios { CommandResult, run_command }

// Fire crosses a cell in 10 minutes. The crew walks one in a minute, and digs one in 6.
const valley = `
  {
    "cell_meters": 60,
    "fuels": [{"name": "grass", "symbol": "g", "meters_per_minute": 6}],
    "map": ["ggggggg", "ggggggg", "^^^^^^^"],
    "wind": {"km_per_hour": 0, "from_degrees": 0},
    "ignition": {"x": 0, "y": 0},
    "places": [{"name": "Farm", "at": {"x": 6, "y": 0}}],
    "crews": [{"name": "Alpha", "at": {"x": 5, "y": 0}, "walk_meters_per_hour": 3600,
      "dig_meters_per_hour": {"grass": 600}}],
    "safety_margin_minutes": 5
  }
  `

fn with_tool(scene: fn()) {
  scenarios.run(main, autostart: false, files: [("valley", valley)], scene)
}

test "arrival times are printed" with scenarios {
  expected = """
    Minutes until the fire arrives, if nobody digs (- is never):
    y\\x   0   1   2   3   4   5   6
      0   0  10  20  30  40  50  60
      1  10  14  24  34  44  54  64
      2   -   -   -   -   -   -   -

    """
  with_tool(() => {
    expect run_command("valley") == CommandResult { stdout: expected }
  })
}

test "input that can't be used exits with 2" with scenarios {
  with_tool(() => {
    expect run_command("x")
      == CommandResult { exit_code: 2, stderr: "fireline: \"x\": no such file or folder\n" }
    expect run_command("-", input: "\{}")
      == CommandResult { exit_code: 2, stderr: "fireline: \"cell_meters\": is needed\n" }
  })
}
