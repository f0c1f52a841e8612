// These tests run the real main on a simulated machine.
import server/scenarios { CommandResult, run_command }
import ./exercises { Crew, Exercise, at, brush, digs, farm, grass, west_wind }

// Gives the command an exercise on standard input.
pub fn run(exercise: Exercise, options: Str = "") -> CommandResult {
  var answer = CommandResult {}
  with_tool(() => { answer = run_command("- {options}", input: exercise.json()) })
  answer
}

// Fire crosses a cell in 10 minutes. The crew walks one in a minute, and digs one in 6.
const valley = `
  {
    "cell_meters": 60,
    "fuels": [{"name": "grass", "symbol": "g", "meters_per_minute": 6}],
    "map": ["ggggggg", "ggggggg", "^^^^^^^"],
    "wind": {"km_per_hour": 0, "from_degrees": 0},
    "ignition": {"x": 0, "y": 0},
    "places": [{"name": "Farm", "at": {"x": 6, "y": 0}}],
    "crews": [{"name": "Alpha", "at": {"x": 5, "y": 0}, "walk_meters_per_hour": 3600,
      "dig_meters_per_hour": {"grass": 600}}],
    "safety_margin_minutes": 5
  }
  `

fn with_tool(scene: fn()) {
  scenarios.run(main, autostart: false, files: [("valley", valley)], scene)
}

// The fire would reach column 1 before a crew could dig it. In column 2, the crew arrives after 3
// minutes and digs until minute 9, then walks on and digs until minute 16.
const valley_answer = """
  Best line found: 120 m (2 cells), finished 0:16:00 after ignition.
  Least margin: 0:08:08, where 0:05:00 is required.
  Area given up: 1.44 ha (4 cells).
  Warning: the fire reaches the map's edge, and nothing beyond it is counted.

    0         5
  0 * : A . . @ #
  1 : : A . . . .
  2 ^ ^ ^ ^ ^ ^ ^

  * ignition   : given up   A-Z line   # protected   @ crew's start
  . fuel kept   = road   ^ rock   ~ water

     Crew   From   To     Length    Start   Finish  Tightest   Dug by  Fire at   Margin
  A  Alpha  (2,0)  (2,1)   120 m  0:03:00  0:16:00     (2,1)  0:16:00  0:24:08  0:08:08

  """

test "the line, the area and each stretch's margin are printed" with scenarios {
  with_tool(() => {
    expect run_command("valley") == CommandResult { stdout: valley_answer }
  })
}

test "when no line qualifies the answer says so, and exits with 1" with scenarios {
  with_tool(() => {
    expect run_command("-", input: valley.replace(`minutes": 5`, `minutes": 60`)) == CommandResult {
      exit_code: 1,
      stdout: "No line qualifies, and none is possible.\n"
        + "The fire has a path to Farm on which every cell is either protected or can't be dug in time.\n"
        + "That goes by the fire's arrival if nobody digs, with no credit for delaying it.\n",
    }

    expect run_command("-", input: valley.replace(`minutes": 5`, `minutes": 43`)) == CommandResult {
      exit_code: 1,
      stdout: "No line qualifies among those tried, though one that wasn't tried might.\n"
        + "The closest left 1 of its 2 cells too late to dig.\n",
    }
  })
}

// The fire is 10 minutes from the farm, where the crew could dig its own cell in 6 seconds.
test "the crews aren't called too slow for a cell that's only protected" with scenarios {
  strip = Strip { cell_meters: 1, length: 2, meters_per_minute: 0.1, place: 1, crew: 1 }
  with_tool(() => {
    answer = run_command("-", input: strip.json())
    expect answer.exit_code == 1
    expect answer.stdout.contains("on which every cell is either protected or can't be dug in time")
  })
}

test "the answer says when the barriers are enough" with scenarios {
  with_tool(() => {
    expect run_command("-", input: valley.replace("ggggggg", "g=ggggg")).stdout
      .starts_with("No digging is needed")
    expect run_command("-", input: valley.replace("ggggggg", "gggg=gg")).stdout
      .contains("so the line only saves ground")
  })
}

test "arrival times are printed on request" with scenarios {
  expected = """
    Minutes until the fire arrives, if nobody digs (- is never):
    y\\x   0   1   2   3   4   5   6
      0   0  10  20  30  40  50  60
      1  10  14  24  34  44  54  64
      2   -   -   -   -   -   -   -

    """
  with_tool(() => {
    expect run_command("valley --arrivals")
      == CommandResult { stdout: "{valley_answer}\n{expected}" }
  })
}

test "wind and slopes are read from a named file, and show in the arrival times" with scenarios {
  canyon = Exercise {
    map: ["gggbgg^", "^^gg^^^", "======="],
    slopes: ["0 0 20E 20E 0 0 0", "0 0 10NE 30S 0 0 0", "0 0 0 0 0 0 0"],
    fuels: [grass(1.0), brush(0.5)],
    wind: west_wind(5),
    ignition: at(0, 0),
    places: [farm(5, 0)],
    crews: [
      Crew {
        name: "Alpha",
        at: at(5, 2),
        ready_minutes: 25,
        dig_meters_per_hour: digs(grass: 200, brush: 80),
      },
    ],
  }

  stdout = """
    Best line found: 30 m (1 cell), finished 0:35:48 after ignition.
    Least margin: 0:13:22, where 0:10:00 is required.
    Area given up: 0.54 ha (6 cells).
    Warning: the fire reaches the map's edge, and nothing beyond it is counted.

      0         5
    0 * : : : A # ^
    1 ^ ^ : : ^ ^ ^
    2 = = = = = @ =

    * ignition   : given up   A-Z line   # protected   @ crew's start
    . fuel kept   = road   ^ rock   ~ water

       Crew   From   To     Length    Start   Finish  Tightest   Dug by  Fire at   Margin
    A  Alpha  (4,0)  (4,0)    30 m  0:26:48  0:35:48     (4,0)  0:35:48  0:49:10  0:13:22

    Minutes until the fire arrives, if nobody digs (- is never):
    y\\x  0   1   2   3   4   5  6
      0  0  13  23  35  49  62  -
      1  -   -  35  37   -   -  -
      2  -   -   -   -   -   -  -

    """
  with_tool(() => {
    scenarios.write_file("canyon.json", canyon.json())
    expect run_command("canyon.json --arrivals") == CommandResult { stdout }
  })
}

test "a crew with no digging rate for a fuel is refused" with scenarios {
  exercise = Exercise {
    map: ["gbg"],
    fuels: [grass(1.0), brush(0.5)],
    ignition: at(0, 0),
    places: [farm(2, 0)],
    crews: [Crew { name: "Alpha", at: at(2, 0), ready_minutes: 0 }],
  }

  expect run(exercise)
    == CommandResult { exit_code: 2, stderr: "fireline: Alpha has no digging rate for brush\n" }
}

test "input that can't be used exits with 2" with scenarios {
  with_tool(() => {
    expect run_command("x")
      == CommandResult { exit_code: 2, stderr: "fireline: \"x\": no such file or folder\n" }
    expect run_command("-", input: "\{}")
      == CommandResult { exit_code: 2, stderr: "fireline: \"cell_meters\": is needed\n" }
  })
}

test "each step is printed on request" with scenarios {
  expected = """
    Crew   Step  Cell   Done by  Fire at   Margin
    Alpha  walk  (4,0)  0:01:00  0:40:00  0:39:00
    Alpha  walk  (3,0)  0:02:00  0:30:00  0:28:00
    Alpha  walk  (2,0)  0:03:00  0:20:00  0:17:00
    Alpha  dig   (2,0)  0:09:00  0:20:00  0:11:00
    Alpha  walk  (2,1)  0:10:00  0:24:08  0:14:08
    Alpha  dig   (2,1)  0:16:00  0:24:08  0:08:08

    """
  with_tool(() => {
    expect run_command("valley --steps") == CommandResult { stdout: "{valley_answer}\n{expected}" }
  })
}

// A map of one row of grass, which is lit at its west end. The safety margin is a minute.
data Strip {
  cell_meters: Int,
  length: Int,
  meters_per_minute: F64,
  west_wind: Int = 0,
  place: Int,
  crew: Int,
}

fn Strip.json(self) -> Text {
  """
    \{
      "cell_meters": {@cell_meters},
      "fuels": [\{"name": "grass", "symbol": "g", "meters_per_minute": {@meters_per_minute}}],
      "map": ["{"g".repeat(@length)}"],
      "wind": \{"km_per_hour": {@west_wind}, "from_degrees": 270},
      "ignition": \{"x": 0, "y": 0},
      "places": [\{"name": "Farm", "at": \{"x": {@place}, "y": 0}}],
      "crews": [\{"name": "Alpha", "at": \{"x": {@crew}, "y": 0},
        "dig_meters_per_hour": \{"grass": 600}}],
      "safety_margin_minutes": 1
    }
    """
}

// The head runs at 320 m a minute, so it takes over 6 minutes to get to the far end.
test "a fire that crosses a cell in under two seconds still takes time" with scenarios {
  strip = Strip {
    cell_meters: 10,
    length: 200,
    meters_per_minute: 20.0,
    west_wind: 30,
    place: 199,
    crew: 198,
  }

  with_tool(() => {
    answer = run_command("- --arrivals", input: strip.json())
    expect answer.stdout.words().list().last() == "6"
    expect answer.exit_code == 0
  })
}

// The crew walks 300 m in 6 minutes, and digs for 6 seconds. The fire gets there in 10 minutes.
test "a crew keeps its pace over many small cells" with scenarios {
  strip = Strip { cell_meters: 1, length: 302, meters_per_minute: 0.1, place: 2, crew: 301 }
  with_tool(() => {
    expect run_command("-", input: strip.json()).stdout
      .starts_with("Best line found: 1 m (1 cell), finished 0:06:06 after ignition.")
  })
}

// ## Ways out
// With no wind, fire crosses a cell of grass in 30 minutes, and one of brush in an hour.
const calm_day = `
  "cell_meters": 30,
  "safety_margin_minutes": 10,
  "wind": {"km_per_hour": 0, "from_degrees": 0},
  "fuels": [
    {"name": "grass", "symbol": "g", "meters_per_minute": 1},
    {"name": "brush", "symbol": "b", "meters_per_minute": 0.5}
  ]
  `

fn expect_answer(args: Str, fields: Str, expected: CommandResult) {
  with_tool(() => {
    expect run_command(args, input: "\{{calm_day}, {fields}}") == expected
  })
}

test "a zone with a cell of fuel is refused" with scenarios {
  fields = `
    "ignition": {"x": 1, "y": 1},
    "places": [{"name": "Farm", "at": {"x": 7, "y": 1}}],
    "crews": [
      {"name": "Alpha", "at": {"x": 5, "y": 3}, "ready_minutes": 31,
        "dig_meters_per_hour": {"grass": 200, "brush": 80}}
    ],
    "map": ["^^^^^^^^", "^ggg~ggg", "^ggggggg", "========"],
    "safety_zones": [{"name": "Meadow", "at": {"x": 6, "y": 2}, "height": 2}]
    `
  expect_answer("-", fields, CommandResult {
    exit_code: 2,
    stderr: "fireline: Meadow has a cell at (6,2) that isn't road or rock\n",
  })
}

// ## Going back to a zone
// A road runs east from the only gap in the water. Fire crosses a cell of grass in an hour.
fn lakeside(crews: [Str], zones: Str = trailhead_zones) -> Text {
  fields = `
    "cell_meters": 30,
    "safety_margin_minutes": 10,
    "wind": {"km_per_hour": 0, "from_degrees": 0},
    "ignition": {"x": 1, "y": 1},
    "places": [{"name": "Farm", "at": {"x": 5, "y": 1}}],
    "fuels": [{"name": "grass", "symbol": "g", "meters_per_minute": 0.5}],
    "map": ["^^^^^^~~~~", "^ggggg~~~~", "~~~=~~~~~~", "~~~======="]
    `
  entries = crews.map(crew => "\{{crew}, \"dig_meters_per_hour\": \{\"grass\": 200}}").join(", ")
  "\{{fields}, \"crews\": [{entries}]{if zones.is_empty() { "" } else { ", " }}{zones}}"
}

const trailhead_zones = `
  "safety_zones": [
    {"name": "Helispot", "at": {"x": 4, "y": 3}},
    {"name": "Trailhead", "at": {"x": 8, "y": 3}, "width": 2}
  ]
  `

const alpha_at_trailhead =
  `"name": "Alpha", "at": {"x": 9, "y": 3}, "ready_minutes": 20, "return_to": "Trailhead"`

test "a crew can't return to a place, or to a zone when there are none" with scenarios {
  bravo = `"name": "Bravo", "at": {"x": 9, "y": 3}, "ready_minutes": 20, "return_to": "Farm"`
  with_tool(() => {
    expect run_command("-", input: lakeside([alpha_at_trailhead, bravo])) == CommandResult {
      exit_code: 2,
      stderr: "fireline: Bravo is to return to \"Farm\", which isn't the name of a safety zone\n",
    }

    expect run_command("-", input: lakeside([alpha_at_trailhead], "")) == CommandResult {
      exit_code: 2,
      stderr: "fireline: Alpha is to return to \"Trailhead\", which isn't the name of a safety zone\n",
    }
  })
}

fn expect_result(args: Str, input: Str, expected: CommandResult) {
  with_tool(() => { expect run_command(args, input: input) == expected })
}

// ## Short lines
// A calm scenario with 30 m cells, and a fuel called g.
fn one_fuel(meters_per_minute: Int, fields: Str, margin_minutes: Int = 10) -> Text {
  """
    \{
      "cell_meters": 30,
      "safety_margin_minutes": {margin_minutes},
      "wind": \{"km_per_hour": 0, "from_degrees": 270},
      "fuels": [\{"name": "g", "symbol": "g", "meters_per_minute": {meters_per_minute}}],
      {fields}
    }
    """
}

test "two crews each close their own gap, though one could get to either first" with scenarios {
  fields = `
    "ignition": {"x": 4, "y": 0},
    "places": [{"name": "Town", "at": {"x": 0, "y": 2}, "width": 9}],
    "crews": [
      {"name": "West", "at": {"x": 0, "y": 2}, "ready_minutes": 20,
        "dig_meters_per_hour": {"g": 200}},
      {"name": "East", "at": {"x": 8, "y": 2}, "ready_minutes": 10,
        "dig_meters_per_hour": {"g": 200}}
    ],
    "map": ["ggggggggg", "g^^^^^^^g", "ggggggggg"]
    `
  stdout = """
    Best line found: 60 m (2 cells), finished 0:29:36 after ignition.
    Least margin: 0:14:32, where 0:10:00 is required.
    Area given up: 0.81 ha (9 cells).
    Warning: the fire reaches the map's edge, and nothing beyond it is counted.

      0         5
    0 : : : : * : : : :
    1 A ^ ^ ^ ^ ^ ^ ^ B
    2 # # # # # # # # #

    * ignition   : given up   A-Z line   # protected   @ crew's start
    . fuel kept   = road   ^ rock   ~ water

       Crew  From   To     Length    Start   Finish  Tightest   Dug by  Fire at   Margin
    A  West  (0,1)  (0,1)    30 m  0:20:36  0:29:36     (0,1)  0:29:36  0:44:08  0:14:32
    B  East  (8,1)  (8,1)    30 m  0:10:36  0:19:36     (8,1)  0:19:36  0:44:08  0:24:32

    """
  expect_result("-", one_fuel(3, fields), CommandResult { stdout })
}

test "a crew digs both cells of a gap, and the slower one stays out of it" with scenarios {
  fields = `
    "ignition": {"x": 4, "y": 0},
    "places": [{"name": "Town", "at": {"x": 0, "y": 2}, "width": 10}],
    "crews": [
      {"name": "Alpha", "at": {"x": 3, "y": 3}, "ready_minutes": 30,
        "dig_meters_per_hour": {"g": 60}},
      {"name": "Bravo", "at": {"x": 7, "y": 3}, "ready_minutes": 10,
        "dig_meters_per_hour": {"g": 120}}
    ],
    "map": ["gggggggggg", "^^^^^^^^gg", "gggggggggg", "=========="],
    "safety_zones": [{"name": "Base", "at": {"x": 5, "y": 3}}]
    `
  stdout = """
    Best line found: 60 m (2 cells), finished 0:42:09 after ignition.
    Least margin: 0:11:58, where 0:10:00 is required.
    Area given up: 0.9 ha (10 cells).
    Warning: the fire reaches the map's edge, and nothing beyond it is counted.

      0         5
    0 : : : : * : : : : :
    1 ^ ^ ^ ^ ^ ^ ^ ^ A A
    2 # # # # # # # # # #
    3 = = = @ = + = @ = =

    * ignition   : given up   A-Z line   # protected   @ crew's start
    . fuel kept   = road   ^ rock   ~ water   + safety zone

       Crew   From   To     Length    Start   Finish  Tightest   Dug by  Fire at   Margin
    A  Bravo  (8,1)  (9,1)    60 m  0:11:33  0:42:09     (9,1)  0:42:09  0:54:08  0:11:58

    Way out  Crew   From   Zone  Sets out     Walk  Route
    A        Bravo  (9,1)  Base   0:42:09  0:03:21  1S 3W 1S 1W
    End      Alpha  (3,3)  Base   0:30:00  0:00:43  2E
    End      Bravo  (9,1)  Base   0:42:09  0:03:21  1S 3W 1S 1W

    """
  expect_result("-", one_fuel(3, fields), CommandResult { stdout })
}

test "a crew closes the gap that the fire gets to first, and then walks back" with scenarios {
  fields = `
    "ignition": {"x": 7, "y": 0},
    "places": [{"name": "Town", "at": {"x": 0, "y": 2}, "width": 10}],
    "crews": [
      {"name": "Alpha", "at": {"x": 0, "y": 3}, "ready_minutes": 10,
        "dig_meters_per_hour": {"g": 120}}
    ],
    "map": ["gggggggggg", "gg^g^^^^^^", "gggggggggg", "=========="]
    `
  stdout = """
    Best line found: 90 m (3 cells), finished 0:59:04 after ignition.
    Least margin: 0:15:03, where 0:10:00 is required.
    Area given up: 0.9 ha (10 cells).
    Warning: the fire reaches the map's edge, and nothing beyond it is counted.

      0         5
    0 : : : : : : : * : :
    1 B B ^ A ^ ^ ^ ^ ^ ^
    2 # # # # # # # # # #
    3 @ = = = = = = = = =

    * ignition   : given up   A-Z line   # protected   @ crew's start
    . fuel kept   = road   ^ rock   ~ water

       Crew   From   To     Length    Start   Finish  Tightest   Dug by  Fire at   Margin
    A  Alpha  (3,1)  (3,1)    30 m  0:12:16  0:27:16     (3,1)  0:27:16  0:44:08  0:16:51
    B  Alpha  (1,1)  (0,1)    60 m  0:28:28  0:59:04     (0,1)  0:59:04  1:14:08  0:15:03

    """
  expect_result("-", one_fuel(3, fields), CommandResult { stdout })
}

test "a ridge's four gaps are closed at every margin that leaves time for it" with scenarios {
  fields = `
    "ignition": {"x": 22, "y": 0},
    "places": [{"name": "Town", "at": {"x": 0, "y": 3}, "width": 27}],
    "crews": [
      {"name": "Alpha", "at": {"x": 9, "y": 4}, "ready_minutes": 10,
        "dig_meters_per_hour": {"g": 60}}
    ],
    "map": [
      "ggggggggggggggggggggggggggg",
      "ggggggggggggggggggggggggggg",
      "^^^^^^^^^^g^g^^^^^^^g^^^^^g",
      "ggggggggggggggggggggggggggg",
      "==========================="
    ]
    `
  input = one_fuel(1, fields, margin_minutes: each(0, 5, 10, 15, 20, 25))
  with_tool(() => {
    expect run_command("-", input: input).stdout.starts_with("Best line found")
  })
}

// ## Many stretches
// Strips of timber cross a lake. Each has its own crew, on a pad of road that may be a zone.
fn lake_crossings(count: Int, has_zones: Bool) -> Text {
  width = 2 * count - 1
  (timber, pads) = ("t~".repeat(count)[..width], "=~".repeat(count)[..width])
  at = List.filled_by(count, n => "{n + 1}\", \"at\": \{\"x\": {2 * n}, \"y\": 3}")
  work = `"ready_minutes": 20, "dig_meters_per_hour": {"g": 200, "t": 200}`
  zones = if has_zones { at.map(pad => "\{\"name\": \"Pad {pad}}").join(", ") } else { "" }
  """
    \{
      "cell_meters": 30,
      "safety_margin_minutes": 10,
      "wind": \{"km_per_hour": 0, "from_degrees": 270},
      "ignition": \{"x": {count - 1}, "y": 0},
      "places": [\{"name": "Town", "at": \{"x": 0, "y": 2}, "width": {width}}],
      "fuels": [
        \{"name": "g", "symbol": "g", "meters_per_minute": 100},
        \{"name": "t", "symbol": "t", "meters_per_minute": 0.2}
      ],
      "crews": [{at.map(pad => "\{\"name\": \"Crew {pad}, {work}}").join(", ")}],
      "map": ["{"g".repeat(width)}", "{timber}", "{timber}", "{pads}"],
      "safety_zones": [{zones}]
    }
    """
}

const answer_with_26: [u8] = embed "golden/26_stretches.txt"
const answer_with_28: [u8] = embed "golden/28_stretches.txt"

test "up to 26 stretches each have one letter" with scenarios {
  stdout = answer_with_26.utf8_lossy()
  expect_result("-", lake_crossings(26, has_zones: false), CommandResult { stdout })
}

test "after Z come AA and AB, on a wider map and in both tables" with scenarios {
  stdout = answer_with_28.utf8_lossy()
  expect_result("-", lake_crossings(28, has_zones: true), CommandResult { stdout })
}
