// These tests run the real main on a simulated machine.
import server/scenarios { CommandResult, run_command }
import ./exercises { Crew, Exercise, at, brush, digs, farm, grass, west_wind }

// Gives the command an exercise on standard input.
pub fn run(exercise: Exercise, options: Str = "") -> CommandResult {
  var answer = CommandResult {}
  with_tool(() => { answer = run_command("- {options}", input: exercise.json()) })
  answer
}

// Fire crosses a cell in 10 minutes. The crew walks one in a minute, and digs one in 6.
const valley = `
  {
    "cell_meters": 60,
    "fuels": [{"name": "grass", "symbol": "g", "meters_per_minute": 6}],
    "map": ["ggggggg", "ggggggg", "^^^^^^^"],
    "wind": {"km_per_hour": 0, "from_degrees": 0},
    "ignition": {"x": 0, "y": 0},
    "places": [{"name": "Farm", "at": {"x": 6, "y": 0}}],
    "crews": [{"name": "Alpha", "at": {"x": 5, "y": 0}, "walk_meters_per_hour": 3600,
      "dig_meters_per_hour": {"grass": 600}}],
    "safety_margin_minutes": 5
  }
  `

fn with_tool(scene: fn()) {
  scenarios.run(main, autostart: false, files: [("valley", valley)], scene)
}

// The fire would reach column 1 before a crew could dig it. In column 2, the crew arrives after 3
// minutes and digs until minute 9, then walks on and digs until minute 16.
const valley_answer = """
  Best line found: 120 m (2 cells), finished 0:16:00 after ignition.
  Least margin: 0:08:08, where 0:05:00 is required.
  Area given up: 1.44 ha (4 cells).
  Warning: the fire reaches the map's edge, and nothing beyond it is counted.

    0         5
  0 * : A . . @ #
  1 : : A . . . .
  2 ^ ^ ^ ^ ^ ^ ^

  * ignition   : given up   A-Z line   # protected   @ crew's start
  . fuel kept   = road   ^ rock   ~ water

     Crew   From   To     Length    Start   Finish  Tightest   Dug by  Fire at   Margin
  A  Alpha  (2,0)  (2,1)   120 m  0:03:00  0:16:00     (2,1)  0:16:00  0:24:08  0:08:08

  """

test "the line, the area and each stretch's margin are printed" with scenarios {
  with_tool(() => {
    expect run_command("valley") == CommandResult { stdout: valley_answer }
  })
}

test "when no line qualifies the answer says so, and exits with 1" with scenarios {
  with_tool(() => {
    expect run_command("-", input: valley.replace(`minutes": 5`, `minutes": 60`)) == CommandResult {
      exit_code: 1,
      stdout: "No line qualifies, and none is possible.\n"
        + "The fire has a path to Farm on which every cell is either protected or can't be dug in time.\n"
        + "That goes by the fire's arrival if nobody digs, with no credit for delaying it.\n",
    }

    expect run_command("-", input: valley.replace(`minutes": 5`, `minutes": 43`)) == CommandResult {
      exit_code: 1,
      stdout: "No line qualifies among those tried, though one that wasn't tried might.\n"
        + "The closest left 1 of its 2 cells too late to dig.\n",
    }
  })
}

// The fire is 10 minutes from the farm, where the crew could dig its own cell in 6 seconds.
test "the crews aren't called too slow for a cell that's only protected" with scenarios {
  strip = Strip { cell_meters: 1, length: 2, meters_per_minute: 0.1, place: 1, crew: 1 }
  with_tool(() => {
    answer = run_command("-", input: strip.json())
    expect answer.exit_code == 1
    expect answer.stdout.contains("on which every cell is either protected or can't be dug in time")
  })
}

test "the answer says when the barriers are enough" with scenarios {
  with_tool(() => {
    expect run_command("-", input: valley.replace("ggggggg", "g=ggggg")).stdout
      .starts_with("No digging is needed")
    expect run_command("-", input: valley.replace("ggggggg", "gggg=gg")).stdout
      .contains("so the line only saves ground")
  })
}

test "arrival times are printed on request" with scenarios {
  expected = """
    Minutes until the fire arrives, if nobody digs (- is never):
    y\\x   0   1   2   3   4   5   6
      0   0  10  20  30  40  50  60
      1  10  14  24  34  44  54  64
      2   -   -   -   -   -   -   -

    """
  with_tool(() => {
    expect run_command("valley --arrivals")
      == CommandResult { stdout: "{valley_answer}\n{expected}" }
  })
}

test "wind and slopes are read from a named file, and show in the arrival times" with scenarios {
  canyon = Exercise {
    map: ["gggbgg^", "^^gg^^^", "======="],
    slopes: ["0 0 20E 20E 0 0 0", "0 0 10NE 30S 0 0 0", "0 0 0 0 0 0 0"],
    fuels: [grass(1.0), brush(0.5)],
    wind: west_wind(5),
    ignition: at(0, 0),
    places: [farm(5, 0)],
    crews: [
      Crew {
        name: "Alpha",
        at: at(5, 2),
        ready_minutes: 25,
        dig_meters_per_hour: digs(grass: 200, brush: 80),
      },
    ],
  }

  stdout = """
    Best line found: 30 m (1 cell), finished 0:35:48 after ignition.
    Least margin: 0:13:22, where 0:10:00 is required.
    Area given up: 0.54 ha (6 cells).
    Warning: the fire reaches the map's edge, and nothing beyond it is counted.

      0         5
    0 * : : : A # ^
    1 ^ ^ : : ^ ^ ^
    2 = = = = = @ =

    * ignition   : given up   A-Z line   # protected   @ crew's start
    . fuel kept   = road   ^ rock   ~ water

       Crew   From   To     Length    Start   Finish  Tightest   Dug by  Fire at   Margin
    A  Alpha  (4,0)  (4,0)    30 m  0:26:48  0:35:48     (4,0)  0:35:48  0:49:10  0:13:22

    Minutes until the fire arrives, if nobody digs (- is never):
    y\\x  0   1   2   3   4   5  6
      0  0  13  23  35  49  62  -
      1  -   -  35  37   -   -  -
      2  -   -   -   -   -   -  -

    """
  with_tool(() => {
    scenarios.write_file("canyon.json", canyon.json())
    expect run_command("canyon.json --arrivals") == CommandResult { stdout }
  })
}

test "a crew with no digging rate for a fuel is refused" with scenarios {
  exercise = Exercise {
    map: ["gbg"],
    fuels: [grass(1.0), brush(0.5)],
    ignition: at(0, 0),
    places: [farm(2, 0)],
    crews: [Crew { name: "Alpha", at: at(2, 0), ready_minutes: 0 }],
  }

  expect run(exercise)
    == CommandResult { exit_code: 2, stderr: "fireline: Alpha has no digging rate for brush\n" }
}

test "input that can't be used exits with 2" with scenarios {
  with_tool(() => {
    expect run_command("x")
      == CommandResult { exit_code: 2, stderr: "fireline: \"x\": no such file or folder\n" }
    expect run_command("-", input: "\{}")
      == CommandResult { exit_code: 2, stderr: "fireline: \"cell_meters\": is needed\n" }
  })
}

test "each step is printed on request" with scenarios {
  expected = """
    Crew   Step  Cell   Done by  Fire at   Margin
    Alpha  walk  (4,0)  0:01:00  0:40:00  0:39:00
    Alpha  walk  (3,0)  0:02:00  0:30:00  0:28:00
    Alpha  walk  (2,0)  0:03:00  0:20:00  0:17:00
    Alpha  dig   (2,0)  0:09:00  0:20:00  0:11:00
    Alpha  walk  (2,1)  0:10:00  0:24:08  0:14:08
    Alpha  dig   (2,1)  0:16:00  0:24:08  0:08:08

    """
  with_tool(() => {
    expect run_command("valley --steps") == CommandResult { stdout: "{valley_answer}\n{expected}" }
  })
}

// A map of one row of grass, which is lit at its west end. The safety margin is a minute.
data Strip {
  cell_meters: Int,
  length: Int,
  meters_per_minute: F64,
  west_wind: Int = 0,
  place: Int,
  crew: Int,
}

fn Strip.json(self) -> Text {
  """
    \{
      "cell_meters": {@cell_meters},
      "fuels": [\{"name": "grass", "symbol": "g", "meters_per_minute": {@meters_per_minute}}],
      "map": ["{"g".repeat(@length)}"],
      "wind": \{"km_per_hour": {@west_wind}, "from_degrees": 270},
      "ignition": \{"x": 0, "y": 0},
      "places": [\{"name": "Farm", "at": \{"x": {@place}, "y": 0}}],
      "crews": [\{"name": "Alpha", "at": \{"x": {@crew}, "y": 0},
        "dig_meters_per_hour": \{"grass": 600}}],
      "safety_margin_minutes": 1
    }
    """
}

// The head runs at 320 m a minute, so it takes over 6 minutes to get to the far end.
test "a fire that crosses a cell in under two seconds still takes time" with scenarios {
  strip = Strip {
    cell_meters: 10,
    length: 200,
    meters_per_minute: 20.0,
    west_wind: 30,
    place: 199,
    crew: 198,
  }

  with_tool(() => {
    answer = run_command("- --arrivals", input: strip.json())
    expect answer.stdout.words().list().last() == "6"
    expect answer.exit_code == 0
  })
}

// The crew walks 300 m in 6 minutes, and digs for 6 seconds. The fire gets there in 10 minutes.
test "a crew keeps its pace over many small cells" with scenarios {
  strip = Strip { cell_meters: 1, length: 302, meters_per_minute: 0.1, place: 2, crew: 301 }
  with_tool(() => {
    expect run_command("-", input: strip.json()).stdout
      .starts_with("Best line found: 1 m (1 cell), finished 0:06:06 after ignition.")
  })
}

// ## Ways out
// With no wind, fire crosses a cell of grass in 30 minutes, and one of brush in an hour.
const calm_day = `
  "cell_meters": 30,
  "safety_margin_minutes": 10,
  "wind": {"km_per_hour": 0, "from_degrees": 0},
  "fuels": [
    {"name": "grass", "symbol": "g", "meters_per_minute": 1},
    {"name": "brush", "symbol": "b", "meters_per_minute": 0.5}
  ]
  `

fn expect_answer(args: Str, fields: Str, expected: CommandResult) {
  with_tool(() => {
    expect run_command(args, input: "\{{calm_day}, {fields}}") == expected
  })
}

test "a zone with a cell of fuel is refused" with scenarios {
  fields = `
    "ignition": {"x": 1, "y": 1},
    "places": [{"name": "Farm", "at": {"x": 7, "y": 1}}],
    "crews": [
      {"name": "Alpha", "at": {"x": 5, "y": 3}, "ready_minutes": 31,
        "dig_meters_per_hour": {"grass": 200, "brush": 80}}
    ],
    "map": ["^^^^^^^^", "^ggg~ggg", "^ggggggg", "========"],
    "safety_zones": [{"name": "Meadow", "at": {"x": 6, "y": 2}, "height": 2}]
    `
  expect_answer("-", fields, CommandResult {
    exit_code: 2,
    stderr: "fireline: Meadow has a cell at (6,2) that isn't road or rock\n",
  })
}

test "with zones, both answers without a line speak of a way out" with scenarios {
  zone = `"safety_zones": [{"name": "Ledge", "at": {"x": 5, "y": 2}}], "crews"`
  input = valley.replace(`"crews"`, zone)
  with_tool(() => {
    expect run_command("-", input: input.replace(`minutes": 5`, `minutes": 45`)).stdout.lines()[1]
      == "The fire has a path to Farm on which every cell is either protected or can't be dug in time with a way out."
    expect run_command("-", input: input.replace(`minutes": 5`, `minutes": 42`)).stdout.lines()[1]
      == "The closest left 1 of its 2 cells too late to dig with a way out."
  })
}

test "zones are drawn, unless a crew starts there" with scenarios {
  zone = `"safety_zones": [{"name": "Ledge", "at": {"x": 4, "y": 2}, "width": 3}], "crews"`
  input = valley.replace(`"crews"`, zone).replace(`"x": 5, "y": 0`, `"x": 5, "y": 2`)
  with_tool(() => {
    answer = run_command("-", input: input).stdout
    expect answer.contains("\n2 ^ ^ ^ ^ + @ +\n")
    expect answer.contains("\n. fuel kept   = road   ^ rock   ~ water   + safety zone\n")
  })
}

test "each stretch's longest way out is printed, and the steps by which a crew leaves"
    with scenarios {
  fields = `
    "ignition": {"x": 1, "y": 1},
    "places": [{"name": "Farm", "at": {"x": 7, "y": 1}}],
    "crews": [
      {"name": "Alpha", "at": {"x": 5, "y": 3}, "ready_minutes": 31,
        "dig_meters_per_hour": {"grass": 200, "brush": 80}}
    ],
    "map": ["^^^^^^^^", "^ggg~ggg", "^ggggggg", "========"],
    "safety_zones": [{"name": "Helispot", "at": {"x": 6, "y": 3}, "width": 2}]
    `
  stdout = """
    Best line found: 60 m (2 cells), finished 0:51:31 after ignition.
    Least margin: 0:18:04, where 0:10:00 is required.
    Area given up: 0.36 ha (4 cells).

      0         5
    0 ^ ^ ^ ^ ^ ^ ^ ^
    1 ^ * : A ~ . . #
    2 ^ : : A . . . .
    3 = = = = = @ + +

    * ignition   : given up   A-Z line   # protected   @ crew's start
    . fuel kept   = road   ^ rock   ~ water   + safety zone

       Crew   From   To     Length    Start   Finish  Tightest   Dug by  Fire at   Margin
    A  Alpha  (3,1)  (3,2)    60 m  0:32:55  0:51:31     (3,1)  0:41:55  1:00:00  0:18:04

    Way out  Crew   From   Zone      Sets out     Walk  Route
    A        Alpha  (3,1)  Helispot   0:41:55  0:02:31  1S 1E 1S 2E
    End      Alpha  (3,2)  Helispot   0:51:31  0:01:55  1E 1S 2E

    Crew   Step   Cell   Done by  Fire at   Margin
    Alpha  walk   (4,3)  0:31:21
    Alpha  walk   (3,3)  0:31:43
    Alpha  walk   (3,2)  0:32:19  1:12:25  0:40:06
    Alpha  walk   (3,1)  0:32:55  1:00:00  0:27:04
    Alpha  dig    (3,1)  0:41:55  1:00:00  0:18:04
    Alpha  walk   (3,2)  0:42:31  1:12:25  0:29:54
    Alpha  dig    (3,2)  0:51:31  1:12:25  0:20:54
    Alpha  leave  (4,2)  0:52:07  1:42:25  0:50:18
    Alpha  leave  (4,3)  0:52:43
    Alpha  leave  (5,3)  0:53:04
    Alpha  leave  (6,3)  0:53:26

    """
  expect_answer("- --steps", fields, CommandResult { stdout })
}

test "the line moves back to where the crew isn't cut off" with scenarios {
  fields = `
    "ignition": {"x": 1, "y": 1},
    "places": [{"name": "Farm", "at": {"x": 7, "y": 1}}],
    "crews": [
      {"name": "Alpha", "at": {"x": 2, "y": 4}, "ready_minutes": 15,
        "dig_meters_per_hour": {"grass": 200, "brush": 80}}
    ],
    "map": ["^^^^^^^^^", "^gbbgggg^", "^b~~=~~~^", "~~===~~~~", "~~=~~~~~~"],
    "safety_zones": [{"name": "Quarry", "at": {"x": 2, "y": 4}}]
    `
  stdout = """
    Best line found: 30 m (1 cell), finished 0:26:02 after ignition.
    Least margin: 2:03:57, where 0:10:00 is required.
    Area given up: 0.36 ha (4 cells).

      0         5
    0 ^ ^ ^ ^ ^ ^ ^ ^ ^
    1 ^ * : : A . . # ^
    2 ^ : ~ ~ = ~ ~ ~ ^
    3 ~ ~ = = = ~ ~ ~ ~
    4 ~ ~ @ ~ ~ ~ ~ ~ ~

    * ignition   : given up   A-Z line   # protected   @ crew's start
    . fuel kept   = road   ^ rock   ~ water   + safety zone

       Crew   From   To     Length    Start   Finish  Tightest   Dug by  Fire at   Margin
    A  Alpha  (4,1)  (4,1)    30 m  0:17:02  0:26:02     (4,1)  0:26:02  2:30:00  2:03:57

    Way out  Crew   From   Zone    Sets out     Walk  Route
    A        Alpha  (4,1)  Quarry   0:26:02  0:02:02  2S 2W 1S
    End      Alpha  (4,1)  Quarry   0:26:02  0:02:02  2S 2W 1S

    """
  expect_answer("-", fields, CommandResult { stdout })
}

test "a way out may take just as long as the limit" with scenarios {
  fields = `
    "ignition": {"x": 0, "y": 0},
    "places": [{"name": "Farm", "at": {"x": 9, "y": 0}}],
    "crews": [
      {"name": "Alpha", "at": {"x": 10, "y": 0}, "ready_minutes": 0,
        "dig_meters_per_hour": {"grass": 200, "brush": 80}}
    ],
    "map": ["gggggggggg="],
    "safety_zones": [{"name": "Yard", "at": {"x": 10, "y": 0}}],
    "longest_escape_minutes": 3
    `
  stdout = """
    Best line found: 30 m (1 cell), finished 0:12:00 after ignition.
    Least margin: 2:18:00, where 0:10:00 is required.
    Area given up: 0.45 ha (5 cells).
    Warning: the fire reaches the map's edge, and nothing beyond it is counted.

      0         5         10
    0 * : : : : A . . . # @

    * ignition   : given up   A-Z line   # protected   @ crew's start
    . fuel kept   = road   ^ rock   ~ water   + safety zone

       Crew   From   To     Length    Start   Finish  Tightest   Dug by  Fire at   Margin
    A  Alpha  (5,0)  (5,0)    30 m  0:03:00  0:12:00     (5,0)  0:12:00  2:30:00  2:18:00

    Way out  Crew   From   Zone  Sets out     Walk  Route
    A        Alpha  (5,0)  Yard   0:12:00  0:03:00  5E
    End      Alpha  (5,0)  Yard   0:12:00  0:03:00  5E

    """
  expect_answer("-", fields, CommandResult { stdout })
}

test "crews leave even if nothing is dug, on a tie for the zone that's listed first"
    with scenarios {
  fields = `
    "ignition": {"x": 0, "y": 0},
    "places": [{"name": "Farm", "at": {"x": 2, "y": 0}}],
    "crews": [
      {"name": "Alpha", "at": {"x": 5, "y": 0}, "ready_minutes": 20,
        "dig_meters_per_hour": {"grass": 200, "brush": 80}}
    ],
    "map": ["g~g====="],
    "safety_zones": [
      {"name": "East lot", "at": {"x": 7, "y": 0}},
      {"name": "West lot", "at": {"x": 3, "y": 0}}
    ]
    `
  stdout = """
    No digging is needed: the barriers already keep the fire from every place.
    Area given up: 0.09 ha (1 cell).
    Warning: the fire reaches the map's edge, and nothing beyond it is counted.

      0         5
    0 * ~ # + = @ = +

    * ignition   : given up   A-Z line   # protected   @ crew's start
    . fuel kept   = road   ^ rock   ~ water   + safety zone

    Way out  Crew   From   Zone      Sets out     Walk  Route
    End      Alpha  (5,0)  East lot   0:20:00  0:00:43  2E

    Crew   Step   Cell   Done by  Fire at  Margin
    Alpha  leave  (6,0)  0:20:21
    Alpha  leave  (7,0)  0:20:43

    """
  expect_answer("- --steps", fields, CommandResult { stdout })
}

test "the table of ways out is left out if it has no rows" with scenarios {
  zone = `"safety_zones": [{"name": "Ledge", "at": {"x": 0, "y": 2}}], "crews"`
  input =
    valley.replace(`"crews"`, zone).replace("ggggggg", "g~ggggg").replace("^^^^^^^", "^~^^^^^")
  with_tool(() => {
    answer = run_command("-", input: input)
    expect answer.exit_code == 0
    expect answer.stdout.contains("Warning: Alpha has no way out from its start.\n\n")
    expect answer.stdout.ends_with("+ safety zone\n")
  })
}

// ## Going back to a zone
// A road runs east from the only gap in the water. Fire crosses a cell of grass in an hour.
fn lakeside(crews: [Str], zones: Str = trailhead_zones) -> Text {
  fields = `
    "cell_meters": 30,
    "safety_margin_minutes": 10,
    "wind": {"km_per_hour": 0, "from_degrees": 0},
    "ignition": {"x": 1, "y": 1},
    "places": [{"name": "Farm", "at": {"x": 5, "y": 1}}],
    "fuels": [{"name": "grass", "symbol": "g", "meters_per_minute": 0.5}],
    "map": ["^^^^^^~~~~", "^ggggg~~~~", "~~~=~~~~~~", "~~~======="]
    `
  entries = crews.map(crew => "\{{crew}, \"dig_meters_per_hour\": \{\"grass\": 200}}").join(", ")
  "\{{fields}, \"crews\": [{entries}]{if zones.is_empty() { "" } else { ", " }}{zones}}"
}

const trailhead_zones = `
  "safety_zones": [
    {"name": "Helispot", "at": {"x": 4, "y": 3}},
    {"name": "Trailhead", "at": {"x": 8, "y": 3}, "width": 2}
  ]
  `

const alpha_at_trailhead =
  `"name": "Alpha", "at": {"x": 9, "y": 3}, "ready_minutes": 20, "return_to": "Trailhead"`

test "a crew can't return to a place, or to a zone when there are none" with scenarios {
  bravo = `"name": "Bravo", "at": {"x": 9, "y": 3}, "ready_minutes": 20, "return_to": "Farm"`
  with_tool(() => {
    expect run_command("-", input: lakeside([alpha_at_trailhead, bravo])) == CommandResult {
      exit_code: 2,
      stderr: "fireline: Bravo is to return to \"Farm\", which isn't the name of a safety zone\n",
    }

    expect run_command("-", input: lakeside([alpha_at_trailhead], "")) == CommandResult {
      exit_code: 2,
      stderr: "fireline: Alpha is to return to \"Trailhead\", which isn't the name of a safety zone\n",
    }
  })
}

fn expect_result(args: Str, input: Str, expected: CommandResult) {
  with_tool(() => { expect run_command(args, input: input) == expected })
}

test "a crew leaves for the zone that it returns to, through a nearer one" with scenarios {
  stdout = """
    Best line found: 30 m (1 cell), finished 0:32:43 after ignition.
    Least margin: 0:27:16, where 0:10:00 is required.
    Area given up: 0.09 ha (1 cell).

      0         5
    0 ^ ^ ^ ^ ^ ^ ~ ~ ~ ~
    1 ^ * A . . # ~ ~ ~ ~
    2 ~ ~ ~ = ~ ~ ~ ~ ~ ~
    3 ~ ~ ~ = + = = = + @

    * ignition   : given up   A-Z line   # protected   @ crew's start
    . fuel kept   = road   ^ rock   ~ water   + safety zone

       Crew   From   To     Length    Start   Finish  Tightest   Dug by  Fire at   Margin
    A  Alpha  (2,1)  (2,1)    30 m  0:23:43  0:32:43     (2,1)  0:32:43  1:00:00  0:27:16

    Way out  Crew   From   Zone       Sets out     Walk  Route
    A        Alpha  (2,1)  Helispot    0:32:43  0:01:55  1E 2S 1E
    End      Alpha  (2,1)  Trailhead   0:32:43  0:03:21  1E 2S 5E

    Crew   Step   Cell   Done by  Fire at   Margin
    Alpha  walk   (8,3)  0:20:21
    Alpha  walk   (7,3)  0:20:43
    Alpha  walk   (6,3)  0:21:04
    Alpha  walk   (5,3)  0:21:26
    Alpha  walk   (4,3)  0:21:48
    Alpha  walk   (3,3)  0:22:09
    Alpha  walk   (3,2)  0:22:31
    Alpha  walk   (3,1)  0:23:07  2:00:00  1:36:52
    Alpha  walk   (2,1)  0:23:43  1:00:00  0:36:16
    Alpha  dig    (2,1)  0:32:43  1:00:00  0:27:16
    Alpha  leave  (3,1)  0:33:19  2:00:00  1:26:40
    Alpha  leave  (3,2)  0:33:55
    Alpha  leave  (3,3)  0:34:16
    Alpha  leave  (4,3)  0:34:38
    Alpha  leave  (5,3)  0:35:00
    Alpha  leave  (6,3)  0:35:21
    Alpha  leave  (7,3)  0:35:43
    Alpha  leave  (8,3)  0:36:04

    """
  expect_result("- --steps", lakeside([alpha_at_trailhead]), CommandResult { stdout })
}

test "the walk back may take longer than the longest escape" with scenarios {
  crew = alpha_at_trailhead + `, "road_meters_per_hour": 1200`
  zones = trailhead_zones + `, "longest_escape_minutes": 5`
  stdout = """
    Best line found: 30 m (1 cell), finished 0:40:42 after ignition.
    Least margin: 0:19:18, where 0:10:00 is required.
    Area given up: 0.09 ha (1 cell).

      0         5
    0 ^ ^ ^ ^ ^ ^ ~ ~ ~ ~
    1 ^ * A . . # ~ ~ ~ ~
    2 ~ ~ ~ = ~ ~ ~ ~ ~ ~
    3 ~ ~ ~ = + = = = + @

    * ignition   : given up   A-Z line   # protected   @ crew's start
    . fuel kept   = road   ^ rock   ~ water   + safety zone

       Crew   From   To     Length    Start   Finish  Tightest   Dug by  Fire at   Margin
    A  Alpha  (2,1)  (2,1)    30 m  0:31:42  0:40:42     (2,1)  0:40:42  1:00:00  0:19:18

    Way out  Crew   From   Zone       Sets out     Walk  Route
    A        Alpha  (2,1)  Helispot    0:40:42  0:04:12  1E 2S 1E
    End      Alpha  (2,1)  Trailhead   0:40:42  0:10:12  1E 2S 5E

    """
  expect_result("-", lakeside([crew], zones), CommandResult { stdout })
}

test "crews with no work go back from their starts" with scenarios {
  crews: List<Str> = [
    `"name": "Alpha", "at": {"x": 6, "y": 3}, "ready_minutes": 20`,
    `"name": "Bravo", "at": {"x": 5, "y": 3}, "ready_minutes": 90, "return_to": "Trailhead"`,
    `"name": "Charlie", "at": {"x": 7, "y": 3}, "ready_minutes": 95, "return_to": "Helispot"`,
  ]
  stdout = """
    Best line found: 30 m (1 cell), finished 0:31:38 after ignition.
    Least margin: 0:28:21, where 0:10:00 is required.
    Area given up: 0.09 ha (1 cell).

      0         5
    0 ^ ^ ^ ^ ^ ^ ~ ~ ~ ~
    1 ^ * A . . # ~ ~ ~ ~
    2 ~ ~ ~ = ~ ~ ~ ~ ~ ~
    3 ~ ~ ~ = + @ @ @ + +

    * ignition   : given up   A-Z line   # protected   @ crew's start
    . fuel kept   = road   ^ rock   ~ water   + safety zone

       Crew   From   To     Length    Start   Finish  Tightest   Dug by  Fire at   Margin
    A  Alpha  (2,1)  (2,1)    30 m  0:22:38  0:31:38     (2,1)  0:31:38  1:00:00  0:28:21

    Way out  Crew     From   Zone       Sets out     Walk  Route
    A        Alpha    (2,1)  Helispot    0:31:38  0:01:55  1E 2S 1E
    End      Alpha    (2,1)  Helispot    0:31:38  0:01:55  1E 2S 1E
    End      Bravo    (5,3)  Trailhead   1:30:00  0:01:04  3E
    End      Charlie  (7,3)  Helispot    1:35:00  0:01:04  3W

    Crew     Step   Cell   Done by  Fire at   Margin
    Alpha    walk   (5,3)  0:20:21
    Alpha    walk   (4,3)  0:20:43
    Alpha    walk   (3,3)  0:21:04
    Alpha    walk   (3,2)  0:21:26
    Alpha    walk   (3,1)  0:22:02  2:00:00  1:37:57
    Alpha    walk   (2,1)  0:22:38  1:00:00  0:37:21
    Alpha    dig    (2,1)  0:31:38  1:00:00  0:28:21
    Alpha    leave  (3,1)  0:32:14  2:00:00  1:27:45
    Alpha    leave  (3,2)  0:32:50
    Alpha    leave  (3,3)  0:33:12
    Alpha    leave  (4,3)  0:33:33
    Bravo    leave  (6,3)  1:30:21
    Bravo    leave  (7,3)  1:30:43
    Bravo    leave  (8,3)  1:31:04
    Charlie  leave  (6,3)  1:35:21
    Charlie  leave  (5,3)  1:35:43
    Charlie  leave  (4,3)  1:36:04

    """
  expect_result("- --steps", lakeside(crews), CommandResult { stdout })
}

test "on the walk back, a cell of several zones counts as the named one's" with scenarios {
  crews: List<Str> = [
    `"name": "Alpha", "at": {"x": 7, "y": 3}, "ready_minutes": 20, "return_to": "Car park"`,
    `"name": "Bravo", "at": {"x": 6, "y": 3}, "ready_minutes": 90, "return_to": "Car park"`,
    `"name": "Charlie", "at": {"x": 6, "y": 3}, "ready_minutes": 90`,
  ]
  zones = `
    "safety_zones": [
      {"name": "Turnout", "at": {"x": 5, "y": 3}, "width": 2},
      {"name": "Car park", "at": {"x": 6, "y": 3}, "width": 3}
    ]
    `
  stdout = """
    Best line found: 30 m (1 cell), finished 0:32:00 after ignition.
    Least margin: 0:28:00, where 0:10:00 is required.
    Area given up: 0.09 ha (1 cell).

      0         5
    0 ^ ^ ^ ^ ^ ^ ~ ~ ~ ~
    1 ^ * A . . # ~ ~ ~ ~
    2 ~ ~ ~ = ~ ~ ~ ~ ~ ~
    3 ~ ~ ~ = = + @ @ + =

    * ignition   : given up   A-Z line   # protected   @ crew's start
    . fuel kept   = road   ^ rock   ~ water   + safety zone

       Crew   From   To     Length    Start   Finish  Tightest   Dug by  Fire at   Margin
    A  Alpha  (2,1)  (2,1)    30 m  0:23:00  0:32:00     (2,1)  0:32:00  1:00:00  0:28:00

    Way out  Crew     From   Zone      Sets out     Walk  Route
    A        Alpha    (2,1)  Turnout    0:32:00  0:02:16  1E 2S 2E
    End      Alpha    (2,1)  Car park   0:32:00  0:02:38  1E 2S 3E
    End      Bravo    (6,3)  Car park   1:30:00  0:00:00  -
    End      Charlie  (6,3)  Turnout    1:30:00  0:00:00  -

    """
  expect_result("-", lakeside(crews, zones), CommandResult { stdout })
}

test "return_to doesn't change an answer in which no line qualifies" with scenarios {
  crew = `"name": "Alpha", "at": {"x": 9, "y": 3}, "ready_minutes": 300, "return_to": "Helispot"`
  stdout = """
    No line qualifies, and none is possible.
    The fire has a path to Farm on which every cell is either protected or can't be dug in time with a way out.
    That goes by the fire's arrival if nobody digs, with no credit for delaying it.

    """
  expect_result("-", lakeside([crew]), CommandResult { exit_code: 1, stdout })
}

// ## Short lines
// A calm scenario with 30 m cells, and a fuel called g.
fn one_fuel(meters_per_minute: Int, fields: Str, margin_minutes: Int = 10) -> Text {
  """
    \{
      "cell_meters": 30,
      "safety_margin_minutes": {margin_minutes},
      "wind": \{"km_per_hour": 0, "from_degrees": 270},
      "fuels": [\{"name": "g", "symbol": "g", "meters_per_minute": {meters_per_minute}}],
      {fields}
    }
    """
}

test "two crews each close their own gap, though one could get to either first" with scenarios {
  fields = `
    "ignition": {"x": 4, "y": 0},
    "places": [{"name": "Town", "at": {"x": 0, "y": 2}, "width": 9}],
    "crews": [
      {"name": "West", "at": {"x": 0, "y": 2}, "ready_minutes": 20,
        "dig_meters_per_hour": {"g": 200}},
      {"name": "East", "at": {"x": 8, "y": 2}, "ready_minutes": 10,
        "dig_meters_per_hour": {"g": 200}}
    ],
    "map": ["ggggggggg", "g^^^^^^^g", "ggggggggg"]
    `
  stdout = """
    Best line found: 60 m (2 cells), finished 0:29:36 after ignition.
    Least margin: 0:14:32, where 0:10:00 is required.
    Area given up: 0.81 ha (9 cells).
    Warning: the fire reaches the map's edge, and nothing beyond it is counted.

      0         5
    0 : : : : * : : : :
    1 A ^ ^ ^ ^ ^ ^ ^ B
    2 # # # # # # # # #

    * ignition   : given up   A-Z line   # protected   @ crew's start
    . fuel kept   = road   ^ rock   ~ water

       Crew  From   To     Length    Start   Finish  Tightest   Dug by  Fire at   Margin
    A  West  (0,1)  (0,1)    30 m  0:20:36  0:29:36     (0,1)  0:29:36  0:44:08  0:14:32
    B  East  (8,1)  (8,1)    30 m  0:10:36  0:19:36     (8,1)  0:19:36  0:44:08  0:24:32

    """
  expect_result("-", one_fuel(3, fields), CommandResult { stdout })
}

test "a crew digs both cells of a gap, and the slower one stays out of it" with scenarios {
  fields = `
    "ignition": {"x": 4, "y": 0},
    "places": [{"name": "Town", "at": {"x": 0, "y": 2}, "width": 10}],
    "crews": [
      {"name": "Alpha", "at": {"x": 3, "y": 3}, "ready_minutes": 30,
        "dig_meters_per_hour": {"g": 60}},
      {"name": "Bravo", "at": {"x": 7, "y": 3}, "ready_minutes": 10,
        "dig_meters_per_hour": {"g": 120}}
    ],
    "map": ["gggggggggg", "^^^^^^^^gg", "gggggggggg", "=========="],
    "safety_zones": [{"name": "Base", "at": {"x": 5, "y": 3}}]
    `
  stdout = """
    Best line found: 60 m (2 cells), finished 0:42:09 after ignition.
    Least margin: 0:11:58, where 0:10:00 is required.
    Area given up: 0.9 ha (10 cells).
    Warning: the fire reaches the map's edge, and nothing beyond it is counted.

      0         5
    0 : : : : * : : : : :
    1 ^ ^ ^ ^ ^ ^ ^ ^ A A
    2 # # # # # # # # # #
    3 = = = @ = + = @ = =

    * ignition   : given up   A-Z line   # protected   @ crew's start
    . fuel kept   = road   ^ rock   ~ water   + safety zone

       Crew   From   To     Length    Start   Finish  Tightest   Dug by  Fire at   Margin
    A  Bravo  (8,1)  (9,1)    60 m  0:11:33  0:42:09     (9,1)  0:42:09  0:54:08  0:11:58

    Way out  Crew   From   Zone  Sets out     Walk  Route
    A        Bravo  (9,1)  Base   0:42:09  0:03:21  1S 3W 1S 1W
    End      Alpha  (3,3)  Base   0:30:00  0:00:43  2E
    End      Bravo  (9,1)  Base   0:42:09  0:03:21  1S 3W 1S 1W

    """
  expect_result("-", one_fuel(3, fields), CommandResult { stdout })
}

test "a crew closes the gap that the fire gets to first, and then walks back" with scenarios {
  fields = `
    "ignition": {"x": 7, "y": 0},
    "places": [{"name": "Town", "at": {"x": 0, "y": 2}, "width": 10}],
    "crews": [
      {"name": "Alpha", "at": {"x": 0, "y": 3}, "ready_minutes": 10,
        "dig_meters_per_hour": {"g": 120}}
    ],
    "map": ["gggggggggg", "gg^g^^^^^^", "gggggggggg", "=========="]
    `
  stdout = """
    Best line found: 90 m (3 cells), finished 0:59:04 after ignition.
    Least margin: 0:15:03, where 0:10:00 is required.
    Area given up: 0.9 ha (10 cells).
    Warning: the fire reaches the map's edge, and nothing beyond it is counted.

      0         5
    0 : : : : : : : * : :
    1 B B ^ A ^ ^ ^ ^ ^ ^
    2 # # # # # # # # # #
    3 @ = = = = = = = = =

    * ignition   : given up   A-Z line   # protected   @ crew's start
    . fuel kept   = road   ^ rock   ~ water

       Crew   From   To     Length    Start   Finish  Tightest   Dug by  Fire at   Margin
    A  Alpha  (3,1)  (3,1)    30 m  0:12:16  0:27:16     (3,1)  0:27:16  0:44:08  0:16:51
    B  Alpha  (1,1)  (0,1)    60 m  0:28:28  0:59:04     (0,1)  0:59:04  1:14:08  0:15:03

    """
  expect_result("-", one_fuel(3, fields), CommandResult { stdout })
}

test "a ridge's four gaps are closed at every margin that leaves time for it" with scenarios {
  fields = `
    "ignition": {"x": 22, "y": 0},
    "places": [{"name": "Town", "at": {"x": 0, "y": 3}, "width": 27}],
    "crews": [
      {"name": "Alpha", "at": {"x": 9, "y": 4}, "ready_minutes": 10,
        "dig_meters_per_hour": {"g": 60}}
    ],
    "map": [
      "ggggggggggggggggggggggggggg",
      "ggggggggggggggggggggggggggg",
      "^^^^^^^^^^g^g^^^^^^^g^^^^^g",
      "ggggggggggggggggggggggggggg",
      "==========================="
    ]
    `
  input = one_fuel(1, fields, margin_minutes: each(0, 5, 10, 15, 20, 25))
  with_tool(() => {
    expect run_command("-", input: input).stdout.starts_with("Best line found")
  })
}

// ## Many stretches
// Strips of timber cross a lake. Each has its own crew, on a pad of road that may be a zone.
fn lake_crossings(count: Int, has_zones: Bool) -> Text {
  width = 2 * count - 1
  (timber, pads) = ("t~".repeat(count)[..width], "=~".repeat(count)[..width])
  at = List.filled_by(count, n => "{n + 1}\", \"at\": \{\"x\": {2 * n}, \"y\": 3}")
  work = `"ready_minutes": 20, "dig_meters_per_hour": {"g": 200, "t": 200}`
  zones = if has_zones { at.map(pad => "\{\"name\": \"Pad {pad}}").join(", ") } else { "" }
  """
    \{
      "cell_meters": 30,
      "safety_margin_minutes": 10,
      "wind": \{"km_per_hour": 0, "from_degrees": 270},
      "ignition": \{"x": {count - 1}, "y": 0},
      "places": [\{"name": "Town", "at": \{"x": 0, "y": 2}, "width": {width}}],
      "fuels": [
        \{"name": "g", "symbol": "g", "meters_per_minute": 100},
        \{"name": "t", "symbol": "t", "meters_per_minute": 0.2}
      ],
      "crews": [{at.map(pad => "\{\"name\": \"Crew {pad}, {work}}").join(", ")}],
      "map": ["{"g".repeat(width)}", "{timber}", "{timber}", "{pads}"],
      "safety_zones": [{zones}]
    }
    """
}

const answer_with_26: [u8] = embed "golden/26_stretches.txt"
const answer_with_28: [u8] = embed "golden/28_stretches.txt"

test "up to 26 stretches each have one letter" with scenarios {
  stdout = answer_with_26.utf8_lossy()
  expect_result("-", lake_crossings(26, has_zones: false), CommandResult { stdout })
}

test "after Z come AA and AB, on a wider map and in both tables" with scenarios {
  stdout = answer_with_28.utf8_lossy()
  expect_result("-", lake_crossings(28, has_zones: true), CommandResult { stdout })
}
