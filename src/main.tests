// These tests run the real main on a simulated machine, to try its input, options and refusals.
// Those in answers/ run it too, and go through what it can answer.
import server/scenarios { CommandResult, run_command }
import ./exercises {
  Area, Crew, Exercise, alpha_at_trailhead, at, brush, digs, farm, grass, lakeside, valley,
  west_wind,
}

// Gives the command an exercise on standard input.
pub fn run(exercise: Exercise, options: Str = "") -> CommandResult {
  run_with("- {options}", input: exercise.json())
}

fn run_from_file(exercise: Exercise, options: Str = "") -> CommandResult {
  run_with("exercise.json {options}", files: [("exercise.json", exercise.json())])
}

fn run_with(arguments: Str, input: Str = "", files: [(Str, [u8])] = []) -> CommandResult {
  var answer = CommandResult {}
  scenarios.run(main, autostart: false, files: files, () => {
    answer = run_command(arguments, input: input)
  })

  answer
}

fn refusal(message: Str) -> CommandResult {
  CommandResult { exit_code: 2, stderr: "fireline: {message}\n" }
}

// The fire would reach column 1 before a crew could dig it. In column 2, the crew arrives after 3
// minutes and digs until minute 9, then walks on and digs until minute 16.
const valley_answer = """
  Best line found: 120 m (2 cells), finished 0:16:00 after ignition.
  Least margin: 0:08:08, where 0:05:00 is required.
  Area given up: 1.44 ha (4 cells).
  Warning: the fire reaches the map's edge, and nothing beyond it is counted.

    0         5
  0 * : A . . @ #
  1 : : A . . . .
  2 ^ ^ ^ ^ ^ ^ ^

  * ignition   : given up   A-Z line   # protected   @ crew's start
  . fuel kept   = road   ^ rock   ~ water

     Crew   From   To     Length    Start   Finish  Tightest   Dug by  Fire at   Margin
  A  Alpha  (2,0)  (2,1)   120 m  0:03:00  0:16:00     (2,1)  0:16:00  0:24:08  0:08:08

  """

// ## Files and options
test "the line, the area and each stretch's margin are printed" with scenarios {
  expect run_from_file(valley) == CommandResult { stdout: valley_answer }
}

test "each step is printed on request" with scenarios {
  expected = """
    Crew   Step  Cell   Done by  Fire at   Margin
    Alpha  walk  (4,0)  0:01:00  0:40:00  0:39:00
    Alpha  walk  (3,0)  0:02:00  0:30:00  0:28:00
    Alpha  walk  (2,0)  0:03:00  0:20:00  0:17:00
    Alpha  dig   (2,0)  0:09:00  0:20:00  0:11:00
    Alpha  walk  (2,1)  0:10:00  0:24:08  0:14:08
    Alpha  dig   (2,1)  0:16:00  0:24:08  0:08:08

    """
  expect run_from_file(valley, "--steps") == CommandResult { stdout: "{valley_answer}\n{expected}" }
}

test "arrival times are printed on request" with scenarios {
  expected = """
    Minutes until the fire arrives, if nobody digs (- is never):
    y\\x   0   1   2   3   4   5   6
      0   0  10  20  30  40  50  60
      1  10  14  24  34  44  54  64
      2   -   -   -   -   -   -   -

    """
  expect run_from_file(valley, "--arrivals")
    == CommandResult { stdout: "{valley_answer}\n{expected}" }
}

test "wind and slopes are read from a named file, and show in the arrival times" with scenarios {
  canyon = Exercise {
    map: ["gggbgg^", "^^gg^^^", "======="],
    slopes: ["0 0 20E 20E 0 0 0", "0 0 10NE 30S 0 0 0", "0 0 0 0 0 0 0"],
    fuels: [grass(1.0), brush(0.5)],
    wind: west_wind(5),
    ignition: at(0, 0),
    places: [farm(5, 0)],
    crews: [
      Crew {
        name: "Alpha",
        at: at(5, 2),
        ready_minutes: 25,
        dig_meters_per_hour: digs(grass: 200, brush: 80),
      },
    ],
  }

  stdout = """
    Best line found: 30 m (1 cell), finished 0:35:48 after ignition.
    Least margin: 0:13:22, where 0:10:00 is required.
    Area given up: 0.54 ha (6 cells).
    Warning: the fire reaches the map's edge, and nothing beyond it is counted.

      0         5
    0 * : : : A # ^
    1 ^ ^ : : ^ ^ ^
    2 = = = = = @ =

    * ignition   : given up   A-Z line   # protected   @ crew's start
    . fuel kept   = road   ^ rock   ~ water

       Crew   From   To     Length    Start   Finish  Tightest   Dug by  Fire at   Margin
    A  Alpha  (4,0)  (4,0)    30 m  0:26:48  0:35:48     (4,0)  0:35:48  0:49:10  0:13:22

    Minutes until the fire arrives, if nobody digs (- is never):
    y\\x  0   1   2   3   4   5  6
      0  0  13  23  35  49  62  -
      1  -   -  35  37   -   -  -
      2  -   -   -   -   -   -  -

    """
  expect run_from_file(canyon, "--arrivals") == CommandResult { stdout }
}

// ## Input that's refused
test "input that can't be used exits with 2" with scenarios {
  expect run_with("x") == refusal(`"x": no such file or folder`)
  expect run_with("-", input: `{}`) == refusal(`"cell_meters": is needed`)
}

test "a crew with no digging rate for a fuel is refused" with scenarios {
  exercise = Exercise {
    map: ["gbg"],
    fuels: [grass(1.0), brush(0.5)],
    ignition: at(0, 0),
    places: [farm(2, 0)],
    crews: [Crew { name: "Alpha", at: at(2, 0), ready_minutes: 0 }],
  }

  expect run(exercise) == refusal("Alpha has no digging rate for brush")
}

test "a zone with a cell of fuel is refused" with scenarios {
  exercise = Exercise {
    map: ["^^^^^^^^", "^ggg~ggg", "^ggggggg", "========"],
    ignition: at(1, 1),
    places: [farm(7, 1)],
    crews: [Crew { name: "Alpha", at: at(5, 3), ready_minutes: 31 }],
    safety_zones: [Area { name: "Meadow", at: at(6, 2), height: 2 }],
  }

  expect run(exercise) == refusal("Meadow has a cell at (6,2) that isn't road or rock")
}

test "a crew can't return to a place, or to a zone when there are none" with scenarios {
  bravo = Crew { ..alpha_at_trailhead, name: "Bravo", return_to: "Farm" }
  expect run(Exercise { ..lakeside, crews: [alpha_at_trailhead, bravo] })
    == refusal(`Bravo is to return to "Farm", which isn't the name of a safety zone`)
  expect run(Exercise { ..lakeside, safety_zones: none })
    == refusal(`Alpha is to return to "Trailhead", which isn't the name of a safety zone`)
}
