// The warnings that the command prints about crews.
import server/scenarios { CommandResult }
import /src/exercises {
  Area, Crew, Exercise, alpha_at_trailhead, at, farm, lakeside, quarry, trailhead,
}
import /src/main { run }

// The only way to the ledge is through (3,1), which has burned by the time that Bravo is ready.
const below_ledge = Exercise {
  ..lakeside,
  safety_zones: [Area { name: "Ledge", at: at(3, 0) }, trailhead],
}

const late_bravo = Crew { name: "Bravo", at: at(6, 3), ready_minutes: 200, return_to: "Ledge" }

// These crews are too late to dig. Lookout's rock touches the ignition, and Engine is further on.
const latecomers = Exercise {
  map: ["^~~~~~", "~ggggg", "~~~~=~"],
  ignition: at(1, 1),
  places: [farm(5, 1)],
  crews: [
    Crew { name: "Lookout", at: at(0, 0), ready_minutes: 600 },
    Crew { name: "Bravo", at: at(2, 1), ready_minutes: 600 },
    Crew { name: "Engine", at: at(4, 2), ready_minutes: 600 },
  ],
}

fn warnings_in(answer: CommandResult) -> List<Text> {
  answer.stdout.lines().filter(line => line.starts_with("Warning")).map(line => copy line)
}

// ## A crew with no work
test "without zones, an idle crew on ground that's given up gets a warning" with scenarios {
  exercise = Exercise {
    map: ["^^^^^^^", "^ggggg^", "^^^^^^^"],
    ignition: at(2, 1),
    places: [farm(5, 1)],
    crews: [
      Crew { name: "Alpha", at: at(6, 1), ready_minutes: 20 },
      Crew { name: "Bravo", at: at(1, 1), ready_minutes: 25 },
    ],
  }

  stdout = """
    Best line found: 30 m (1 cell), finished 0:30:12 after ignition.
    Least margin: 0:29:48, where 0:10:00 is required.
    Area given up: 0.27 ha (3 cells).
    Warning: Bravo has no work, and is left on ground that's given up.

      0         5
    0 ^ ^ ^ ^ ^ ^ ^
    1 ^ @ * : A # @
    2 ^ ^ ^ ^ ^ ^ ^

    * ignition   : given up   A-Z line   # protected   @ crew's start
    . fuel kept   = road   ^ rock   ~ water

       Crew   From   To     Length    Start   Finish  Tightest   Dug by  Fire at   Margin
    A  Alpha  (4,1)  (4,1)    30 m  0:21:12  0:30:12     (4,1)  0:30:12  1:00:00  0:29:48

    """
  expect run(exercise) == CommandResult { stdout }
}

test "an idle crew on a rock beside ground that's given up gets a warning" with scenarios {
  alpha = Crew { name: "Alpha", at: at(5, 1), ready_minutes: 30 }
  stdout = """
    Best line found: 30 m (1 cell), finished 0:40:12 after ignition.
    Least margin: 0:19:48, where 0:10:00 is required.
    Area given up: 0.18 ha (2 cells).
    Warning: Lookout has no work, and is left beside ground that's given up.
    Warning: Bravo has no work, and is left on ground that's given up.

      0         5
    0 @ ~ ~ ~ ~ ~
    1 ~ * @ A . #
    2 ~ ~ ~ ~ @ ~

    * ignition   : given up   A-Z line   # protected   @ crew's start
    . fuel kept   = road   ^ rock   ~ water

       Crew   From   To     Length    Start   Finish  Tightest   Dug by  Fire at   Margin
    A  Alpha  (3,1)  (3,1)    30 m  0:31:12  0:40:12     (3,1)  0:40:12  1:00:00  0:19:48

    """
  expect run(Exercise { ..latecomers, crews: [alpha] + latecomers.crews })
    == CommandResult { stdout }
}

test "idle crews get no warning when no line qualifies" with scenarios {
  stdout = """
    No line qualifies, and none is possible.
    The fire has a path to Farm on which every cell is either protected or can't be dug in time.
    That goes by the fire's arrival if nobody digs, with no credit for delaying it.

    """
  expect run(latecomers) == CommandResult { exit_code: 1, stdout }
}

// ## A crew with no way out
test "a crew with no way out gets a warning, even when no line qualifies" with scenarios {
  exercise = quarry([
    Crew { name: "Alpha", at: at(2, 4), ready_minutes: 28 },
    Crew { name: "Bravo", at: at(3, 3), ready_minutes: 40 },
  ])
  stdout = """
    No line qualifies, and none is possible.
    The fire has a path to Farm on which every cell is either protected or can't be dug in time with a way out.
    That goes by the fire's arrival if nobody digs, with no credit for delaying it.
    Warning: Bravo has no way out from its start.

    """
  expect run(exercise) == CommandResult { exit_code: 1, stdout }
}

test "a crew that's in a zone stays there, and one that's cut off doesn't spoil the line"
    with scenarios {
  exercise = Exercise {
    map: ["=gggg===", "~~~~~~~=", "~~~~~~~="],
    ignition: at(1, 0),
    places: [farm(4, 0)],
    crews: [
      Crew { name: "Alpha", at: at(5, 0), ready_minutes: 0 },
      Crew { name: "Bravo", at: at(0, 0), ready_minutes: 60 },
      Crew { name: "Delta", at: at(5, 0), ready_minutes: 200 },
    ],
    safety_zones: [Area { name: "Ridge", at: at(0, 0) }, Area { name: "Camp", at: at(7, 2) }],
  }

  stdout = """
    Best line found: 30 m (1 cell), finished 0:10:48 after ignition.
    Least margin: 0:19:12, where 0:10:00 is required.
    Area given up: 0.09 ha (1 cell).
    Warning: the fire reaches the map's edge, and nothing beyond it is counted.
    Warning: Delta has no way out from its start.

      0         5
    0 @ * A . # @ = =
    1 ~ ~ ~ ~ ~ ~ ~ =
    2 ~ ~ ~ ~ ~ ~ ~ +

    * ignition   : given up   A-Z line   # protected   @ crew's start
    . fuel kept   = road   ^ rock   ~ water   + safety zone

       Crew   From   To     Length    Start   Finish  Tightest   Dug by  Fire at   Margin
    A  Alpha  (2,0)  (2,0)    30 m  0:01:48  0:10:48     (2,0)  0:10:48  0:30:00  0:19:12

    Way out  Crew   From   Zone   Sets out     Walk  Route
    A        Alpha  (2,0)  Camp    0:10:48  0:03:14  5E 2S
    End      Alpha  (2,0)  Camp    0:10:48  0:03:14  5E 2S
    End      Bravo  (0,0)  Ridge   1:00:00  0:00:00  -

    """
  expect run(exercise) == CommandResult { stdout }
}

// ## A crew that can't get back
test "a crew that can't get back safely ends in the nearest zone, with a warning" with scenarios {
  answer = run(Exercise { ..below_ledge, crews: [alpha_at_trailhead, late_bravo] })
  expect answer.exit_code == 0
  expect warnings_in(answer)
    == ["Warning: Bravo can't get back to Ledge safely, and ends in Trailhead."]
  expect answer.stdout.ends_with("\nEnd      Bravo  (6,3)  Trailhead   3:20:00  0:00:43  2E\n")
}

test "there's no warning about the walk back if no line qualifies, or a crew has no way out"
    with scenarios {
  no_line = run(Exercise { ..below_ledge, crews: [late_bravo] })
  expect no_line.exit_code == 1 and warnings_in(no_line).is_empty()

  stranded = Crew { ..late_bravo, at: at(2, 1) }
  expect warnings_in(run(Exercise { ..below_ledge, crews: [alpha_at_trailhead, stranded] }))
    == ["Warning: Bravo has no way out from its start."]
}

test "the warnings assume that the line fails, even on ground that it keeps" with scenarios {
  exercise = Exercise {
    map: ["ggggg=", "~~~g~~", "~~~=~~"],
    ignition: at(0, 0),
    places: [farm(4, 0)],
    crews: [
      Crew { name: "Alpha", at: at(5, 0), ready_minutes: 0 },
      Crew { name: "Bravo", at: at(5, 0), ready_minutes: 120, return_to: "Trucks" },
      Crew { name: "Charlie", at: at(3, 1), ready_minutes: 120 },
    ],
    safety_zones: [Area { name: "Ledge", at: at(5, 0) }, Area { name: "Trucks", at: at(3, 2) }],
  }

  stdout = """
    Best line found: 30 m (1 cell), finished 0:11:24 after ignition.
    Least margin: 0:18:36, where 0:10:00 is required.
    Area given up: 0.09 ha (1 cell).
    Warning: the fire reaches the map's edge, and nothing beyond it is counted.
    Warning: Bravo can't get back to Trucks safely, and ends in Ledge.
    Warning: Charlie has no way out from its start.

      0         5
    0 * A . . # @
    1 ~ ~ ~ @ ~ ~
    2 ~ ~ ~ + ~ ~

    * ignition   : given up   A-Z line   # protected   @ crew's start
    . fuel kept   = road   ^ rock   ~ water   + safety zone

       Crew   From   To     Length    Start   Finish  Tightest   Dug by  Fire at   Margin
    A  Alpha  (1,0)  (1,0)    30 m  0:02:24  0:11:24     (1,0)  0:11:24  0:30:00  0:18:36

    Way out  Crew   From   Zone   Sets out     Walk  Route
    A        Alpha  (1,0)  Ledge   0:11:24  0:02:24  4E
    End      Alpha  (1,0)  Ledge   0:11:24  0:02:24  4E
    End      Bravo  (5,0)  Ledge   2:00:00  0:00:00  -

    """
  expect run(exercise) == CommandResult { stdout }
}
