// What the command prints about safety zones, and the crews' walks to them.
import server/scenarios { CommandResult }
import /src/exercises {
  Area, Crew, Exercise, alpha_at_trailhead, at, farm, lakeside, quarry, valley,
}
import /src/main { run }

// ## Ways out
test "zones are drawn, unless a crew starts there" with scenarios {
  answer = run(Exercise {
    ..valley,
    crews: [Crew { ..valley.crews[0], at: at(5, 2) }],
    safety_zones: [Area { name: "Ledge", at: at(4, 2), width: 3 }],
  })

  expect answer.stdout.contains("\n2 ^ ^ ^ ^ + @ +\n")
  expect answer.stdout.contains("\n. fuel kept   = road   ^ rock   ~ water   + safety zone\n")
}

test "each stretch's longest way out is printed, and the steps by which a crew leaves"
    with scenarios {
  exercise = Exercise {
    map: ["^^^^^^^^", "^ggg~ggg", "^ggggggg", "========"],
    ignition: at(1, 1),
    places: [farm(7, 1)],
    crews: [Crew { name: "Alpha", at: at(5, 3), ready_minutes: 31 }],
    safety_zones: [Area { name: "Helispot", at: at(6, 3), width: 2 }],
  }

  stdout = """
    Best line found: 60 m (2 cells), finished 0:51:31 after ignition.
    Least margin: 0:18:04, where 0:10:00 is required.
    Area given up: 0.36 ha (4 cells).

      0         5
    0 ^ ^ ^ ^ ^ ^ ^ ^
    1 ^ * : A ~ . . #
    2 ^ : : A . . . .
    3 = = = = = @ + +

    * ignition   : given up   A-Z line   # protected   @ crew's start
    . fuel kept   = road   ^ rock   ~ water   + safety zone

       Crew   From   To     Length    Start   Finish  Tightest   Dug by  Fire at   Margin
    A  Alpha  (3,1)  (3,2)    60 m  0:32:55  0:51:31     (3,1)  0:41:55  1:00:00  0:18:04

    Way out  Crew   From   Zone      Sets out     Walk  Route
    A        Alpha  (3,1)  Helispot   0:41:55  0:02:31  1S 1E 1S 2E
    End      Alpha  (3,2)  Helispot   0:51:31  0:01:55  1E 1S 2E

    Crew   Step   Cell   Done by  Fire at   Margin
    Alpha  walk   (4,3)  0:31:21
    Alpha  walk   (3,3)  0:31:43
    Alpha  walk   (3,2)  0:32:19  1:12:25  0:40:06
    Alpha  walk   (3,1)  0:32:55  1:00:00  0:27:04
    Alpha  dig    (3,1)  0:41:55  1:00:00  0:18:04
    Alpha  walk   (3,2)  0:42:31  1:12:25  0:29:54
    Alpha  dig    (3,2)  0:51:31  1:12:25  0:20:54
    Alpha  leave  (4,2)  0:52:07  1:42:25  0:50:18
    Alpha  leave  (4,3)  0:52:43
    Alpha  leave  (5,3)  0:53:04
    Alpha  leave  (6,3)  0:53:26

    """
  expect run(exercise, "--steps") == CommandResult { stdout }
}

test "the line moves back to where the crew isn't cut off" with scenarios {
  exercise = quarry([Crew { name: "Alpha", at: at(2, 4), ready_minutes: 15 }])
  stdout = """
    Best line found: 30 m (1 cell), finished 0:26:02 after ignition.
    Least margin: 2:03:57, where 0:10:00 is required.
    Area given up: 0.36 ha (4 cells).

      0         5
    0 ^ ^ ^ ^ ^ ^ ^ ^ ^
    1 ^ * : : A . . # ^
    2 ^ : ~ ~ = ~ ~ ~ ^
    3 ~ ~ = = = ~ ~ ~ ~
    4 ~ ~ @ ~ ~ ~ ~ ~ ~

    * ignition   : given up   A-Z line   # protected   @ crew's start
    . fuel kept   = road   ^ rock   ~ water   + safety zone

       Crew   From   To     Length    Start   Finish  Tightest   Dug by  Fire at   Margin
    A  Alpha  (4,1)  (4,1)    30 m  0:17:02  0:26:02     (4,1)  0:26:02  2:30:00  2:03:57

    Way out  Crew   From   Zone    Sets out     Walk  Route
    A        Alpha  (4,1)  Quarry   0:26:02  0:02:02  2S 2W 1S
    End      Alpha  (4,1)  Quarry   0:26:02  0:02:02  2S 2W 1S

    """
  expect run(exercise) == CommandResult { stdout }
}

test "a way out may take just as long as the limit" with scenarios {
  exercise = Exercise {
    map: ["gggggggggg="],
    ignition: at(0, 0),
    places: [farm(9, 0)],
    crews: [Crew { name: "Alpha", at: at(10, 0), ready_minutes: 0 }],
    safety_zones: [Area { name: "Yard", at: at(10, 0) }],
    longest_escape_minutes: 3,
  }

  stdout = """
    Best line found: 30 m (1 cell), finished 0:12:00 after ignition.
    Least margin: 2:18:00, where 0:10:00 is required.
    Area given up: 0.45 ha (5 cells).
    Warning: the fire reaches the map's edge, and nothing beyond it is counted.

      0         5         10
    0 * : : : : A . . . # @

    * ignition   : given up   A-Z line   # protected   @ crew's start
    . fuel kept   = road   ^ rock   ~ water   + safety zone

       Crew   From   To     Length    Start   Finish  Tightest   Dug by  Fire at   Margin
    A  Alpha  (5,0)  (5,0)    30 m  0:03:00  0:12:00     (5,0)  0:12:00  2:30:00  2:18:00

    Way out  Crew   From   Zone  Sets out     Walk  Route
    A        Alpha  (5,0)  Yard   0:12:00  0:03:00  5E
    End      Alpha  (5,0)  Yard   0:12:00  0:03:00  5E

    """
  expect run(exercise) == CommandResult { stdout }
}

test "crews leave even if nothing is dug, on a tie for the zone that's listed first"
    with scenarios {
  exercise = Exercise {
    map: ["g~g====="],
    ignition: at(0, 0),
    places: [farm(2, 0)],
    crews: [Crew { name: "Alpha", at: at(5, 0), ready_minutes: 20 }],
    safety_zones: [
      Area { name: "East lot", at: at(7, 0) },
      Area { name: "West lot", at: at(3, 0) },
    ],
  }

  stdout = """
    No digging is needed: the barriers already keep the fire from every place.
    Area given up: 0.09 ha (1 cell).
    Warning: the fire reaches the map's edge, and nothing beyond it is counted.

      0         5
    0 * ~ # + = @ = +

    * ignition   : given up   A-Z line   # protected   @ crew's start
    . fuel kept   = road   ^ rock   ~ water   + safety zone

    Way out  Crew   From   Zone      Sets out     Walk  Route
    End      Alpha  (5,0)  East lot   0:20:00  0:00:43  2E

    Crew   Step   Cell   Done by  Fire at  Margin
    Alpha  leave  (6,0)  0:20:21
    Alpha  leave  (7,0)  0:20:43

    """
  expect run(exercise, "--steps") == CommandResult { stdout }
}

test "the table of ways out is left out if it has no rows" with scenarios {
  answer = run(Exercise {
    ..valley,
    map: ["g~ggggg", "g~ggggg", "^~^^^^^"],
    safety_zones: [Area { name: "Ledge", at: at(0, 2) }],
  })

  expect answer.exit_code == 0
  expect answer.stdout.contains("Warning: Alpha has no way out from its start.\n\n")
  expect answer.stdout.ends_with("+ safety zone\n")
}

test "with zones, both answers without a line speak of a way out" with scenarios {
  exercise = Exercise { ..valley, safety_zones: [Area { name: "Ledge", at: at(5, 2) }] }
  expect run(Exercise { ..exercise, safety_margin_minutes: 45 }).stdout.lines()[1]
    == "The fire has a path to Farm on which every cell is either protected or can't be dug in time with a way out."
  expect run(Exercise { ..exercise, safety_margin_minutes: 42 }).stdout.lines()[1]
    == "The closest left 1 of its 2 cells too late to dig with a way out."
}

// ## Going back to a zone
test "a crew leaves for the zone that it returns to, through a nearer one" with scenarios {
  stdout = """
    Best line found: 30 m (1 cell), finished 0:32:43 after ignition.
    Least margin: 0:27:16, where 0:10:00 is required.
    Area given up: 0.09 ha (1 cell).

      0         5
    0 ^ ^ ^ ^ ^ ^ ~ ~ ~ ~
    1 ^ * A . . # ~ ~ ~ ~
    2 ~ ~ ~ = ~ ~ ~ ~ ~ ~
    3 ~ ~ ~ = + = = = + @

    * ignition   : given up   A-Z line   # protected   @ crew's start
    . fuel kept   = road   ^ rock   ~ water   + safety zone

       Crew   From   To     Length    Start   Finish  Tightest   Dug by  Fire at   Margin
    A  Alpha  (2,1)  (2,1)    30 m  0:23:43  0:32:43     (2,1)  0:32:43  1:00:00  0:27:16

    Way out  Crew   From   Zone       Sets out     Walk  Route
    A        Alpha  (2,1)  Helispot    0:32:43  0:01:55  1E 2S 1E
    End      Alpha  (2,1)  Trailhead   0:32:43  0:03:21  1E 2S 5E

    Crew   Step   Cell   Done by  Fire at   Margin
    Alpha  walk   (8,3)  0:20:21
    Alpha  walk   (7,3)  0:20:43
    Alpha  walk   (6,3)  0:21:04
    Alpha  walk   (5,3)  0:21:26
    Alpha  walk   (4,3)  0:21:48
    Alpha  walk   (3,3)  0:22:09
    Alpha  walk   (3,2)  0:22:31
    Alpha  walk   (3,1)  0:23:07  2:00:00  1:36:52
    Alpha  walk   (2,1)  0:23:43  1:00:00  0:36:16
    Alpha  dig    (2,1)  0:32:43  1:00:00  0:27:16
    Alpha  leave  (3,1)  0:33:19  2:00:00  1:26:40
    Alpha  leave  (3,2)  0:33:55
    Alpha  leave  (3,3)  0:34:16
    Alpha  leave  (4,3)  0:34:38
    Alpha  leave  (5,3)  0:35:00
    Alpha  leave  (6,3)  0:35:21
    Alpha  leave  (7,3)  0:35:43
    Alpha  leave  (8,3)  0:36:04

    """
  expect run(lakeside, "--steps") == CommandResult { stdout }
}

test "the walk back may take longer than the longest escape" with scenarios {
  crew = Crew { ..alpha_at_trailhead, road_meters_per_hour: 1200 }
  stdout = """
    Best line found: 30 m (1 cell), finished 0:40:42 after ignition.
    Least margin: 0:19:18, where 0:10:00 is required.
    Area given up: 0.09 ha (1 cell).

      0         5
    0 ^ ^ ^ ^ ^ ^ ~ ~ ~ ~
    1 ^ * A . . # ~ ~ ~ ~
    2 ~ ~ ~ = ~ ~ ~ ~ ~ ~
    3 ~ ~ ~ = + = = = + @

    * ignition   : given up   A-Z line   # protected   @ crew's start
    . fuel kept   = road   ^ rock   ~ water   + safety zone

       Crew   From   To     Length    Start   Finish  Tightest   Dug by  Fire at   Margin
    A  Alpha  (2,1)  (2,1)    30 m  0:31:42  0:40:42     (2,1)  0:40:42  1:00:00  0:19:18

    Way out  Crew   From   Zone       Sets out     Walk  Route
    A        Alpha  (2,1)  Helispot    0:40:42  0:04:12  1E 2S 1E
    End      Alpha  (2,1)  Trailhead   0:40:42  0:10:12  1E 2S 5E

    """
  expect run(Exercise { ..lakeside, crews: [crew], longest_escape_minutes: 5 })
    == CommandResult { stdout }
}

test "crews with no work go back from their starts" with scenarios {
  crews: List<Crew> = [
    Crew { name: "Alpha", at: at(6, 3), ready_minutes: 20 },
    Crew { name: "Bravo", at: at(5, 3), ready_minutes: 90, return_to: "Trailhead" },
    Crew { name: "Charlie", at: at(7, 3), ready_minutes: 95, return_to: "Helispot" },
  ]
  stdout = """
    Best line found: 30 m (1 cell), finished 0:31:38 after ignition.
    Least margin: 0:28:21, where 0:10:00 is required.
    Area given up: 0.09 ha (1 cell).

      0         5
    0 ^ ^ ^ ^ ^ ^ ~ ~ ~ ~
    1 ^ * A . . # ~ ~ ~ ~
    2 ~ ~ ~ = ~ ~ ~ ~ ~ ~
    3 ~ ~ ~ = + @ @ @ + +

    * ignition   : given up   A-Z line   # protected   @ crew's start
    . fuel kept   = road   ^ rock   ~ water   + safety zone

       Crew   From   To     Length    Start   Finish  Tightest   Dug by  Fire at   Margin
    A  Alpha  (2,1)  (2,1)    30 m  0:22:38  0:31:38     (2,1)  0:31:38  1:00:00  0:28:21

    Way out  Crew     From   Zone       Sets out     Walk  Route
    A        Alpha    (2,1)  Helispot    0:31:38  0:01:55  1E 2S 1E
    End      Alpha    (2,1)  Helispot    0:31:38  0:01:55  1E 2S 1E
    End      Bravo    (5,3)  Trailhead   1:30:00  0:01:04  3E
    End      Charlie  (7,3)  Helispot    1:35:00  0:01:04  3W

    Crew     Step   Cell   Done by  Fire at   Margin
    Alpha    walk   (5,3)  0:20:21
    Alpha    walk   (4,3)  0:20:43
    Alpha    walk   (3,3)  0:21:04
    Alpha    walk   (3,2)  0:21:26
    Alpha    walk   (3,1)  0:22:02  2:00:00  1:37:57
    Alpha    walk   (2,1)  0:22:38  1:00:00  0:37:21
    Alpha    dig    (2,1)  0:31:38  1:00:00  0:28:21
    Alpha    leave  (3,1)  0:32:14  2:00:00  1:27:45
    Alpha    leave  (3,2)  0:32:50
    Alpha    leave  (3,3)  0:33:12
    Alpha    leave  (4,3)  0:33:33
    Bravo    leave  (6,3)  1:30:21
    Bravo    leave  (7,3)  1:30:43
    Bravo    leave  (8,3)  1:31:04
    Charlie  leave  (6,3)  1:35:21
    Charlie  leave  (5,3)  1:35:43
    Charlie  leave  (4,3)  1:36:04

    """
  expect run(Exercise { ..lakeside, crews }, "--steps") == CommandResult { stdout }
}

test "on the walk back, a cell of several zones counts as the named one's" with scenarios {
  exercise = Exercise {
    ..lakeside,
    crews: [
      Crew { name: "Alpha", at: at(7, 3), ready_minutes: 20, return_to: "Car park" },
      Crew { name: "Bravo", at: at(6, 3), ready_minutes: 90, return_to: "Car park" },
      Crew { name: "Charlie", at: at(6, 3), ready_minutes: 90 },
    ],
    safety_zones: [
      Area { name: "Turnout", at: at(5, 3), width: 2 },
      Area { name: "Car park", at: at(6, 3), width: 3 },
    ],
  }

  stdout = """
    Best line found: 30 m (1 cell), finished 0:32:00 after ignition.
    Least margin: 0:28:00, where 0:10:00 is required.
    Area given up: 0.09 ha (1 cell).

      0         5
    0 ^ ^ ^ ^ ^ ^ ~ ~ ~ ~
    1 ^ * A . . # ~ ~ ~ ~
    2 ~ ~ ~ = ~ ~ ~ ~ ~ ~
    3 ~ ~ ~ = = + @ @ + =

    * ignition   : given up   A-Z line   # protected   @ crew's start
    . fuel kept   = road   ^ rock   ~ water   + safety zone

       Crew   From   To     Length    Start   Finish  Tightest   Dug by  Fire at   Margin
    A  Alpha  (2,1)  (2,1)    30 m  0:23:00  0:32:00     (2,1)  0:32:00  1:00:00  0:28:00

    Way out  Crew     From   Zone      Sets out     Walk  Route
    A        Alpha    (2,1)  Turnout    0:32:00  0:02:16  1E 2S 2E
    End      Alpha    (2,1)  Car park   0:32:00  0:02:38  1E 2S 3E
    End      Bravo    (6,3)  Car park   1:30:00  0:00:00  -
    End      Charlie  (6,3)  Turnout    1:30:00  0:00:00  -

    """
  expect run(exercise) == CommandResult { stdout }
}

test "return_to doesn't change an answer in which no line qualifies" with scenarios {
  crew = Crew { name: "Alpha", at: at(9, 3), ready_minutes: 300, return_to: "Helispot" }
  stdout = """
    No line qualifies, and none is possible.
    The fire has a path to Farm on which every cell is either protected or can't be dug in time with a way out.
    That goes by the fire's arrival if nobody digs, with no credit for delaying it.

    """
  expect run(Exercise { ..lakeside, crews: [crew] }) == CommandResult { exit_code: 1, stdout }
}
