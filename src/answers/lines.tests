// What the command prints about the line, or about there being none.
import server/scenarios { CommandResult }
import /src/exercises { Area, Crew, Exercise, at, farm, grass }
import /src/main { run }

// ## A line is found
test "a protected edge needs no other place" with scenarios {
  exercise = Exercise {
    map: ["^^^^^^", "^ggggg", "^^^^^^"],
    ignition: at(1, 1),
    places: [],
    protect_edge: true,
    crews: [Crew { name: "Alpha", at: at(5, 1), ready_minutes: 30 }],
  }

  stdout = """
    Best line found: 30 m (1 cell), finished 0:40:12 after ignition.
    Least margin: 0:19:48, where 0:10:00 is required.
    Area given up: 0.18 ha (2 cells).

      0         5
    0 ^ ^ ^ ^ ^ ^
    1 ^ * : A . #
    2 ^ ^ ^ ^ ^ ^

    * ignition   : given up   A-Z line   # protected   @ crew's start
    . fuel kept   = road   ^ rock   ~ water

       Crew   From   To     Length    Start   Finish  Tightest   Dug by  Fire at   Margin
    A  Alpha  (3,1)  (3,1)    30 m  0:31:12  0:40:12     (3,1)  0:40:12  1:00:00  0:19:48

    """
  expect run(exercise) == CommandResult { stdout }
}

// ## The barriers are enough
test "behind a road, a line only saves ground" with scenarios {
  exercise = Exercise {
    map: ["gggg=g"],
    ignition: at(0, 0),
    places: [farm(5, 0)],
    crews: [Crew { name: "Alpha", at: at(4, 0), ready_minutes: 20 }],
  }

  stdout = """
    Best line found: 30 m (1 cell), finished 0:30:12 after ignition.
    Least margin: 0:29:48, where 0:10:00 is required.
    Area given up: 0.18 ha (2 cells).
    The barriers already keep the fire from every place, so the line only saves ground.
    Warning: the fire reaches the map's edge, and nothing beyond it is counted.

      0         5
    0 * : A . @ #

    * ignition   : given up   A-Z line   # protected   @ crew's start
    . fuel kept   = road   ^ rock   ~ water

       Crew   From   To     Length    Start   Finish  Tightest   Dug by  Fire at   Margin
    A  Alpha  (2,0)  (2,0)    30 m  0:21:12  0:30:12     (2,0)  0:30:12  1:00:00  0:29:48

    """
  expect run(exercise) == CommandResult { stdout }
}

// ## No line qualifies
test "one crew can't close both of a ridge's gaps, and the near miss is given" with scenarios {
  exercise = Exercise {
    map: ["ggggggggg", "g^^^^^^^g", "ggggggggg"],
    fuels: [grass(3.0)],
    ignition: at(4, 0),
    places: [Area { name: "Town", at: at(0, 2), width: 9 }],
    crews: [Crew { name: "Alpha", at: at(4, 2), ready_minutes: 20 }],
  }

  stdout = """
    No line qualifies among those tried, though one that wasn't tried might.
    The closest left 1 of its 2 cells too late to dig.

    """
  expect run(exercise) == CommandResult { exit_code: 1, stdout }
}

test "a road on a diagonal doesn't stop the fire" with scenarios {
  exercise = Exercise {
    map: ["ggg=g", "gg=gg", "g=ggg", "=gggg"],
    ignition: at(0, 0),
    places: [farm(4, 3)],
    crews: [Crew { name: "Alpha", at: at(4, 3), ready_minutes: 600 }],
  }

  stdout = """
    No line qualifies, and none is possible.
    The fire has a path to Farm on which every cell is either protected or can't be dug in time.
    That goes by the fire's arrival if nobody digs, with no credit for delaying it.

    Minutes until the fire arrives, if nobody digs (- is never):
    y\\x   0    1    2    3    4
      0   0   30   60    -  144
      1  30   42    -  102  132
      2  60    -   84  114  144
      3   -  102  114  127  157

    """
  expect run(exercise, "--arrivals") == CommandResult { exit_code: 1, stdout }
}
