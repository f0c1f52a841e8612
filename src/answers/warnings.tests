// The warnings that the command prints about crews.
import server/scenarios { CommandResult }
import /src/exercises { Area, Crew, Exercise, at, farm }
import /src/main { run }

// ## A crew that can't get back
test "the warnings assume that the line fails, even on ground that it keeps" with scenarios {
  exercise = Exercise {
    map: ["ggggg=", "~~~g~~", "~~~=~~"],
    ignition: at(0, 0),
    places: [farm(4, 0)],
    crews: [
      Crew { name: "Alpha", at: at(5, 0), ready_minutes: 0 },
      Crew { name: "Bravo", at: at(5, 0), ready_minutes: 120, return_to: "Trucks" },
      Crew { name: "Charlie", at: at(3, 1), ready_minutes: 120 },
    ],
    safety_zones: [Area { name: "Ledge", at: at(5, 0) }, Area { name: "Trucks", at: at(3, 2) }],
  }

  stdout = """
    Best line found: 30 m (1 cell), finished 0:11:24 after ignition.
    Least margin: 0:18:36, where 0:10:00 is required.
    Area given up: 0.09 ha (1 cell).
    Warning: the fire reaches the map's edge, and nothing beyond it is counted.
    Warning: Bravo can't get back to Trucks safely, and ends in Ledge.
    Warning: Charlie has no way out from its start.

      0         5
    0 * A . . # @
    1 ~ ~ ~ @ ~ ~
    2 ~ ~ ~ + ~ ~

    * ignition   : given up   A-Z line   # protected   @ crew's start
    . fuel kept   = road   ^ rock   ~ water   + safety zone

       Crew   From   To     Length    Start   Finish  Tightest   Dug by  Fire at   Margin
    A  Alpha  (1,0)  (1,0)    30 m  0:02:24  0:11:24     (1,0)  0:11:24  0:30:00  0:18:36

    Way out  Crew   From   Zone   Sets out     Walk  Route
    A        Alpha  (1,0)  Ledge   0:11:24  0:02:24  4E
    End      Alpha  (1,0)  Ledge   0:11:24  0:02:24  4E
    End      Bravo  (5,0)  Ledge   2:00:00  0:00:00  -

    """
  expect run(exercise) == CommandResult { stdout }
}
