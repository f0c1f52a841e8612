// What the command prints about the line, or about there being none.
import server/scenarios { CommandResult }
import /src/exercises { Area, Crew, Exercise, Fuel, at, digs, farm, grass, valley, west_wind }
import /src/main { run }

// One row of grass, which is lit at its west end. The place and the crew are given by column.
fn strip(length: Int, cell_meters: Int, meters_per_minute: F64, place: Int, crew: Int) -> Exercise {
  Exercise {
    map: ["g".repeat(length)],
    cell_meters,
    safety_margin_minutes: 1,
    fuels: [grass(meters_per_minute)],
    ignition: at(0, 0),
    places: [farm(place, 0)],
    crews: [Crew { name: "Alpha", at: at(crew, 0), dig_meters_per_hour: digs(grass: 600) }],
  }
}

// A ridge with a gap at each end, between the fire and a town.
const two_gaps = Exercise {
  map: ["ggggggggg", "g^^^^^^^g", "ggggggggg"],
  fuels: [grass(3.0)],
  ignition: at(4, 0),
  places: [Area { name: "Town", at: at(0, 2), width: 9 }],
  crews: [Crew { name: "Alpha", at: at(4, 2), ready_minutes: 20 }],
}

// Strips of timber cross a lake. Each has its own crew, on a pad of road that may be a zone.
fn lake_crossings(count: Int, has_zones: Bool) -> Exercise {
  width = 2 * count - 1
  (timber, road) = ("t~".repeat(count)[..width], "=~".repeat(count)[..width])
  pads = List.filled_by(count, n => Area { name: "Pad {n + 1}", at: at(2 * n, 3) })
  Exercise {
    map: ["g".repeat(width), timber, timber, road],
    fuels: [grass(100.0), Fuel { name: "timber", symbol: "t", meters_per_minute: 0.2 }],
    ignition: at(count - 1, 0),
    places: [Area { name: "Town", at: at(0, 2), width }],
    crews: List.filled_by(count, n => Crew {
      name: "Crew {n + 1}",
      at: pads[n].at,
      ready_minutes: 20,
      dig_meters_per_hour: Map.of_pairs([("grass", 200), ("timber", 200)]),
    }),
    safety_zones: if has_zones { pads } else { List<Area>() },
  }
}

const answer_with_26: [u8] = embed "golden/26_stretches.txt"
const answer_with_28: [u8] = embed "golden/28_stretches.txt"

// ## A line is found
test "a protected edge needs no other place" with scenarios {
  exercise = Exercise {
    map: ["^^^^^^", "^ggggg", "^^^^^^"],
    ignition: at(1, 1),
    places: [],
    protect_edge: true,
    crews: [Crew { name: "Alpha", at: at(5, 1), ready_minutes: 30 }],
  }

  stdout = """
    Best line found: 30 m (1 cell), finished 0:40:12 after ignition.
    Least margin: 0:19:48, where 0:10:00 is required.
    Area given up: 0.18 ha (2 cells).

      0         5
    0 ^ ^ ^ ^ ^ ^
    1 ^ * : A . #
    2 ^ ^ ^ ^ ^ ^

    * ignition   : given up   A-Z line   # protected   @ crew's start
    . fuel kept   = road   ^ rock   ~ water

       Crew   From   To     Length    Start   Finish  Tightest   Dug by  Fire at   Margin
    A  Alpha  (3,1)  (3,1)    30 m  0:31:12  0:40:12     (3,1)  0:40:12  1:00:00  0:19:48

    """
  expect run(exercise) == CommandResult { stdout }
}

// The head runs at 320 m a minute, so it takes over 6 minutes to get to the far end.
test "a fire that crosses a cell in under two seconds still takes time" with scenarios {
  calm = strip(length: 200, cell_meters: 10, meters_per_minute: 20.0, place: 199, crew: 198)
  answer = run(Exercise { ..calm, wind: west_wind(30) }, "--arrivals")
  expect answer.stdout.words().list().last() == "6"
  expect answer.exit_code == 0
}

// The crew walks 300 m in 6 minutes, and digs for 6 seconds. The fire gets there in 10 minutes.
test "a crew keeps its pace over many small cells" with scenarios {
  answer = run(strip(length: 302, cell_meters: 1, meters_per_minute: 0.1, place: 2, crew: 301))
  expect answer.stdout.starts_with(
    "Best line found: 1 m (1 cell), finished 0:06:06 after ignition."
  )
}

// ## Short lines
test "two crews each close their own gap, though one could get to either first" with scenarios {
  crews: List<Crew> = [
    Crew { name: "West", at: at(0, 2), ready_minutes: 20 },
    Crew { name: "East", at: at(8, 2), ready_minutes: 10 },
  ]
  stdout = """
    Best line found: 60 m (2 cells), finished 0:29:36 after ignition.
    Least margin: 0:14:32, where 0:10:00 is required.
    Area given up: 0.81 ha (9 cells).
    Warning: the fire reaches the map's edge, and nothing beyond it is counted.

      0         5
    0 : : : : * : : : :
    1 A ^ ^ ^ ^ ^ ^ ^ B
    2 # # # # # # # # #

    * ignition   : given up   A-Z line   # protected   @ crew's start
    . fuel kept   = road   ^ rock   ~ water

       Crew  From   To     Length    Start   Finish  Tightest   Dug by  Fire at   Margin
    A  West  (0,1)  (0,1)    30 m  0:20:36  0:29:36     (0,1)  0:29:36  0:44:08  0:14:32
    B  East  (8,1)  (8,1)    30 m  0:10:36  0:19:36     (8,1)  0:19:36  0:44:08  0:24:32

    """
  expect run(Exercise { ..two_gaps, crews }) == CommandResult { stdout }
}

test "a crew digs both cells of a gap, and the slower one stays out of it" with scenarios {
  exercise = Exercise {
    map: ["gggggggggg", "^^^^^^^^gg", "gggggggggg", "=========="],
    fuels: [grass(3.0)],
    ignition: at(4, 0),
    places: [Area { name: "Town", at: at(0, 2), width: 10 }],
    crews: [
      Crew { name: "Alpha", at: at(3, 3), ready_minutes: 30, dig_meters_per_hour: digs(grass: 60) },
      Crew {
        name: "Bravo",
        at: at(7, 3),
        ready_minutes: 10,
        dig_meters_per_hour: digs(grass: 120),
      },
    ],
    safety_zones: [Area { name: "Base", at: at(5, 3) }],
  }

  stdout = """
    Best line found: 60 m (2 cells), finished 0:42:09 after ignition.
    Least margin: 0:11:58, where 0:10:00 is required.
    Area given up: 0.9 ha (10 cells).
    Warning: the fire reaches the map's edge, and nothing beyond it is counted.

      0         5
    0 : : : : * : : : : :
    1 ^ ^ ^ ^ ^ ^ ^ ^ A A
    2 # # # # # # # # # #
    3 = = = @ = + = @ = =

    * ignition   : given up   A-Z line   # protected   @ crew's start
    . fuel kept   = road   ^ rock   ~ water   + safety zone

       Crew   From   To     Length    Start   Finish  Tightest   Dug by  Fire at   Margin
    A  Bravo  (8,1)  (9,1)    60 m  0:11:33  0:42:09     (9,1)  0:42:09  0:54:08  0:11:58

    Way out  Crew   From   Zone  Sets out     Walk  Route
    A        Bravo  (9,1)  Base   0:42:09  0:03:21  1S 3W 1S 1W
    End      Alpha  (3,3)  Base   0:30:00  0:00:43  2E
    End      Bravo  (9,1)  Base   0:42:09  0:03:21  1S 3W 1S 1W

    """
  expect run(exercise) == CommandResult { stdout }
}

test "a crew closes the gap that the fire gets to first, and then walks back" with scenarios {
  exercise = Exercise {
    map: ["gggggggggg", "gg^g^^^^^^", "gggggggggg", "=========="],
    fuels: [grass(3.0)],
    ignition: at(7, 0),
    places: [Area { name: "Town", at: at(0, 2), width: 10 }],
    crews: [
      Crew {
        name: "Alpha",
        at: at(0, 3),
        ready_minutes: 10,
        dig_meters_per_hour: digs(grass: 120),
      },
    ],
  }

  stdout = """
    Best line found: 90 m (3 cells), finished 0:59:04 after ignition.
    Least margin: 0:15:03, where 0:10:00 is required.
    Area given up: 0.9 ha (10 cells).
    Warning: the fire reaches the map's edge, and nothing beyond it is counted.

      0         5
    0 : : : : : : : * : :
    1 B B ^ A ^ ^ ^ ^ ^ ^
    2 # # # # # # # # # #
    3 @ = = = = = = = = =

    * ignition   : given up   A-Z line   # protected   @ crew's start
    . fuel kept   = road   ^ rock   ~ water

       Crew   From   To     Length    Start   Finish  Tightest   Dug by  Fire at   Margin
    A  Alpha  (3,1)  (3,1)    30 m  0:12:16  0:27:16     (3,1)  0:27:16  0:44:08  0:16:51
    B  Alpha  (1,1)  (0,1)    60 m  0:28:28  0:59:04     (0,1)  0:59:04  1:14:08  0:15:03

    """
  expect run(exercise) == CommandResult { stdout }
}

test "a ridge's four gaps are closed at every margin that leaves time for it" with scenarios {
  exercise = Exercise {
    map: [
      "ggggggggggggggggggggggggggg",
      "ggggggggggggggggggggggggggg",
      "^^^^^^^^^^g^g^^^^^^^g^^^^^g",
      "ggggggggggggggggggggggggggg",
      "===========================",
    ],
    safety_margin_minutes: each(0, 5, 10, 15, 20, 25),
    ignition: at(22, 0),
    places: [Area { name: "Town", at: at(0, 3), width: 27 }],
    crews: [
      Crew { name: "Alpha", at: at(9, 4), ready_minutes: 10, dig_meters_per_hour: digs(grass: 60) },
    ],
  }

  expect run(exercise).stdout.starts_with("Best line found")
}

// ## Many stretches
test "up to 26 stretches each have one letter" with scenarios {
  stdout = answer_with_26.utf8_lossy()
  expect run(lake_crossings(26, has_zones: false)) == CommandResult { stdout }
}

test "after Z come AA and AB, on a wider map and in both tables" with scenarios {
  stdout = answer_with_28.utf8_lossy()
  expect run(lake_crossings(28, has_zones: true)) == CommandResult { stdout }
}

// ## The barriers are enough
test "the answer says when the barriers are enough" with scenarios {
  expect run(Exercise { ..valley, map: ["g=ggggg", "g=ggggg", "^^^^^^^"] }).stdout
    .starts_with("No digging is needed")
  expect run(Exercise { ..valley, map: ["gggg=gg", "gggg=gg", "^^^^^^^"] }).stdout
    .contains("so the line only saves ground")
}

test "behind a road, a line only saves ground" with scenarios {
  exercise = Exercise {
    map: ["gggg=g"],
    ignition: at(0, 0),
    places: [farm(5, 0)],
    crews: [Crew { name: "Alpha", at: at(4, 0), ready_minutes: 20 }],
  }

  stdout = """
    Best line found: 30 m (1 cell), finished 0:30:12 after ignition.
    Least margin: 0:29:48, where 0:10:00 is required.
    Area given up: 0.18 ha (2 cells).
    The barriers already keep the fire from every place, so the line only saves ground.
    Warning: the fire reaches the map's edge, and nothing beyond it is counted.

      0         5
    0 * : A . @ #

    * ignition   : given up   A-Z line   # protected   @ crew's start
    . fuel kept   = road   ^ rock   ~ water

       Crew   From   To     Length    Start   Finish  Tightest   Dug by  Fire at   Margin
    A  Alpha  (2,0)  (2,0)    30 m  0:21:12  0:30:12     (2,0)  0:30:12  1:00:00  0:29:48

    """
  expect run(exercise) == CommandResult { stdout }
}

// ## No line qualifies
test "when no line qualifies the answer says so, and exits with 1" with scenarios {
  expect run(Exercise { ..valley, safety_margin_minutes: 60 }) == CommandResult {
    exit_code: 1,
    stdout: "No line qualifies, and none is possible.\n"
      + "The fire has a path to Farm on which every cell is either protected or can't be dug in time.\n"
      + "That goes by the fire's arrival if nobody digs, with no credit for delaying it.\n",
  }

  expect run(Exercise { ..valley, safety_margin_minutes: 43 }) == CommandResult {
    exit_code: 1,
    stdout: "No line qualifies among those tried, though one that wasn't tried might.\n"
      + "The closest left 1 of its 2 cells too late to dig.\n",
  }
}

// The fire is 10 minutes from the farm, where the crew could dig its own cell in 6 seconds.
test "the crews aren't called too slow for a cell that's only protected" with scenarios {
  answer = run(strip(length: 2, cell_meters: 1, meters_per_minute: 0.1, place: 1, crew: 1))
  expect answer.exit_code == 1
  expect answer.stdout.contains("on which every cell is either protected or can't be dug in time")
}

test "one crew can't close both of a ridge's gaps, and the near miss is given" with scenarios {
  stdout = """
    No line qualifies among those tried, though one that wasn't tried might.
    The closest left 1 of its 2 cells too late to dig.

    """
  expect run(two_gaps) == CommandResult { exit_code: 1, stdout }
}

test "a road on a diagonal doesn't stop the fire" with scenarios {
  exercise = Exercise {
    map: ["ggg=g", "gg=gg", "g=ggg", "=gggg"],
    ignition: at(0, 0),
    places: [farm(4, 3)],
    crews: [Crew { name: "Alpha", at: at(4, 3), ready_minutes: 600 }],
  }

  stdout = """
    No line qualifies, and none is possible.
    The fire has a path to Farm on which every cell is either protected or can't be dug in time.
    That goes by the fire's arrival if nobody digs, with no credit for delaying it.

    Minutes until the fire arrives, if nobody digs (- is never):
    y\\x   0    1    2    3    4
      0   0   30   60    -  144
      1  30   42    -  102  132
      2  60    -   84  114  144
      3   -  102  114  127  157

    """
  expect run(exercise, "--arrivals") == CommandResult { exit_code: 1, stdout }
}
