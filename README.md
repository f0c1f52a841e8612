# Where a Fire Line Fits

`fireline` gives a worked answer to the question of where to dig, for division supervisors in
training. An instructor describes a practice wildfire: the land, the wind, the places to protect and
the crews. The command works out when the fire gets to each part of the map, and looks for a line that
the crews could finish with time to spare. It prints the best line that it found, who digs each
stretch and when, and how much ground is given up. If no line qualifies, it says so.

Its fire model is for teaching, and isn't fit for a real incident. Read [its limits](#limits) before
you teach from an answer.

## Running it
From this folder, build the command and give it a scenario. The first build takes a minute or two.

    stet release -o out/fireline
    out/fireline examples/valley.json

In [that scenario](examples/valley.json), a west wind drives a fire up a valley toward a farm, and one
crew waits on the road. The command prints this:

```text
Best line found: 90 m (3 cells), finished 0:58:44 after ignition.
Least margin: 0:14:43, where 0:10:00 is required.
Area given up: 1.08 ha (12 cells).

  0         5
0 ^ ^ ^ ^ ^ ^ ^ ^ ^ ^
1 ^ : : : : A . . # .
2 ^ * : : : A . . . .
3 ^ : : : : A . . . .
4 = = = = = = = = = @

* ignition   : given up   A-Z line   # protected   @ crew's start
. fuel kept   = road   ^ rock   ~ water

   Crew   From   To     Length    Start   Finish  Tightest   Dug by  Fire at   Margin
A  Alpha  (5,3)  (5,1)    90 m  0:17:02  0:58:44     (5,1)  0:58:44  1:13:27  0:14:43
```

The crew Alpha digs the three cells that are marked A, from south to north. It finishes the last one
14 minutes and 43 seconds before the fire would get there, where the scenario asks for 10 minutes.

Times are h:mm:ss from the ignition. A cell is (x,y), counted from 0 at the northwest corner. A
stretch is a run of cells that one crew digs without a break. Its margin is that of its tightest cell:
when the fire would get there, less when it's dug. Fractions of a second aren't printed, so a margin
may be a second less than those two suggest. Stretches are named like a spreadsheet's columns, so
after Z come AA, AB and so on, and each cell of the map is then as wide as the longest name.

## Writing a scenario
A scenario is a JSON file, and a copy of examples/valley.json is a good start. Give the command the
file's name, or `-` to have it read standard input.

| Field | What it holds |
|-|-|
| `cell_meters` | The side of a cell. |
| `map` | Rows from north to south. Each character is a fuel's symbol, `=` road, `^` rock or `~` water. |
| `fuels` | Each has a `name`, a `symbol` from a to z, and its spread in `meters_per_minute` on flat ground with no wind. |
| `slopes` | Optional. Rows like the map's, with a word for each cell: `0` is flat, and `25NE` rises 25% toward the northeast. |
| `wind` | `km_per_hour`, and `from_degrees`, where 270 is from the west. |
| `ignition` | Its `x` and `y`. |
| `places` | What to protect. Each has a `name`, its northwest cell `at`, and optionally a `width` and `height` in cells. |
| `protect_edge` | Optional. If `true`, the outermost cells are protected too, so the line has to close around the fire. |
| `crews` | Each has a `name`, a starting cell `at`, and `dig_meters_per_hour` for every fuel. Optional: `ready_minutes` (0), `walk_meters_per_hour` (3000), `road_meters_per_hour` (5000), and `return_to`, the exact name of the safety zone that it goes back to. |
| `safety_margin_minutes` | How long before the fire's arrival a crew has to be done with a cell. |
| `safety_zones` | Optional. Each is written like a place, has its own name, and is all road or rock. They may overlap, and an empty list means none. |
| `longest_escape_minutes` | Optional, and only with zones. The longest that the way out from a dug cell may take, from 1 to 1,000,000. |

## More about the answer
`--steps` also lists each step of each crew, and `--arrivals` prints the fire's arrival time at every
cell. examples/pine-ranch.json is a fuller exercise, with slopes, two crews and safety zones:

    out/fireline examples/pine-ranch.json --steps --arrivals

With zones, the map shows them as `+`, and another table follows the stretches:

```text
Way out  Crew      From     Zone          Sets out     Walk  Route
A        Hotshots  (22,8)   Staging area   2:25:14  0:11:38  7E 10S 4E
...
End      Crew 7    (6,4)    Boat ramp      4:32:35  0:22:12  6W 18S 1E 1S 6E 1N 1E 3N
```

A stretch's row is for the cell whose way out takes longest, or on a tie the first dug. An `End` row
is the walk by which a crew leaves, which `--steps` lists as `leave` steps. A route gives its straight
legs in cells, or `-` for a crew that's already in the zone that it's heading for. The finishing time
and the least margin only cover digging.

When no line qualifies, the answer says whether one is impossible or just wasn't found.

The exit code is 0 if a line qualifies, 1 if none does, 2 for bad input and 3 if output was lost.
If a pipe's reader has gone, as with `| head`, the program ends quietly, and a shell gives 141.

## The model
**Fire** moves to any of a cell's eight neighbors, and never into a road, rock, water or a dug cell.
Wind and slope add up to one push of U km/h, with a slope of 4% counting as 1 km/h uphill. The fire's
head runs H = (1 + U/10)² times as fast as the fuel's calm rate, and its back at the calm rate. At an
angle θ from the push, it takes (1 + cos θ) / 2H + (1 − cos θ) / 2 of the calm time. A step is half in
each of its two cells, and the fire arrives at a cell when it gets to the middle. Arrival times assume
that nobody digs, since a line can only delay the fire.

**Crews** walk north, south, east or west, over anything but water, and dig the cell that they're in.
A walk is half in each of its two cells. The safety margin applies for as long as a crew is in a cell,
whether it's digging, walking in or walking out, until it has dug its last cell, or with zones until
it has left for one and got there. A zone's cell is safe at any time, whatever burns beside it.

**A way out** is a crew's quickest safe walk to any zone's cell, and on a tie to the zone that's
listed first. It goes by the fire's arrival if nobody digs, since a line may fail. With zones, a crew
only digs a cell if it has a way out as it finishes, within any limit, and it leaves after its last
cell. One with no work leaves when it's ready, however long the walk. One with no way out from its
start gets no work, and a warning, even if no line qualifies. Without zones nobody leaves, and
when a line qualifies, there's a warning for a crew with no work whose starting cell is given up, or
is a road or a rock with any of its eight neighbors given up.

**A crew with a `return_to`** leaves for that zone instead of the nearest, by the quickest safe walk
to any of its cells. That walk may pass through other zones, and has no limit. If there's no safe
walk there, the crew ends in the nearest zone, and the answer warns. `return_to` only changes that
crew's `End` row, its `leave` steps and that warning: never the line, who digs it or when, the
stretches' ways out, or an answer in which no line qualifies.

**A line** only has cells that shield some fuel: each touches a cell of fuel that's neither burned
nor dug. Of such lines, the best gives up the least area, and then has the fewest cells. So a crew
with time to spare doesn't dig a cell just to keep that cell from burning. On the map `gg`, `gg`,
`g^`, with the fire at (0,0) and a place at (0,2), the line is the middle row, and (1,0) is given up.

**The search** proposes lines as minimum cuts between the fire and the places, and checks each against
the crews' progress. A line of up to six cells is only turned down if no sharing among the crews, in
any order, digs it in time.

## Limits
- **A road that's drawn on a diagonal doesn't stop the fire, and nothing warns of it.** The fire slips
  between cells that only meet at a corner, so draw a barrier with cells that share sides.
- **"No way out" and "can't get back" assume that the line fails.** So a crew may get either warning
  on ground that the finished line keeps.
- **A crew may dig a cell whose border is burning.** The safety margin counts to when the fire gets to
  the middle of the cell, and in slow fuel that's long after it crosses the border.
- **Without zones, an idle crew whose starting cell is dug by another gets no warning,** though that
  cell is beside ground that's given up.
- **The search doesn't try every line,** so a better one may exist. Before saying that it found none,
  it goes through all the lines of up to six cells, unless that takes over 10,000 cuts, as it can with
  long corridors side by side. When time is tight it can miss a longer line, even a straight one that
  starts where a crew stands.
- **A hard map can take minutes,** and nothing is printed until the search ends. Open maps on which
  the crews can only just keep up with the fire are slow, and so are some with long corridors.

### How often the search misses
Of 2,054 drawn maps of up to 32 by 32 that had a line at a margin of 10 to 30 minutes, it found none
at 10 on one. On one in six, it gave up more ground at 10 than at a stricter margin. It found a line
on each of 5,120 ridges whose two to four gaps could be dug in time.

### How long it takes
These times are for nine or ten hard open maps of each size, with 3 to 20 crews, on four cores. Eight
of each are those of slow/hard_maps.py.

| Map | Time |
|-|-|
| 40 by 40 | about a second or less |
| 100 by 100 | 1 to 13 seconds |
| 200 by 200 | 8 to 45 seconds |
| 300 by 300 | 47 to 210 seconds |

Open maps aren't the only slow ones. The map of test/corridors.py was stretched to 100 cells wide,
with the fire at 1 m a minute, and a wall and open fuel were added below it to make 100 rows. It took
18 seconds to find no line.

## What's proved, checked and tested
A line is only printed once it has passed a proved check that it keeps the fire from every protected
place, and that the crews can dig it with the safety margin. It's only tested that the search finds a
line, and a good one, and that the scenario is read and the answer worded rightly.

The searches themselves aren't proved. Instead, every run checks what they find: the arrival times,
the line, each way out, and each "no way out", "can't get back" and "none is possible". If a check
fails, the program stops without an answer. It's proved that whatever passes those checks keeps the
rules below, for any scenario. src/solution.stet gathers the claims.

In these rules, the fire's times are to the middle of a cell, and as if nobody digs. A crew is *safe*
while the fire is at least the safety margin from reaching its cell, or any cell beside it if the crew
is on a road or a rock. In a zone it's always safe. The [limits](#limits) say what that leaves
out.

**The fire**
- A cell's arrival time is that of the fire's quickest route there. If it has none, the fire has no
  route there.

**A line that's found**
- With the line and the existing barriers, no grid path leads from the fire to a protected place.
  However the fire runs toward one, it meets a cell that was finished at least the safety margin
  earlier. No protected cell is dug.
- The cells that are marked as given up are all that the fire can still reach, and no others.
- Each crew sets out from its starting cell, no sooner than it's ready, and takes one step at a time.
  It digs the fuel that it's in, or walks to a cell that shares a side and isn't water, and never
  beats its rates.
- A crew with work is safe at every moment from when it's ready until its last cell is dug. Without
  zones, it isn't proved safe after that, and nor is a crew with no work.
- Every dug cell is in a stretch, with the time that it's finished and the fire's arrival there. A
  stretch's margin is the least among its cells.
- No two stretches get the same name. Putting the names on the map and in the tables is only tested.
- Without zones, a starting cell is judged to need a warning just when it's given up, or is a road or
  a rock that touches a cell that is. That each idle crew on such a cell is warned is only tested.

**With zones**
- As a crew finishes each cell, it has a walk to a zone that's safe at every moment, keeps to the
  rules above for walking, and takes no more than any `longest_escape_minutes`.
- Each crew leaves by a safe walk to a zone, of any length, from its last cell, or from its start if
  it has no work. The one exception is a crew with no work and no safe walk to any zone.
- If a crew has a `return_to`, it ends in that zone, unless no safe walk leads there from where it
  leaves.

**"None is possible"** means that the fire has a path to the place that's named, and that no crew can
dig any cell of that path under the rules above. It doesn't consider plans that dig a protected cell,
count on a line to delay the fire, or, with zones, dig a cell with no way out within the limit.

**The output** is the report on the answer for the scenario that was read, and nothing else. Unless
writing it fails, the exit code of an answer is 0 just when a line was found.

### Where the proofs stop
They start from the scenario as it was read, and from the time to cross each cell. They count in
whole hundredths of a second, and end at the cells and times that the report is given. So these are
only tested:
- Reading the scenario, the spread formula, and turning an answer into text, a map, totals and
  warnings. A separate checker in test/ works from the JSON, and checks what the built program prints
  on a large map and on 2,000 random ones, about half with zones. On some of those it also compares
  the answer on one core.
- That a way out is the quickest, which zone it goes to on a tie, and which one a stretch's row shows.
- That a walk back is the quickest, and that a crew that can't get back goes to the nearest zone.
- That `return_to` changes nothing else. The checker runs each of its maps that has zones with and
  without it, and compares the answers.
- That rounding hurries the fire, or slows a crew, by less than a second in 50 cells.
- That the checks pass, so that there's an answer at all. It's also checked on every run, with no
  claim, that no cell is dug twice.
- That a cut is a minimum, that every dug cell shields some fuel, where one stretch ends and the next
  begins, and a stretch's `Start` time.
- That no line of up to six cells is turned down or missed wrongly. On small maps and on ridges, the
  tests raise the margin until there's no line, and have an exhaustive search confirm it.
- That the search finds a line, and a good one. It's compared with an exhaustive search over the
  lines in which every cell shields some fuel. On the test's maps of up to 12 cells with one small
  place, it has to find a line whenever one exists, and the best one 95% of the time. A second test
  has maps of up to 7 by 7 with at most 10 cells of unprotected fuel, with several places, wide ones
  or a protected edge, and crews of different paces. There it has to find the best line 95% of the
  time. When last measured, it found a line on all 614 that had one. On larger maps it misses the
  best more often, as measured above.
- That it does so with zones. On the second test's kind of map, it has to find a line 99% of the time
  that one exists, and the best one 95% of the time. On maps of up to 24 by 24, where the plan without
  zones already had its ways out, adding them gave up more ground about one time in twenty.

## Working on it
`stet test` runs the tests, and `stet test --scripts` also runs the scripts in test/ on the built
program. `stet prove` proves the claims. NOTES.md has the rules that a change has to keep.

| The job | Its modules in src/ |
|-|-|
| Reading a scenario | scenario_file, scenario, zones, grid |
| Running the fire | spread, fire |
| Moving the crews | field, paces, routes, best_times, diggable, escape_times |
| Looking for a line | search, attempt, short_lines, cuts, schedule, sharing, chains |
| Checking what was found | solution, plan, containment, retreat, impossibility, escape_bounds, crew_rules |
| Giving the answer | main, warnings, stretches, report, drawing |

The checks, the claims' definitions and the tests' slow models may look like copies of the code that
they judge. They're kept apart on purpose, so that one slip can't change both. A test of the whole
command builds an `Exercise`, from src/exercises.tests, and goes in src/main.tests or src/answers/.
