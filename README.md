# Where a Fire Line Fits

`fireline` works out when a practice wildfire reaches each cell of a landscape. It then uses minimum
cuts to propose containment lines, checks them against the crews' progress, and prints the best one
that it found, the area given up and each stretch's time margin. Its fire model is for teaching, and
isn't fit for a real incident.

Build it with `stet release -o out/fireline`, and then run:

    out/fireline examples/valley.json

```text
Best line found: 90 m (3 cells), finished 0:58:46 after ignition.
Least margin: 0:14:41, where 0:10:00 is required.
Area given up: 1.08 ha (12 cells).

  0         5
0 ^ ^ ^ ^ ^ ^ ^ ^ ^ ^
1 ^ : : : : A . . # .
2 ^ * : : : A . . . .
3 ^ : : : : A . . . .
4 = = = = = = = = = @

* ignition   : given up   A-Z line   # protected   @ crew's start
. fuel kept   = road   ^ rock   ~ water

   Crew   From   To     Length    Start   Finish  Tightest   Dug by  Fire at   Margin
A  Alpha  (5,3)  (5,1)    90 m  0:17:04  0:58:46     (5,1)  0:58:46  1:13:27  0:14:41
```

Times are h:mm:ss from the ignition. A cell is (x,y), counted from 0 at the northwest corner. A
stretch's margin is that of its tightest cell: when the fire would get there, less when it's dug.

`--steps` also lists each step of each crew, and `--arrivals` prints the fire's arrival time at every
cell. examples/pine-ranch.json is a fuller exercise, with slopes and two crews:

    out/fireline examples/pine-ranch.json --steps --arrivals

The exit code is 0 if a line qualifies, 1 if none does, 2 for bad input and 3 if output was lost.
When none qualifies, the answer says whether a line is impossible or just wasn't found. The search
doesn't try every line, so a better one may exist.

On four cores, a 40 by 40 map takes under a second, and a 100 by 100 map a few seconds. A 200 by 200
map can take over a minute if the fire outruns the crews.

## The scenario
It's a JSON file, or `-` for standard input. [examples/valley.json](examples/valley.json) is one to
start from.

| Field | What it holds |
|-|-|
| `cell_meters` | The side of a cell. |
| `map` | Rows from north to south. Each character is a fuel's symbol, `=` road, `^` rock or `~` water. |
| `fuels` | Each has a `name`, a `symbol` from a to z, and its spread in `meters_per_minute` on flat ground with no wind. |
| `slopes` | Optional. Rows like the map's, with a word for each cell: `0` is flat, and `25NE` rises 25% toward the northeast. |
| `wind` | `km_per_hour`, and `from_degrees`, where 270 is from the west. |
| `ignition` | Its `x` and `y`. |
| `places` | What to protect. Each has a `name`, its northwest cell `at`, and optionally a `width` and `height` in cells. |
| `protect_edge` | Optional. If `true`, the outermost cells are protected too, so the line has to close around the fire. |
| `crews` | Each has a `name`, a starting cell `at`, and `dig_meters_per_hour` for every fuel. Optional: `ready_minutes` (0), `walk_meters_per_hour` (3000) and `road_meters_per_hour` (5000). |
| `safety_margin_minutes` | How long before the fire's arrival a crew has to be done with a cell. |

## The model
**Fire** moves to any of a cell's eight neighbors, and never into a road, rock, water or a dug cell.
So a road or a line only holds where its cells share sides. Wind and slope add up to one push of U
km/h, with a slope of 4% counting as 1 km/h uphill. The fire's head runs H = (1 + U/10)² times as
fast as the fuel's calm rate, and its back at the calm rate. At an angle θ from the push, it takes
(1 + cos θ) / 2H + (1 − cos θ) / 2 of the calm time. A step is half in each of its two cells. Arrival
times assume that nobody digs, since a line can only delay the fire.

**Crews** walk north, south, east or west, over anything but water, and dig the cell that they're in.
The safety margin applies to every cell that they walk into, as well as those they dig.

**A line** only has cells that shield some fuel: each touches a cell of fuel that's neither burned nor
dug. Of such lines, the best gives up the least area, and then has the fewest cells. So a crew with
time to spare doesn't dig a cell just to keep that cell from burning. On the map `gg`, `gg`, `g^`, with
the fire at (0,0) and a place at (0,2), the line is the middle row, and (1,0) is given up.

## What's proved, checked and tested
Every line goes through one check before it's printed, and the program stops if it fails. It's proved
that a line which passes that check has these properties:
- With the line and the existing barriers, no grid path leads from the fire to a protected place,
  and every cell that the fire can still reach is marked as given up.
- No cell is dug or walked into later than the fire's arrival there minus the safety margin.
- Each crew's steps come one after another, and after it's ready.

The arrival times are checked on every run too, and it's proved that times which pass are never later
than the fire could get there by any route, given the time to cross each cell.

The same check of a line covers the crews' rates and routes, and keeps them off roads that the fire
is beside. Those parts of it are only tested. So are reading the scenario, the spread formula, that
arrival times aren't too early or the area too large, that a cut is a minimum, and the printed text.

That the search finds a line, and only says "impossible" when it is, is tested against an exhaustive
search on maps of up to 12 cells. There it has to find a line whenever one exists, and the best one
at least 95% of the time. On larger maps it can miss one.
