# Reviews

## 2027-01-09, at 9390907 (a second look)
**Two bugs found.** Neither puts a crew or a place at risk in a printed plan. Unless a case says
otherwise, it has 30 m cells, a margin of 10 minutes, no wind, a fuel `g` that spreads at 1 m a
minute, and crews that dig 200 m an hour. Both bugs show in a release build too.

### Bugs
1. **It says that a line is too late to dig when the crews can dig it in time.** A ridge has a gap at
   each end, and a crew stands beside each gap:

   ```json
   {"cell_meters": 30, "safety_margin_minutes": 10,
    "wind": {"km_per_hour": 0, "from_degrees": 270}, "ignition": {"x": 4, "y": 0},
    "places": [{"name": "Town", "at": {"x": 0, "y": 2}, "width": 9}],
    "fuels": [{"name": "g", "symbol": "g", "meters_per_minute": 3}],
    "crews": [
      {"name": "West", "at": {"x": 0, "y": 2}, "ready_minutes": 20, "dig_meters_per_hour": {"g": 200}},
      {"name": "East", "at": {"x": 8, "y": 2}, "ready_minutes": 10, "dig_meters_per_hour": {"g": 200}}],
    "map": ["ggggggggg", "g^^^^^^^g", "ggggggggg"]}
   ```

   - The right answer is a line of 2 cells. West finishes (0,1) at 0:29:36, East finishes (8,1) at
     0:19:36, and the fire gets to both at 0:44:08. The program prints that line itself if East is
     ready later, at 20 minutes, or if the crews' ready times are swapped.
   - It exits with 1, and says "No line qualifies among those tried, though one that wasn't tried
     might. The closest left 1 of its 2 cells too late to dig." It does so with East ready at any of
     10 to 15 minutes.
   - This goes beyond README.md's "doesn't try every line". The two gaps are the only line of 2 cells
     that could be dug, so the answer rejects the very line that qualifies. A trainee who sends each
     crew to its own gap is told that it doesn't work.
   - Of 1,450 such two-gap maps on which each crew could close its own gap, 30 got no line.
2. **A 100 by 100 map can take over two minutes.** The ticket for zones (6334f85) says that with them
   such a map "should still take seconds", and README.md gives 25 seconds for a hard one.
   - 100 by 100, all `g` at 3 m a minute but for a road along the last row. Fire at (50,50), no places,
     `protect_edge`, and a zone at (0,99). All the crews start there, ready at 20 minutes.
   - On four idle cores, 20 crews that dig 60 m an hour took 138 seconds, 10 at 120 took 82, and 6 at
     200 took 50. Each found a line that passed test/answer_check.py.
   - Without the zone, the 20 crews took 126 and 143 seconds in two runs.

### For the owner to decide
1. **The search can miss a line that has half an hour to spare.** This adds to gap 3 of the last
   review, where time was tight.
   - 27 by 5. Rows 0, 1 and 3 are `g`, row 2 is rock but for `g` at x = 10, 12, 20 and 26, and row 4 is
     road. Fire at (22,0), all of row 3 protected, and a crew at (9,4) that's ready at 10 minutes and
     digs 60 m an hour.
   - With a margin of 0, 5, 10, 15 or 20 it finds no line. With 25 it finds one whose least margin is
     0:39:41.
   - On 6,000 ridges with two to four gaps, it said "among those tried" 141 times. In 28 of those, the
     crews could simply have dug the gaps in time.
2. **A road that's drawn on a diagonal doesn't stop the fire, and the answer doesn't say why.** On the
   map `ggg=g`, `gg=gg`, `g=ggg`, `=gggg`, with the fire at (0,0) and a place and a crew at (4,3), the
   crew digs three cells along the road. If it's ready at 600 minutes, "none is possible". Should
   there be a warning where the fire slips between the corners of two barriers?
3. **One letter can stand for two stretches.** Bug 2's layout at 40 by 40, with the fire at (20,20), no
   zone and 6 crews at (0,39) that dig 200, has 27 stretches. Two crews each have an `A`, which the
   map can't tell apart.
4. **A zone isn't always named when it's refused,** as NOTES.md says it is. With a `width` of 0, the
   message is `"safety_zones[1].width": must be at least 1`. That's enough to find it.

### What else I tried
- 3,500 maps of 12 to 40 cells a side, about 1,100 with zones. All passed test/answer_check.py. On none
  did a straight line or a box, dug by one crew, work where the program found no line, or give up a
  third less ground.
- 1,564 of those again: mirrored, with the crews reversed, with an unused fuel, with a crew more, and
  with a faster crew. Only mirroring ever lost a line, or doubled the area. Five had a line just one
  way round, and one gave up 1,166 cells one way and 273 the other.
- 1,500 without `return_to` against a build from before that ticket (d93dda0). The output was the same.
- Long thin maps, scattered rock, street grids with an escape limit, 100 zones, 462 places and 40
  crews. None took over 30 seconds, or panicked.
- Input and output pipes that stall for 100 seconds, closed streams, a file name that isn't UTF-8,
  nulls, and winds near zero. Each was handled or refused.

## 2027-01-09, at ab84677 (after `return_to`)
**No bug found.** Five gaps that README.md or NOTES.md names could hurt a user, and are listed below
for the owner.

What I tried, on the built program:
- About 6,400 maps of up to 26 by 26, with patches of fuel, winding roads, rivers, overlapping zones
  and up to five crews. Those with zones were run with and without `return_to`. Every answer passed
  test/answer_check.py. Those with a line, or a near miss, were run again with a crew fewer, later
  crews or a stricter margin.
- 1,762 open maps on which a straight line from the crew's start only just works. All got a line.
- Odd input: `return_to` of each JSON type, names with accents, quotes, emoji or control characters,
  repeated keys, a byte order mark, UTF-16, a file cut short or given twice, the program's own
  output, a link, a folder, bad slopes and 64-bit coordinates. Each was read rightly or refused.
- About 1,100 maps of 90 to 100 cells a side, with up to 20 crews. None took over 10 seconds, or
  panicked. An easy 1,000 by 1,000 map took 7 seconds and 1.5 GB.

### For the owner to decide
Unless a case says otherwise, it has 30 m cells, a margin of 10 minutes, no wind, a fuel `g` that
spreads at 1 m a minute, and crews that dig 200 m an hour.

1. **A crew can be sent into a cell that's already burning.** The margin counts to the cell's middle.
   - Map `gtg`, where `g` spreads at 15 and `t` at 0.2. Fire at (0,0), place at (2,0), and a crew
     there that's ready at 45 minutes.
   - It digs (1,0) from 0:45:36 to 0:54:36, with "Margin 0:21:24". The fire crossed into that cell at
     0:01:00. Should the margin count to the cell's border?
2. **A crew can be left beside the fire with no warning.** Both cases have the fire at (0,0) and a
   place at (5,1).
   - Map `gggggg`, `g=gggg`, `gggggg`, with crews at (5,1) and (1,1), both ready at 45 minutes. The
     second has no work, and stays on a road cell that touches five burned cells. On fuel it would
     get a warning.
   - The same map with a column of road added on the east, zones at (1,1) and (6,1), and the second
     crew at (6,1), ready at once. It ends in the one-cell zone at (1,1), which touches the ignition.
     Should a zone that the fire gets beside have a warning?
3. **The search can miss a line that it finds under a stricter margin,** even on small, plain maps.
   - 7 wide by 6 high, all `g` at 0.5, wind 10 km/h from 270. Fire at (6,1), place at (4,1), and a
     crew at (6,5) that's ready at 20 minutes.
   - With a margin of 10 it says "No line qualifies among those tried". With 15 it finds a line of 6
     cells with 0:17:48 to spare, which would do for 10 too.
   - Of 3,057 such open maps that had a line at 15 minutes, 2 had none at 10, and 120 gave up more
     ground. On one 26 by 11 map with roads and zones, a margin of 0 gave up 128 cells, and 5 only 26.
4. **"Can't get back" and "no way out" are also said of ground that the finished line keeps.**
   - Map `ggggg=`, `~~~g~~`, `~~~=~~`. Fire at (0,0), place at (4,0), and zones Ledge at (5,0) and
     Trucks at (3,2). Crew A is at (5,0), ready at once. B is at (5,0) and returns to Trucks, and C is
     at (3,1). Both are ready at 120 minutes.
   - A closes the line at 0:11:24, and only (0,0) burns. Yet B "can't get back to Trucks safely", and
     C "has no way out from its start", one step from a zone. The warnings don't say that they assume
     the line has failed.
5. **A large map that the fire outruns takes minutes,** with nothing printed meanwhile.
   - 300 by 300, all `g` but for a road along the last row, wind 5 km/h from 270. Fire at (100,150),
     place at (297,150), and crews at (0,299), (7,299) and (14,299), which are ready at 20 minutes
     and dig 60 m an hour.
   - It took nearly 7 minutes on four cores. The same layout took 24 seconds at 200 by 200, and 9 at
     100 by 100.
