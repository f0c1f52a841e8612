# Reviews

## 2027-01-09, at ab84677 (after `return_to`)
**No bug found.** Five gaps that README.md or NOTES.md names could hurt a user, and are listed below
for the owner.

What I tried, on the built program:
- About 6,400 maps of up to 26 by 26, with patches of fuel, winding roads, rivers, overlapping zones
  and up to five crews. Those with zones were run with and without `return_to`. Every answer passed
  test/answer_check.py. Those with a line, or a near miss, were run again with a crew fewer, later
  crews or a stricter margin.
- 1,762 open maps on which a straight line from the crew's start only just works. All got a line.
- Odd input: `return_to` of each JSON type, names with accents, quotes, emoji or control characters,
  repeated keys, a byte order mark, UTF-16, a file cut short or given twice, the program's own
  output, a link, a folder, bad slopes and 64-bit coordinates. Each was read rightly or refused.
- About 1,100 maps of 90 to 100 cells a side, with up to 20 crews. None took over 10 seconds, or
  panicked. An easy 1,000 by 1,000 map took 7 seconds and 1.5 GB.

### For the owner to decide
Unless a case says otherwise, it has 30 m cells, a margin of 10 minutes, no wind, a fuel `g` that
spreads at 1 m a minute, and crews that dig 200 m an hour.

1. **A crew can be sent into a cell that's already burning.** The margin counts to the cell's middle.
   - Map `gtg`, where `g` spreads at 15 and `t` at 0.2. Fire at (0,0), place at (2,0), and a crew
     there that's ready at 45 minutes.
   - It digs (1,0) from 0:45:36 to 0:54:36, with "Margin 0:21:24". The fire crossed into that cell at
     0:01:00. Should the margin count to the cell's border?
2. **A crew can be left beside the fire with no warning.** Both cases have the fire at (0,0) and a
   place at (5,1).
   - Map `gggggg`, `g=gggg`, `gggggg`, with crews at (5,1) and (1,1), both ready at 45 minutes. The
     second has no work, and stays on a road cell that touches five burned cells. On fuel it would
     get a warning.
   - The same map with a column of road added on the east, zones at (1,1) and (6,1), and the second
     crew at (6,1), ready at once. It ends in the one-cell zone at (1,1), which touches the ignition.
     Should a zone that the fire gets beside have a warning?
3. **The search can miss a line that it finds under a stricter margin,** even on small, plain maps.
   - 7 wide by 6 high, all `g` at 0.5, wind 10 km/h from 270. Fire at (6,1), place at (4,1), and a
     crew at (6,5) that's ready at 20 minutes.
   - With a margin of 10 it says "No line qualifies among those tried". With 15 it finds a line of 6
     cells with 0:17:48 to spare, which would do for 10 too.
   - Of 3,057 such open maps that had a line at 15 minutes, 2 had none at 10, and 120 gave up more
     ground. On one 26 by 11 map with roads and zones, a margin of 0 gave up 128 cells, and 5 only 26.
4. **"Can't get back" and "no way out" are also said of ground that the finished line keeps.**
   - Map `ggggg=`, `~~~g~~`, `~~~=~~`. Fire at (0,0), place at (4,0), and zones Ledge at (5,0) and
     Trucks at (3,2). Crew A is at (5,0), ready at once. B is at (5,0) and returns to Trucks, and C is
     at (3,1). Both are ready at 120 minutes.
   - A closes the line at 0:11:24, and only (0,0) burns. Yet B "can't get back to Trucks safely", and
     C "has no way out from its start", one step from a zone. The warnings don't say that they assume
     the line has failed.
5. **A large map that the fire outruns takes minutes,** with nothing printed meanwhile.
   - 300 by 300, all `g` but for a road along the last row, wind 5 km/h from 270. Fire at (100,150),
     place at (297,150), and crews at (0,299), (7,299) and (14,299), which are ready at 20 minutes
     and dig 60 m an hour.
   - It took nearly 7 minutes on four cores. The same layout took 24 seconds at 200 by 200, and 9 at
     100 by 100.
