# Notes

## Open questions about the spec
- **Has the fire arrived when it's at a cell's middle, or at its border?** At its middle, as if the
  line ran through the cells' middles. So in most plans the fire is already over the border of some
  cell while it's being dug. On 60 m cells, fire from grass at 6 m a minute is inside a cell of timber
  at 1 m a minute for half an hour before it "arrives". Going by the border would be safer, and would
  give up more ground.
- **Must a crew have a way out?** None is planned after its last cell, and a crew with no work is
  left where it starts, with no warning even if that ground is given up. The alternative is to plan a
  retreat for each crew, and to refuse a line that leaves one without.
- **Must a line also keep the fire on the map?** The spec accepts a line by the protected places
  alone, so by default the fire may reach the map's edge, and the answer warns when it does.
  `"protect_edge": true` asks for a closed line.
- **What makes a line the best?** Taken to be the least area given up, and then the fewest cells
  to dig, among lines in which every dug cell shields some fuel.
- **Does "no line qualifies" mean that none exists?** The search doesn't try every line. The answer
  says whether a line is impossible, or whether none was found. When time is tight, it can miss even
  a straight line that starts where a crew stands. A fuller search would take longer.
- **Is a cell "scheduled" when digging starts or when it ends?** When it ends, which is the safer
  reading.
- **May a crew count on the line to delay the fire?** No. Margins are measured against the fire's
  arrival if nobody digs, so "impossible" means that no line meets those times, and the answer says
  so. A crew that blocks a fast route may in fact leave another crew hours to close a slow one.

## Rules that must always hold
1. With the line dug, the fire has no path to a protected place, not even across a corner.
2. Every cell of the line is finished at least the safety margin before the fire can get there.
3. Crews can really do what the answer asks: each is in one place at a time, starts when it's ready,
   and walks and digs no faster than its rates.
4. No crew is sent through a cell that the fire is less than the safety margin from reaching.
5. The fire never gets anywhere sooner than its arrival time says.
6. The area given up is all that the fire can still reach, and nothing else.
7. When no line qualifies I'm told so, and I'm only told that it's impossible when it is.

## Other rules that a user would notice
- The area given up counts burned cells, and not dug ones.
- If the barriers already protect every place, a line is still dug where it shields other fuel, and
  the answer says so.
- Once the line is chosen, it's shared out again to widen its least margin.
- A protected cell is never dug, though crews may walk through it.
- A road or a rock is unsafe for a crew from when the fire reaches any cell beside it.
- A crew does nothing if its starting cell is within the safety margin by the time that it's ready.
- The road pace applies from one road cell to the next. Slope doesn't slow a crew, and crews don't
  tire.
- The fire's time over half a cell is rounded down to a hundredth of a second, and a crew's time for
  a step up. Either is out by less than a second in 50 cells.
- A scenario is refused if it has an unknown field, nothing to protect, an ignition or a whole place
  that isn't on fuel, a crew in water, or two crews or fuels with one name.
- Numbers have to be in range: cells 1 to 1,000 m, spread 0.01 to 1,000 m a minute, wind up to
  300 km/h, slopes up to 1,000%, crews' rates 1 to 1,000,000 m an hour, and times up to 1,000,000
  minutes. Only spread and wind may have fractions. The map's size has no limit of its own.
- After Z, the stretches' letters start again at A.
- The same scenario always gets the same answer.
