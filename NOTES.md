# Notes

## Open questions about the spec
- **Must a line also keep the fire on the map?** The spec accepts a line by the protected places
  alone, so by default the fire may reach the map's edge, and the answer warns when it does.
  `"protect_edge": true` asks for a closed line.
- **What makes a line the best?** Taken to be the least area given up, and then the fewest cells
  to dig.
- **Does "no line qualifies" mean that none exists?** The search doesn't try every line. The answer
  says whether a line is impossible, or whether none was found.
- **Is a cell "scheduled" when digging starts or when it ends?** When it ends, which is the safer
  reading.

## Rules that must always hold
1. With the line dug, the fire has no path to a protected place, not even across a corner.
2. Every cell of the line is finished at least the safety margin before the fire can get there.
3. Crews can really do what the answer asks: each is in one place at a time, starts when it's ready,
   and walks and digs no faster than its rates.
4. No crew is sent through a cell that the fire is less than the safety margin from reaching.
5. The fire never gets anywhere sooner than its arrival time says.
6. The area given up is all that the fire can still reach, and nothing else.
7. When no line qualifies I'm told so, and I'm only told that it's impossible when it is.
