# Notes

## Rules that must always hold
1. With the line dug, the fire has no path to a protected place, not even across a corner. The area
   given up is all that it can still reach, and nothing else.
2. The fire never gets anywhere sooner than its arrival time says.
3. No crew digs or walks through a cell that the fire is less than the safety margin from reaching.
   So every cell of the line is finished at least that long before the fire can get there.
4. Crews can really do what the answer asks: each is in one place at a time, starts when it's ready,
   and walks and digs no faster than its rates.
5. With zones, a crew can walk to one within the limit from every cell that it digs, keeping the
   safety margin all the way. Every crew ends in a zone, unless it truly has no way out, and then the
   answer warns.
6. `return_to` never changes the line, who digs it, or when.
7. When no line qualifies the answer says so, and it only says that one is impossible when it is.
8. A line of six cells or fewer that the search tries is never turned down if some sharing among the
   crews, in some order, digs it in time.
9. No two stretches share a name.

## Other rules that a user would notice
- The same scenario always gets the same answer.
- Unless the edge is protected, a line may let the fire reach it, and the answer then warns.
- The area given up counts burned cells, and not dug ones.
- If the barriers already protect every place, a line is still dug where it shields other fuel, and
  the answer says so.
- Once the line is chosen, it's shared out again to widen its least margin.
- A crew does nothing if its starting cell is within the safety margin by the time that it's ready.
- The road pace applies from one road cell to the next. Slope doesn't slow a crew, and crews don't
  tire.
- A cell that's in several zones counts as the first one's, except that for a crew's walk back to
  its `return_to` zone, it counts as that one's.
- A crew with no way out at all gets only the warning for that, even if it has a `return_to`.
- Times are kept in hundredths of a second. The fire's time over half a cell is rounded down, and a
  crew's time for a step up. Ways out are compared in those units, with each other and with the
  limit, so two that print alike may not tie.
- A scenario is refused if it has an unknown field, nothing to protect, an ignition or a whole place
  that isn't on fuel, a crew in water, two crews or fuels with one name, or a `return_to` that's
  neither a zone's name nor `null`, which is the same as none.
- A zone that's refused is named, or given by its position if a number is out of range. A zone may
  have a place's name.
- Numbers have to be in range: cells 1 to 1,000 m, spread 0.01 to 1,000 m a minute, wind up to
  300 km/h, slopes up to 1,000%, crews' rates 1 to 1,000,000 m an hour, and times up to 1,000,000
  minutes. Only spread and wind may have fractions. The map's size has no limit of its own.
