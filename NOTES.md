# Notes

## Open questions about the spec
- What should a crew do if it has no safe walk to its `return_to` zone, because the fire or water is
  in the way? The ticket doesn't say. Rules 4 and 10 rule out walking there anyway and changing its
  work, so for now it leaves for the nearest zone, as rule 9 asks, and the answer warns.
- Does "a line that it turned down" include one that the search never proposed? The ticket's case 2
  is such a line, so when no line is found, it goes through all those of up to six cells. It stops
  after 10,000 cuts, since a small map of long corridors would otherwise take hours. Past that, a
  short line may go untried, but one that's tried is never turned down wrongly.

## Rules that must always hold
1. With the line dug, the fire has no path to a protected place, not even across a corner.
2. Every cell of the line is finished at least the safety margin before the fire can get there.
3. Crews can really do what the answer asks: each is in one place at a time, starts when it's ready,
   and walks and digs no faster than its rates.
4. No crew is sent through a cell that the fire is less than the safety margin from reaching.
5. The fire never gets anywhere sooner than its arrival time says.
6. The area given up is all that the fire can still reach, and nothing else.
7. When no line qualifies I'm told so, and I'm only told that it's impossible when it is.
8. With zones, from every cell that a crew digs, it can walk to a zone within the limit, keeping the
   safety margin all the way.
9. With zones, every crew ends in one, or I'm warned, and only when it truly has no way out.
10. `return_to` never changes the line, who digs it, or when.
11. A line of six cells or fewer is never turned down if some sharing among the crews, in some order,
    digs it in time.
12. No two stretches share a name.

## Other rules that a user would notice
- Unless the edge is protected, a line may let the fire reach it, and the answer then warns.
- When time is tight, the search can miss a line of over six cells, even a straight one that starts
  where a crew stands.
- The area given up counts burned cells, and not dug ones.
- If the barriers already protect every place, a line is still dug where it shields other fuel, and
  the answer says so.
- Once the line is chosen, it's shared out again to widen its least margin.
- A protected cell is never dug, though crews may walk through it.
- A road or a rock is unsafe for a crew from when the fire reaches any cell beside it, unless it's in
  a safety zone. A zone's cell is safe at any time, on the way to work too.
- A crew does nothing if its starting cell is within the safety margin by the time that it's ready.
- A cell that's in several zones counts as the first one's, except that for a crew's walk back to
  its `return_to` zone, it counts as that one's.
- A crew with no way out at all gets only the warning for that, even if it has a `return_to`.
- A `return_to` of `null` is the same as none. Anything else that isn't a zone's name is refused.
- Ways out are compared, with each other and with the limit, in hundredths of a second. So two that
  print alike may not tie.
- Without zones, no crew gets a warning when no line qualifies. Nor does an idle one whose starting
  cell is dug by another, though that's beside ground that's given up.
- The road pace applies from one road cell to the next. Slope doesn't slow a crew, and crews don't
  tire.
- The fire's time over half a cell is rounded down to a hundredth of a second, and a crew's time for
  a step up. Either is out by less than a second in 50 cells.
- A scenario is refused if it has an unknown field, nothing to protect, an ignition or a whole place
  that isn't on fuel, a crew in water, or two crews or fuels with one name.
- A zone that's refused is named, or given by its position if a number is out of range. A zone may
  have a place's name.
- Numbers have to be in range: cells 1 to 1,000 m, spread 0.01 to 1,000 m a minute, wind up to
  300 km/h, slopes up to 1,000%, crews' rates 1 to 1,000,000 m an hour, and times up to 1,000,000
  minutes. Only spread and wind may have fractions. The map's size has no limit of its own.
- The same scenario always gets the same answer.
