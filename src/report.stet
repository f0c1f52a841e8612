// Puts answers into words, tables and maps.
import unicode
import ./scenario { Scenario, Seconds }

// A table of each cell's arrival time in whole minutes, rounded down.
pub fn arrival_table(scenario: Scenario, arrivals: [Seconds?]) -> Text {
  grid = scenario.grid
  var rows: List<List<Text>> = [["y\\x"] + List.filled_by(grid.width, x => "{x}")]
  for y in 0..grid.height {
    var row: List<Text> = ["{y}"]
    for arrival in arrivals[y * grid.width..(y + 1) * grid.width] {
      row.push(if arrival is some(time) { "{time / 60}" } else { "-" })
    }

    rows.push(row)
  }

  "Minutes until the fire arrives, if nobody digs (- is never):\n"
    + unicode.format_table(rows, List.filled(grid.width + 1, unicode.Align.right))
}
