// Draws a plan on the map, in plain text.
import ./plan { Plan }
import ./scenario { Scenario }
import ./stretches { Stretch }

const usual_legend = """
  * ignition   : given up   A-Z line   # protected   @ crew's start
  . fuel kept   = road   ^ rock   ~ water
  """

pub fn legend(scenario: Scenario) -> Text {
  if scenario.has_zones() { "{usual_legend}   + safety zone" } else { usual_legend }
}

// After Z come AA, AB and so on, like a spreadsheet's columns.
pub fn name_of(stretch_number: Size) -> Text {
  claim column_of(result.bytes) == stretch_number + 1

  var name = if stretch_number < 26 { "" } else { name_of(stretch_number / 26 - 1) }
  name.push(u8('A' + stretch_number % 26))
  name
}

test name_of {
  0   => "A"
  25  => "Z"
  26  => "AA"
  52  => "BA"
  701 => "ZZ"
  702 => "AAA"
}

// Which of a spreadsheet's columns has this name, counting from 1.
spec fn column_of(name: [u8]) -> Int {
  last = name.last() else return 0
  26 * column_of(name[..name.size - 1]) + (Int(last) - 'A' + 1)
}

// No two stretches share a name.
pub proof fn names_differ(a: Size, b: Size) {
  claim if name_of(a) == name_of(b) { a == b }
}

// Each cell is as wide as the longest name. A space between them makes the map look about square.
pub fn draw(scenario: Scenario, plan: Plan, stretches: [Stretch]) -> Text {
  var symbols = List.filled_by(scenario.grid.size(), cell => ground_symbol(scenario, plan, cell))
  for cell, _ in scenario.zones.by_cell { symbols[cell] = "+" }
  for crew in scenario.crews { symbols[crew.start] = "@" }
  for place in scenario.places {
    for cell in place.cells {
      if scenario.can_burn(cell) { symbols[cell] = "#" }
    }
  }

  names = List.filled_by(stretches.size, number => name_of(number))
  for number, stretch in stretches {
    for dig in stretch.digs { symbols[dig.cell] = names[number] }
  }

  symbols[scenario.ignition] = "*"

  cell_width = names.last()?.size else 1
  gutter = "{scenario.grid.height - 1}".size
  var ruler = " ".repeat(gutter + 1)
  for x in 0..scenario.grid.width by 5 { ruler.add("{x}".pad_end(5 * (cell_width + 1))) }

  var picture = "{ruler.trim_end()}\n"
  for y, row in symbols.chunks(scenario.grid.width).list() {
    var line = "{y}".pad_start(gutter)
    for symbol in row { line.add(" {symbol.pad_end(cell_width)}") }
    picture.add("{line.trim_end()}\n")
  }

  picture
}

fn ground_symbol(scenario: Scenario, plan: Plan, cell: Size) -> Str {
  match scenario.ground[cell] {
    :fuel(_) => if plan.is_burned[cell] { ":" } else { "." }
    :road => "="
    :rock => "^"
    :water => "~"
  }
}
