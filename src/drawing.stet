// Draws a plan on the map, in plain text.
import ./plan { Plan }
import ./scenario { Scenario }
import ./stretches { Stretch }

const usual_legend = """
  * ignition   : given up   A-Z line   # protected   @ crew's start
  . fuel kept   = road   ^ rock   ~ water
  """

pub fn legend(scenario: Scenario) -> Text {
  if scenario.has_zones() { "{usual_legend}   + safety zone" } else { usual_legend }
}

// After Z the letters start again.
pub fn letter_of(stretch_number: Size) -> Char { Char(u8('A' + stretch_number % 26)) }

// No two stretches share a name.
pub proof fn names_differ(a: Size, b: Size) {
  claim if letter_of(a) == letter_of(b) { a == b }
}

// Each cell is two columns wide, so that the map looks about square.
pub fn draw(scenario: Scenario, plan: Plan, stretches: [Stretch]) -> Text {
  var symbols = List.filled_by(scenario.grid.size(), cell => ground_symbol(scenario, plan, cell))
  for cell, _ in scenario.zone_at { symbols[cell] = '+' }
  for crew in scenario.crews { symbols[crew.start] = '@' }
  for place in scenario.places {
    for cell in place.cells {
      if scenario.can_burn(cell) { symbols[cell] = '#' }
    }
  }

  for number, stretch in stretches {
    for dig in stretch.digs { symbols[dig.cell] = letter_of(number) }
  }

  symbols[scenario.ignition] = '*'

  gutter = "{scenario.grid.height - 1}".size
  var ruler = " ".repeat(gutter + 1)
  for x in 0..scenario.grid.width by 5 { ruler.add("{x}".pad_end(10)) }

  var picture = "{ruler.trim_end()}\n"
  for y, row in symbols.chunks(scenario.grid.width).list() {
    picture.add("{y}".pad_start(gutter))
    for symbol in row { picture.add(" {symbol}") }
    picture.add("\n")
  }

  picture
}

fn ground_symbol(scenario: Scenario, plan: Plan, cell: Size) -> Char {
  match scenario.ground[cell] {
    :fuel(_) => if plan.is_burned[cell] { ':' } else { '.' }
    :road => '='
    :rock => '^'
    :water => '~'
  }
}
