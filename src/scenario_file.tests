const sample = `
  {
    "cell_meters": 30,
    "fuels": [
      {"name": "grass", "symbol": "g", "meters_per_minute": 2},
      {"name": "timber", "symbol": "t", "meters_per_minute": 0.5}
    ],
    "map": ["gt=", "^~g", "ggg"],
    "slopes": ["0 25NE 0", "0 0 0", "5S 0 0"],
    "wind": {"km_per_hour": 10, "from_degrees": 270},
    "ignition": {"x": 0, "y": 0},
    "places": [{"name": "Farm", "at": {"x": 1, "y": 2}, "width": 2}],
    "crews": [{"name": "Alpha", "at": {"x": 2, "y": 0}, "ready_minutes": 5,
      "dig_meters_per_hour": {"timber": 60, "grass": 200}}],
    "safety_margin_minutes": 10
  }
  `

test "a scenario is read" {
  found = parse(sample)
  expect found.grid == Grid { width: 3, height: 3 }
  expect found.ground[..5] == [:fuel(0), :fuel(1), :road, :rock, :water]
  expect found.slopes[1] == Slope { percent: 25, uphill: :northeast }
  expect found.slopes[6] == Slope { percent: 5, uphill: :south }
  expect found.places == [Place { name: "Farm", cells: [7, 8] }]
  expect found.safety_margin == 600_00
  expect found.crews == [
    Crew {
      name: "Alpha",
      start: 2,
      ready: 300_00,
      walk_rate: 3000,
      road_rate: 5000,
      dig_rates: [200, 60],
    },
  ]
}

test "the edge can be protected" {
  found = parse(sample.replace(`"crews"`, `"protect_edge": true, "crews"`))
  expect found.places[1].cells == [0, 1, 2, 3, 5, 6, 7, 8]
}

fn complaint(from: Str, to: Str) -> Text {
  _ = parse(sample.replace(from, to)) catch e { return e.message }
  "accepted"
}

test "each mistake is named" {
  expect complaint(`"gt=", "^~g", "ggg"`, "") == "the map is empty"
  expect complaint("^~g", "^~") == "map row 1 is 2 wide, but row 0 is 3 wide"
  expect complaint("^~g", "^ég") == "the map has an unknown symbol 'é' at (1,1)"
  expect complaint("5S 0 0", "5S 0") == "the slopes must be 3 by 3, like the map"
  expect complaint("25NE", each("25", "NE", "-5N", "25X", "1001N", "2é"))
    .starts_with("the slope at (1,0) must be")
  expect complaint(`"t"`, `"g"`) == "two fuels have the symbol g"
  expect complaint(`"t"`, `"="`) == "the symbol of timber must be one letter from a to z"
  expect complaint(`"x": 0`, `"x": -1`) == "the ignition is off the map"
  expect complaint(`"x": 0`, `"x": 2`) == "the ignition isn't on a fuel"
  expect complaint(`"width": 2`, `"width": 9223372036854775807`) == "Farm runs off the map"
  expect complaint(`"ggg"`, `"g=="`) == "Farm isn't on a fuel"
  expect complaint("gt=", "gt~") == "Alpha starts in water"
  expect complaint(`"timber": 60, `, "") == "Alpha has no digging rate for timber"
  expect complaint(`"timber": 60`, `"tmber": 60`)
    == "Alpha has a digging rate for tmber, which isn't a fuel"
  expect complaint(`{"name": "Farm", "at": {"x": 1, "y": 2}, "width": 2}`, "")
    == "there's no place to protect"
  expect complaint("0.5", each("0", "1e9")).contains("meters_per_minute")
  expect complaint("0.5", "NaN").starts_with("must be JSON, which doesn't allow NaN")
  expect complaint("Farm", each(" ", `a\nb`, `\u001b[2J`)).contains("can't be blank")
  expect complaint("ready_minutes", "ready_minute").contains("ready_minute")
}

const two_zones = `
  "safety_zones": [
    {"name": "Bend", "at": {"x": 2, "y": 1}},
    {"name": "Farm", "at": {"x": 2, "y": 0}, "height": 2}
  ]
  `

// The sample with a rock at (2,1), and some more fields.
fn sample_with(fields: Str) -> Text {
  sample.replace("^~g", "^~^").replace(`"crews"`, "{fields}, \"crews\"")
}

fn complaint_with(fields: Str) -> Text {
  _ = parse(sample_with(fields)) catch e { return e.message }
  "accepted"
}

test "zones may overlap, and a cell counts as the first one's" {
  found = parse(sample_with(two_zones))
  expect found.zones.names == ["Bend", "Farm"]
  expect found.zones.by_cell == Map.of_pairs([(5, [0, 1]), (2, [1])])
  expect found.zones.first_at(5) == 0 and found.zones.first_at(2) == 1
  expect found.longest_escape is none
  expect not parse(sample_with(`"safety_zones": []`)).has_zones()
}

test "a zone that's refused is named" {
  expect complaint_with(two_zones.replace(`"y": 1`, `"y": 3`)) == "Bend is off the map"
  expect complaint_with(two_zones.replace("height", "width")) == "Farm runs off the map"
  expect complaint_with(two_zones.replace("Farm", "Bend")) == "two safety zones have the name Bend"
  expect complaint_with(two_zones.replace(`"height": 2`, `"height": 3`))
    == "Farm has a cell at (2,2) that isn't road or rock"
  expect complaint_with(two_zones.replace(`"x": 2`, `"x": 1`))
    == "Bend has a cell at (1,1) that isn't road or rock"
}

test "the longest escape is 1 to 1,000,000 whole minutes, and needs a zone" {
  field = `"longest_escape_minutes"`
  expect parse(sample_with("{two_zones}, {field}: 1")).longest_escape == 60_00
  expect complaint_with("{two_zones}, {field}: 1000000") == "accepted"
  expect complaint_with("{two_zones}, {field}: {each("0", "1000001", "1.5")}").contains(field)
  expect complaint_with("{each("", `"safety_zones": [], `)}{field}: 5")
    == "longest_escape_minutes needs a safety zone"
}

fn returning_to(value: Str, fields: Str = two_zones) -> Text {
  sample_with(fields).replace(`"ready_minutes"`, "\"return_to\": {value}, \"ready_minutes\"")
}

test "the zone that a crew returns to has all its cells, even those that it shares" {
  found = parse(returning_to(each(`"Farm"`, `"F\u0061rm"`)))
  zone = found.crews[0].return_to else panic("the crew returns to a zone")
  expect found.zones.names[zone] == "Farm"
  expect found.zones.by_cell.keys().filter(cell => found.zones.has(zone, cell)).sorted() == [2, 5]
  expect parse(returning_to("null")).crews[0].return_to is none
}

test "a crew's own zone is named first, if it's off the map and another is wrong too" {
  both_wrong = two_zones.replace(`"y": 1`, `"y": 3`).replace("height", "width")
  expect parse(returning_to(`"Farm"`, both_wrong)) fails Invalid {
    message: "Farm runs off the map",
  }
}

test "a return_to that isn't exactly a zone's name is refused, and the crew is named" {
  value = each(`"Yard"`, `"bend"`, `"Bend "`, `""`, `"a\nb"`, "0", "false", `["Bend"]`)
  expect parse(returning_to(value)) fails Invalid {
    message: "Alpha is to return to {value}, which isn't the name of a safety zone",
  }
}

test "without zones, any return_to is refused, even a place's name" {
  fields = each(`"safety_zones": []`, `"protect_edge": false`)
  expect parse(returning_to(`"Farm"`, fields)) fails Invalid {
    message: `Alpha is to return to "Farm", which isn't the name of a safety zone`,
  }
}

test "damaged input is read or refused, and never panics" (position: u16, new_byte: u8?) {
  source: Text = each(sample, sample_with(two_zones), returning_to(`"Bend"`))
  var input = copy source.bytes
  index = Int(position) % input.size
  if new_byte is some(byte) { input[index] = byte } else { input.truncate(index) }
  _ = parse(input) catch e { expect not e.message.is_empty() }
}
