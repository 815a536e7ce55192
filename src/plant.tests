import ./samples { rose_json, yard_json, yard_wind }

pub fn to_json(plant: Plant, wind: Wind) -> Text {
  Plant { grid, alarm_mg_per_m3, deadline_s, leaks, sites } = plant
  json.encode(DescriptionJson {
    grid,
    wind,
    winds: none,
    alarm_mg_per_m3,
    deadline_s,
    leaks,
    sites,
  })
}

fn refusal_of(source: Str) -> Text {
  _ = parse(source) catch e { return e.message }
  "accepted"
}

// Returns the message that the sample is refused with, once one part of it is replaced.
fn refusal(part: Str, replacement: Str, sample: Str = yard_json) -> Text {
  expect sample.contains(part)
  refusal_of(sample.replace(part, replacement))
}

test "a plant is read, with defaults for what it leaves out" {
  Description { plant: yard, climate } =
    parse(yard_json.replace(`, "wander_degrees": 0, "stability": "D"`, ""))
  expect yard.grid == Grid { columns: 20, rows: 10, cell_m: 2.0 }
  expect climate == :one_wind(Wind {
    from_degrees: 270.0,
    speed_m_per_s: 2.0,
    wander_degrees: 20.0,
    wander_period_s: 60.0,
    stability: :d,
  })

  expect yard.leaks[0].rate_g_per_s == 10.0
  expect yard.sites[1] == Site { name: "east", cell: Cell { column: 15, row: 4 }, cost: 1250.50 }
}

test "a leak's own deadline replaces the plant's" {
  yard = parse(yard_json).plant
  expect yard.deadline_of(yard.leaks[0]) == 30
  expect yard.deadline_of(Leak { ..yard.leaks[0], deadline_s: 45 }) == 45
}

test "a site may be marked to avoid, and false is the same as no mark" {
  marked = parse(yard_json.replace(`"cost": 100`, `"cost": 100, "avoid": true`))
  expect marked.plant.sites.map(site => site.avoid) == [true, false]
  expect parse(yard_json.replace(`"cost": 100`, `"cost": 100, "avoid": false`)) == parse(yard_json)
}

test "a mark that isn't true or false is refused, and its field is named" {
  value = each("null", `"yes"`, `"true"`, `""`, "0", "1", "[true]", `{}`)
  expect refusal(`"cost": 100`, `"cost": 100, "avoid": ` + value, each(yard_json, rose_json))
    .starts_with(`"sites[0].avoid": `)

  // A bare word isn't a value at all.
  expect refusal(`"cost": 100`, `"cost": 100, "avoid": ` + each("True", "yes"))
    == "must be JSON, but has a syntax error at line 8, column 80"
}

// For each value inside the tree, its path and a copy of the tree in which that value is null.
fn with_each_null(tree: json.Tree, path: Str) -> List<(Text, json.Tree)> {
  var copies = List<(Text, json.Tree)>()
  if tree is :list(items) {
    for index, item in items {
      inner = "{path}[{index}]"
      for (place, changed) in with_each_null(item, inner) + [(inner, :null)] {
        var list = copy items
        list[index] = changed
        copies.push((place, :list(list)))
      }
    }
  } else if tree is :object(fields) {
    for index, name in fields.names {
      inner = "{path}.{name}".trim_prefix(".")
      for (place, changed) in with_each_null(fields.values[index], inner) + [("{inner}", :null)] {
        var object = copy tree
        _ = object.put(name, changed)
        copies.push((place, object))
      }
    }
  }

  copies
}

// The plant is generated from its type, so a field that's added later is tried too.
test "a null anywhere in a plant is refused, and its field is named" (plant: DescriptionJson) {
  for (path, tree) in with_each_null(json.decode<json.Tree>(json.encode(plant)), "") {
    expect refusal_of(tree.json()).cut_text(": ").0 == "\"{path}\""
  }
}

test "a number that's out of range is refused, and its field is named" {
  expect refusal(`"columns": 20`, `"columns": 0`) == `"grid.columns": must be at least 1`
  expect refusal(`"cell_m": 2`, `"cell_m": 0`) == `"grid.cell_m": must be above 0`
  expect refusal(`"from_degrees": 270`, `"from_degrees": 361`)
    == `"wind.from_degrees": must be 0 to 360`
  expect refusal(`"speed_m_per_s": 2`, `"speed_m_per_s": 0`)
    == `"wind.speed_m_per_s": must be above 0 and at most 150`
  expect refusal(`"speed_m_per_s": 2`, `"speed_m_per_s": 151`)
    == `"wind.speed_m_per_s": must be above 0 and at most 150`
  expect refusal(`"wander_degrees": 0`, `"wander_degrees": -1`)
    == `"wind.wander_degrees": must be 0 to 180`
  expect refusal(`"wander_degrees": 0`, `"wander_period_s": 0.5`)
    == `"wind.wander_period_s": must be at least 1`
  expect refusal(`"alarm_mg_per_m3": 100`, `"alarm_mg_per_m3": 1e999`)
    == `"alarm_mg_per_m3": is out of range`
  expect refusal(`"deadline_s": 30`, `"deadline_s": 1`)
    == `"deadline_s": must be at least 2, since the first reading is after 1 s`
  expect refusal(`"rate_g_per_s": 10`, `"rate_g_per_s": -10`)
    == `"leaks[0].rate_g_per_s": must be above 0`
  expect refusal(`"column": 5`, `"column": -1`) == `"leaks[0].cell.column": can't be negative`
  expect refusal(`"cost": 100`, `"cost": -0.01`) == `"sites[0].cost": can't be negative`
  expect refusal(`"cost": 100`, `"cost": 0.001`)
    == `"sites[0].cost": must have at most 2 digits after the point`
}

test "each range includes its ends, and nothing beyond them" {
  (part, at_end, beyond) = each(
    (`"from_degrees": 270`, `"from_degrees": 0`, `"from_degrees": -0.01`),
    (`"from_degrees": 270`, `"from_degrees": 360`, `"from_degrees": 360.01`),
    (`"speed_m_per_s": 2`, `"speed_m_per_s": 0.001`, `"speed_m_per_s": -0.001`),
    (`"speed_m_per_s": 2`, `"speed_m_per_s": 150`, `"speed_m_per_s": 150.01`),
    (`"wander_degrees": 0`, `"wander_degrees": 0`, `"wander_degrees": -0.01`),
    (`"wander_degrees": 0`, `"wander_degrees": 180`, `"wander_degrees": 180.01`),
    (`"wander_degrees": 0`, `"wander_period_s": 1`, `"wander_period_s": 0.99`),
    (`"deadline_s": 30`, `"deadline_s": 2`, `"deadline_s": 2.5`),
    (
      `"rate_g_per_s": 10`,
      `"rate_g_per_s": 10, "deadline_s": 2`,
      `"rate_g_per_s": 10, "deadline_s": 1`,
    ),
    (`"cost": 100`, `"cost": 0`, `"cost": -0.01`),
    // With the other site's 1,250.50, this is the largest total that there can be.
    (`"cost": 100`, `"cost": 92233720368546507.57`, `"cost": 92233720368546507.58`),
  )
  expect refusal(part, at_end) == "accepted"
  expect refusal(part, beyond) != "accepted"
}

test "a grid may be one cell, which leaks and sites share, and either list may be empty" {
  cell = Cell { column: 0, row: 0 }
  leaks: List<Leak> = [
    Leak { name: "a", cell, rate_g_per_s: 1.0 },
    Leak { name: "b", cell, rate_g_per_s: 1.0 },
  ]
  sites: List<Site> = [Site { name: "a", cell, cost: 1 }, Site { name: "b", cell, cost: 1 }]
  plant = Plant {
    ..parse(yard_json).plant,
    grid: Grid { columns: 1, rows: 1, cell_m: 1.0 },
    leaks: copy leaks[..each(0, 2)],
    sites: copy sites[..each(0, 2)],
  }

  expect parse(to_json(plant, yard_wind)) == Description { plant, climate: :one_wind(yard_wind) }
}

test "each stability class is read from its own letter" {
  stability = each(Stability.all)
  letter = stability.name.upper_ascii()
  expect parse(yard_json.replace(`"D"`, "\"{letter}\"")).climate
    == :one_wind(Wind { ..yard_wind, stability })
}

test "a misspelled or missing field is refused" {
  expect refusal(`"wander_degrees"`, `"wander_degree"`)
    == `"wind": line 3: wander_degree isn't allowed here. Did you mean wander_degrees?`
  expect refusal(`"deadline_s": 30,`, "") == `"deadline_s": is needed`
  expect refusal(`"D"`, `"G"`) == `"wind.stability": must be A, B, C, D, E or F`
}

test "places have to be on the grid" {
  bounds = "is outside the grid, which has columns 0 to 19 and rows 0 to 9"
  expect refusal(`"column": 5, "row": 4`, `"column": 19, "row": 9`) == "accepted"
  expect refusal(`"column": 5, "row": 4`, `"column": 5, "row": 10`) == "leak \"valve\" {bounds}"
  expect refusal(`"column": 15`, `"column": 20`) == "site \"east\" {bounds}"
}

test "names have to be printable, and differ within their list" {
  expect refusal(`"west"`, `"east"`) == `two sites are named "east"`
  expect refusal(`"west"`, `"valve"`) == "accepted"
  twin = `{ "name": "valve", "cell": { "column": 0, "row": 0 }, "rate_g_per_s": 1 }`
  expect refusal(`"leaks": [`, `"leaks": [` + twin + ",") == `two leaks are named "valve"`
  expect refusal(`"west"`, each(`" "`, `"a\nb"`))
    == `"sites[0].name": can't be blank or hold control characters`
}

test "a space at the end doesn't make another name" {
  twin = `{ "name": "valve ", "cell": { "column": 19, "row": 0 }, "rate_g_per_s": 1 }`
  expect refusal(`"leaks": [`, `"leaks": [` + twin + ",") == `two leaks are named "valve"`
  expect refusal(`"west"`, `"east "`) == `two sites are named "east"`
}

test "a name with nothing to see is blank" {
  expect refusal(`"west"`, `"\u00ad"`)
    == `"sites[0].name": can't be blank or hold control characters`
}

// Every character that has this Unicode property.
fn chars_with(property: Str) -> List<Char> {
  ranges = unicode.property_ranges(property) else panic("Unicode has this property")
  var chars = List<Char>()
  for at in 0..ranges.size by 2 {
    for code in ranges[at]..=ranges[at + 1] { chars.push(Char.of(u32(code)) else continue) }
  }

  chars
}

// A name that holds a control character is refused by itself.
const spaces = chars_with("White_Space").filter(char => not char.is_unsafe_to_print())

const invisibles =
  chars_with("Default_Ignorable_Code_Point").filter(char => not char.is_unsafe_to_print())

// A change that a reader of the report wouldn't notice. Each number picks a character or a place.
type Disguise =
  | space_before(u8)
  | space_after(u8)
  | other_space(u8)
  | hidden(u16, u8)
  | split_accents

type Disguises = List<Disguise> where it.size <= 6

fn disguised(name: Str, disguises: [Disguise]) -> Text {
  var text = "{name}"
  for disguise in disguises {
    text = match disguise {
      :space_before(pick) => "{spaces[Int(pick) % spaces.size]}{text}"
      :space_after(pick) => "{text}{spaces[Int(pick) % spaces.size]}"
      :other_space(pick) => text.replace(" ", "{spaces[Int(pick) % spaces.size]}")
      :split_accents => unicode.nfd(text)
      :hidden(pick, place) => {
        var chars = text.char_list()
        chars.insert(Int(place) % (chars.size + 1), invisibles[Int(pick) % invisibles.size])
        Text.from_chars(chars)
      }
    }
  }

  text
}

// Returns true if the sample is accepted with leaks, or else sites, of these names.
fn accepts_names(are_leaks: Bool, names: [Text]) -> Bool {
  rest = if are_leaks { `"rate_g_per_s": 1` } else { `"cost": 1` }
  list = if are_leaks { `"leaks": [` } else { `"sites": [` }
  places = names.map(name => {
    "\{ \"name\": {json.encode(name)}, \"cell\": \{ \"column\": 0, \"row\": 0 }, {rest} },"
  })

  refusal(list, list + places.join("")) == "accepted"
}

test "names are accepted exactly when they show something, and show different things" (
  first: Disguises,
  second: Disguises,
) {
  are_leaks = each(true, false)
  expect not accepts_names(are_leaks, [disguised("", first)])

  name = "café 2"
  other = each(name, "cafe 2", "Café 2", "café2", "café ²", "café 2 b")
  names = [disguised(name, first), disguised(other, second)]
  expect accepts_names(are_leaks, names) == (other != name)
}

test "costs that can't be added up are refused" {
  expect refusal(`"cost": 100`, `"cost": 92233720368547758`)
    == "the sites' costs are too large to add up"
}

test "a damaged file is read or refused, and never panics" (position: u16, new_byte: u8?) {
  sample = each(yard_json, rose_json)
  var source = copy sample.bytes
  index = Int(position) % source.size
  if new_byte is some(byte) { source[index] = byte } else { source.truncate(index) }
  _ = parse(source) catch e { expect not e.message.is_blank() }
}

fn rose_refusal(part: Str, replacement: Str) -> Text { refusal(part, replacement, rose_json) }

test "a rose is read, and its winds have the fields and defaults of one wind" {
  more = `"wander_degrees": 5, "wander_period_s": 9, "stability": "F"`
  described = parse(rose_json.replace(`"wander_degrees": 0`, more))
  sea = Wind {
    from_degrees: 270.0,
    speed_m_per_s: 2.0,
    wander_degrees: 5.0,
    wander_period_s: 9.0,
    stability: :f,
  }

  land = Wind { from_degrees: 90.0, speed_m_per_s: 3.0 }
  rose: Rose = [
    RoseWind { name: "sea", percent: 70, wind: Flat(sea) },
    RoseWind { name: "land", percent: 29.5, wind: Flat(land) },
  ]
  expect described.climate == :rose(rose)
}

test "a plant gives exactly one of wind and winds, and neither may be null or empty" {
  wind =
    `"wind": { "from_degrees": 270, "speed_m_per_s": 2, "wander_degrees": 0, "stability": "D" },`
  expect refusal(wind, "") == "exactly one of wind and winds is needed"
  expect rose_refusal(`"winds"`, wind + `"winds"`) == "exactly one of wind and winds is needed"
  expect refusal(wind, `"winds": [],`) == `"winds": can't be empty`
  expect refusal(wind, wind + `"winds": [],`) == `"winds": can't be empty`
  expect refusal(wind, wind + `"winds": null,`) == `"winds": is null`
  expect rose_refusal(`"winds"`, `"wind": null, "winds"`) == `"wind": is null`
}

test "a wrong field of a rose's wind is refused, and named" {
  expect rose_refusal(`"from_degrees": 90`, `"from_degrees": 361`)
    == `"winds[1].from_degrees": must be 0 to 360`
  expect rose_refusal(`"from_degrees": 90,`, "") == `"winds[1].from_degrees": is needed`
  expect rose_refusal(`"name": "land",`, "") == `"winds[1].name": is needed`
  expect rose_refusal(`"percent": 70,`, "") == `"winds[0].percent": is needed`
  expect rose_refusal(`"wander_degrees"`, `"wander_degree"`)
    == `"winds[0].wander_degree": line 4: wander_degree isn't allowed here. Did you mean wander_degrees?`
  expect rose_refusal(`"wander_degrees"`, `"gusts"`).starts_with(`"winds[0].gusts": `)
}

test "one wind has no name or percent" {
  expect refusal(`"stability": "D"`, each(`"name": "sea"`, `"percent": 100`))
    == `"wind": line 3: the name at column 75 isn't allowed here`
}

test "each percent is above 0 with up to two decimals, and they total at most 100" {
  expect rose_refusal("29.5", each("0.01", "30")) == "accepted"
  expect rose_refusal("29.5", "30.01") == "the winds' percents total 100.01, which is over 100"
  expect rose_refusal("29.5", each("0", "-1", "100.01", "92233720368547758"))
    == `"winds[1].percent": must be above 0 and at most 100`
  expect rose_refusal("29.5", "29.505")
    == `"winds[1].percent": must have at most 2 digits after the point`
}

test "winds are named by the rules for leaks" {
  expect rose_refusal(`"land"`, each(`"sea"`, `" sea "`, `"s\u00adea"`))
    == `two winds are named "sea"`
  expect rose_refusal(`"land"`, each(`"Sea"`, `"valve"`, `"east"`)) == "accepted"
  expect rose_refusal(`"land"`, each(`" "`, `"a\nb"`))
    == `"winds[1].name": can't be blank or hold control characters`
}
