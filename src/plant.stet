// The engineer's description of a plant, and how it's read from JSON.
import format { Flat }
import json { Json }
import unicode

pub type Money = Decimal(2)
pub type Cost = Money where it >= 0, "can't be negative"

pub type Percent = Decimal(2)
pub type WindPercent = Percent where 0 < it <= 100, "must be above 0 and at most 100"

pub type Name = Text where is_name(it), "can't be blank or hold control characters"
pub type Positive = F64 where it > 0.0 and it.is_finite(), "must be above 0"
pub type CellCount = Int where it >= 1, "must be at least 1"
pub type Coordinate = Int where it >= 0, "can't be negative"
pub type Deadline = Int where it >= 2, "must be at least 2, since the first reading is after 1 s"

// No wind on record is this fast, and the work of following a plume grows with the speed.
pub type WindSpeed = F64 where 0.0 < it <= 150.0, "must be above 0 and at most 150"
pub type Bearing = F64 where 0.0 <= it <= 360.0, "must be 0 to 360"
pub type Swing = F64 where 0.0 <= it <= 180.0, "must be 0 to 180"

// The work of following the wind grows as its period shrinks.
pub type SwingTime = F64 where it >= 1.0 and it.is_finite(), "must be at least 1"

// Pasquill's classes, from A (a sunny day with strong mixing) to F (a still, clear night).
pub type Stability = a | b | c | d | e | f

pub data Grid { columns: CellCount, rows: CellCount, cell_m: Positive }

// Columns count east and rows count north, from 0 in the south-west corner.
pub data Cell { column: Coordinate, row: Coordinate }

pub data Wind {
  from_degrees: Bearing,  // where it blows from on average, clockwise from north
  speed_m_per_s: WindSpeed,
  wander_degrees: Swing = 20.0,       // the most that it strays to either side
  wander_period_s: SwingTime = 60.0,  // about how long it takes to swing there and back
  stability: Stability = :d,
}

// One of the winds of a year, and how much of the year it blows for.
pub data RoseWind { name: Name, percent: WindPercent, wind: Flat<Wind> }
pub type Rose = List<RoseWind> where not it.is_empty(), "can't be empty"

pub data Leak { name: Name, cell: Cell, rate_g_per_s: Positive, deadline_s: Deadline? = none }

// A site to avoid is only chosen for a leak that the other sites can't catch.
pub data Site { name: Name, cell: Cell, cost: Cost, avoid: Bool = false }

// All that's the same in every wind.
pub data Plant {
  grid: Grid,
  alarm_mg_per_m3: Positive,
  deadline_s: Deadline,
  leaks: List<Leak>,
  sites: List<Site>,
}

// The weather to plan for: one average wind, or the winds of a year.
pub type Climate = one_wind(Wind) | rose(Rose)

pub data Description { plant: Plant, climate: Climate }

// A description as it's written, with a field for each kind of climate.
data DescriptionJson {
  grid: Grid,
  wind: Wind?,
  winds: Rose?,
  alarm_mg_per_m3: Positive,
  deadline_s: Deadline,
  leaks: List<Leak>,
  sites: List<Site>,
}

// A null doesn't count as left out. Each record that has an optional field has to say so itself.
DescriptionJson is Json { null_is_none = false }
Leak is Json { null_is_none = false }

Stability is Json {
  a as "A"
  b as "B"
  c as "C"
  d as "D"
  e as "E"
  f as "F"
}

pub data Invalid { message: Text }

fn is_name(text: Str) -> Bool {
  not as_seen(text).is_empty() and not text.char_list().any(char => char.is_unsafe_to_print())
}

// What a reader sees of a name: its words, with no invisible characters, and with each accented
// letter encoded in one way.
fn as_seen(name: Str) -> Text {
  visible = Text.from_chars(name.char_list().filter(char => not unicode.is_default_ignorable(char)))
  unicode.nfc(unicode.words(visible).join(" "))
}

pub fn Plant.deadline_of(self, leak: Leak) -> Deadline { leak.deadline_s else @deadline_s }

spec fn is_on_grid(cell: Cell, grid: Grid) -> Bool {
  0 <= cell.column < grid.columns and 0 <= cell.row < grid.rows
}

// The rules that no one field's type can state.
spec fn is_consistent(described: Description) -> Bool {
  Description { plant, climate } = described
  plant.leaks.all_distinct(leak => as_seen(leak.name))
    and plant.sites.all_distinct(site => as_seen(site.name))
    and (every leak in plant.leaks { is_on_grid(leak.cell, plant.grid) })
    and (every site in plant.sites { is_on_grid(site.cell, plant.grid) })
    and plant.sites.sum(site => site.cost.units) <= Int.max_value()
    and if climate is :rose(rose) { is_consistent_rose(rose) }
}

spec fn is_consistent_rose(rose: [RoseWind]) -> Bool {
  rose.all_distinct(wind => as_seen(wind.name)) and rose.sum(wind => wind.percent.units) <= 100_00
}

// Reads a plant from JSON. A misspelled field is refused, so that it can't fall back to a default.
pub fn parse(source: [u8]) -> Description {
  claim if succeeds { is_consistent(result) }

  written = json.decode_strict<DescriptionJson>(source, accepts_non_finite: false) catch e {
    fail Invalid { message: message_for(e) }
  }

  DescriptionJson { grid, wind, winds, alarm_mg_per_m3, deadline_s, leaks, sites } = take written
  described = Description {
    plant: Plant { grid, alarm_mg_per_m3, deadline_s, leaks, sites },
    climate: climate_of(wind, winds),
  }

  check_description(described)
  described
}

// The two kinds of message differ for an unknown field. The usual one gives its line and column,
// and the public one names it too. A rose's messages were required to name the field. The others
// are older than that rule, and stay as their users know them.
fn message_for(error: json.Error) -> Text {
  is_in_rose = error.path.starts_with("winds[")
  if is_in_rose { error.public_message() } else { "{error}" }
}

fn climate_of(wind: Wind?, winds: Rose?) -> Climate {
  claim succeeds == ((wind is none) != (winds is none))

  match (wind, winds) {
    (some(only), none) => :one_wind(only)
    (none, some(rose)) => :rose(rose)
    else => fail Invalid { message: "exactly one of wind and winds is needed" }
  }
}

fn check_description(described: Description) {
  claim succeeds == is_consistent(described)

  Description { plant, climate } = described
  check_places("leak", plant.leaks.map(leak => (as_seen(leak.name), leak.cell)), plant.grid)
  check_places("site", plant.sites.map(site => (as_seen(site.name), site.cell)), plant.grid)
  check_costs(plant.sites)
  if climate is :rose(rose) { check_rose(rose) }
}

// The report tells things apart by their names, so no two of a kind may share one.
fn add_name(edit names: Set<Text>, kind: Str, name: Str) {
  if not names.add(name) { fail Invalid { message: "two {kind}s are named \"{name}\"" } }
}

fn check_places(kind: Str, places: [(Text, Cell)], grid: Grid) {
  claim succeeds
    == (places.all_distinct(place => place.0)
      and every place in places { is_on_grid(place.1, grid) })

  var names = Set<Text>()
  for at, (name, cell) in places {
    invariant every text: Text {
      names.has(text) == any place in places[..at] { place.0 == text }
    }

    add_name(edit names, kind, name)
    if cell.column >= grid.columns or cell.row >= grid.rows {
      bounds = "columns 0 to {grid.columns - 1} and rows 0 to {grid.rows - 1}"
      fail Invalid { message: "{kind} \"{name}\" is outside the grid, which has {bounds}" }
    }
  }
}

// If all of the costs can be added up, so can those of any plan.
fn check_costs(sites: [Site]) {
  claim succeeds == (sites.sum(site => site.cost.units) <= Int.max_value())

  var total: Money = 0
  for site in sites {
    total = total.checked_add(site.cost)
      else fail Invalid { message: "the sites' costs are too large to add up" }
  }
}

fn check_rose(rose: [RoseWind]) {
  claim succeeds == is_consistent_rose(rose)

  var names = Set<Text>()
  for at, wind in rose {
    invariant every text: Text {
      names.has(text) == any earlier in rose[..at] { as_seen(earlier.name) == text }
    }

    invariant rose[..at].all_distinct(earlier => as_seen(earlier.name))

    add_name(edit names, "wind", as_seen(wind.name))
  }

  total = Percent.units(rose.sum(wind => wind.percent.units))
  if total > 100 {
    fail Invalid { message: "the winds' percents total {total}, which is over 100" }
  }
}
