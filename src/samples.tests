// Plants that the tests of several modules share.
import ./plant { Cell, Grid, Leak, Money, Name, Plant, Site, Wind, WindPercent }
import ./simulation { Pair, Run }
import ./year { WindRuns, Year }

// The wind blows steadily east, so the leak's gas passes `east` and never reaches `west`.
pub const yard_json = """
  \{
    "grid": \{ "columns": 20, "rows": 10, "cell_m": 2 },
    "wind": \{ "from_degrees": 270, "speed_m_per_s": 2, "wander_degrees": 0, "stability": "D" },
    "alarm_mg_per_m3": 100,
    "deadline_s": 30,
    "leaks": [\{ "name": "valve", "cell": \{ "column": 5, "row": 4 }, "rate_g_per_s": 10 }],
    "sites": [
      \{ "name": "west", "cell": \{ "column": 0, "row": 4 }, "cost": 100 },
      \{ "name": "east", "cell": \{ "column": 15, "row": 4 }, "cost": 1250.5 }
    ]
  }
  """

// The same yard, where the wind also blows west for part of the year.
pub const rose_json = yard_json.replace(
  `"wind": { "from_degrees": 270, "speed_m_per_s": 2, "wander_degrees": 0, "stability": "D" },`,
  """
    "winds": [
      \{ "name": "sea", "percent": 70, "from_degrees": 270, "speed_m_per_s": 2, "wander_degrees": 0 },
      \{ "name": "land", "percent": 29.5, "from_degrees": 90, "speed_m_per_s": 3 }
    ],
    """,
)

pub const yard_wind = Wind { from_degrees: 270.0, speed_m_per_s: 2.0, wander_degrees: 0.0 }

pub fn yard() -> Plant {
  plant.parse(yard_json).plant catch e { panic("{e.message}") }
}

pub fn yard_with_leaks(names: [Name]) -> Plant {
  Plant { ..yard(), leaks: names.map(name => Leak { ..yard().leaks[0], name }) }
}

pub fn yard_avoiding(site: Int) -> Plant {
  var marked = yard()
  marked.sites[site].avoid = true
  marked
}

pub type Position = Int where 0 <= it <= 5
pub type Strength = Int where 1 <= it <= 20
pub type Seconds = Int where 2 <= it <= 12
pub type Price = Int where 0 <= it <= 9
pub data SmallLeak { column: Position, row: Position, rate: Strength, deadline: Seconds? }
pub data SmallSite { column: Position, row: Position, cost: Price, avoid: Bool }

// A plant to generate. It's crowded, so that plumes often cross several sites.
pub data SmallPlant { leaks: List<SmallLeak>, sites: List<SmallSite>, from_degrees: u8 }

pub fn SmallPlant.wind(self) -> Wind {
  Wind { from_degrees: F64(@from_degrees), speed_m_per_s: 1.5, wander_degrees: 50.0 }
}

pub fn SmallPlant.build(self) -> Plant {
  var leaks = List<Leak>(), sites = List<Site>()
  for index, leak in @leaks {
    cell = Cell { column: leak.column, row: leak.row }
    leaks.push(Leak {
      name: "L{index}",
      cell,
      rate_g_per_s: F64(leak.rate),
      deadline_s: leak.deadline,
    })
  }

  for index, site in @sites {
    cell = Cell { column: site.column, row: site.row }
    sites.push(Site {
      name: "S{index}",
      cell,
      cost: Money.units(100 * site.cost),
      avoid: site.avoid,
    })
  }

  Plant {
    grid: Grid { columns: 6, rows: 6, cell_m: 1.5 },
    alarm_mg_per_m3: 40.0,
    deadline_s: 8,
    leaks,
    sites,
  }
}

// A run in which just these sites alarm, each given as (site, leak, second).
pub fn run_with(alarms: [(Int, Int, Int)]) -> Run {
  Run { alarms: Map.of(alarms, ((site, leak, second)) => (Pair { leak, site }, second)) }
}

pub fn wind_with(name: Name, percent: WindPercent, runs: [Run]) -> WindRuns {
  WindRuns { name, percent, runs }
}

// A year in which one wind blows all the time.
pub fn year_with(runs: [Run]) -> Year {
  Year { run_count: runs.size, winds: [wind_with("a", 100, runs)] }
}
