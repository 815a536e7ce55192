// Releases every leak under many winds, and records which sites alarm in time.
import parallel
import ./plant { Cell, Grid, Plant, Wind }
import ./plume { Plume }
import ./vector { Vector }
import ./weather { Weather }

pub type RunCount = Int where it >= 1, "must be at least 1"

// Leaks and sites are known by their positions in the plant's lists.
pub data Pair { leak: Int, site: Int }

// What happened under one wind. A pair has an entry if its site alarmed before its leak's deadline,
// and the entry is the second of the first alarm.
pub data Run { alarms: Map<Pair, Int> }

// Here and in every other module, a function takes the site or sites first, and then the leak.
// This and Run.detects are inline because planning calls them for every site, leak and run.
pub inline fn Run.alarm_second(self, site: Int, leak: Int) -> Int? {
  @alarms.get(Pair { leak, site })
}

pub spec fn detects(run: Run, site: Int, leak: Int) -> Bool { run.alarms.has(Pair { leak, site }) }

// Returns true if the site alarms before the leak's deadline.
pub inline fn Run.detects(self, site: Int, leak: Int) -> Bool {
  claim result == detects(self, site, leak)

  @alarm_second(site, leak) is not none
}

pub fn Run.any_detects(self, sites: [Int], leak: Int) -> Bool {
  claim result == any site in sites { detects(self, site, leak) }

  sites.any(site => @detects(site, leak))
}

// A pair whose site hasn't alarmed yet, and still has time to.
data Watch { pair: Pair, offset: Vector, rate_g_per_s: F64, deadline_s: Int }

spec fn is_before_deadline(plant: Plant, leak: Int, second: Int) -> Bool {
  0 <= leak < plant.leaks.size and second < (plant.leaks[leak].deadline_s else plant.deadline_s)
}

spec fn is_in_plant(plant: Plant, pair: Pair) -> Bool {
  0 <= pair.leak < plant.leaks.size and 0 <= pair.site < plant.sites.size
}

// Where the site is, in meters from the leak.
spec fn offset_of(plant: Plant, pair: Pair) -> Vector {
  require is_in_plant(plant, pair)

  (from, to) = (plant.leaks[pair.leak].cell, plant.sites[pair.site].cell)
  Vector {
    east: F64(to.column - from.column) * plant.grid.cell_m,
    north: F64(to.row - from.row) * plant.grid.cell_m,
  }
}

// At this second the site takes a reading, the leak's deadline hasn't come, and the leak's gas is
// at the alarm level or above it. The leak began in the weather `start`.
spec fn has_gas_in_time(plant: Plant, wind: Wind, start: Weather, pair: Pair, second: Int) -> Bool {
  opaque

  if not is_in_plant(plant, pair) { return false }
  if second < 1 or not is_before_deadline(plant, pair.leak, second) { return false }
  per_gram = Plume(wind, start.after(second)).concentration_at(offset_of(plant, pair))
  plant.leaks[pair.leak].rate_g_per_s * per_gram >= plant.alarm_mg_per_m3
}

// The alarms are a true record of the readings so far.
spec fn is_recorded_until(
  plant: Plant,
  wind: Wind,
  start: Weather,
  alarms: Map<Pair, Int>,
  now: Int,
) -> Bool {
  (every pair, second in alarms {
    second <= now and has_gas_in_time(plant, wind, start, pair, second)
  })
    and every pair: Pair {
      every second in 1..now + 1 {
        if has_gas_in_time(plant, wind, start, pair, second) {
          alarms.get(pair) is some(first) and first <= second
        }
      }
    }
}

spec fn is_true_to_plant(plant: Plant, watch: Watch) -> Bool {
  is_in_plant(plant, watch.pair)
    and identical(watch.offset, offset_of(plant, watch.pair))
    and identical(watch.rate_g_per_s, plant.leaks[watch.pair.leak].rate_g_per_s)
    and watch.deadline_s == (plant.leaks[watch.pair.leak].deadline_s else plant.deadline_s)
}

pub fn simulate_runs(plant: Plant, wind: Wind, count: RunCount, seed: u64) -> List<Run>
    uses nothing {
  claim result.size == count
  claim every run in result {
    every pair, second in run.alarms { is_before_deadline(plant, pair.leak, second) }
  }

  // No alarm is recorded without the gas to set it off.
  claim every number, run in result {
    every pair, second in run.alarms {
      has_gas_in_time(plant, wind, Weather(wind, seed, number), pair, second)
    }
  }

  // Gas that comes in time is never missed, and its first reading is the one that's recorded.
  claim every number, run in result {
    every pair: Pair {
      every second: Int {
        if has_gas_in_time(plant, wind, Weather(wind, seed, number), pair, second) {
          run.alarms.get(pair) is some(first) and first <= second
        }
      }
    }
  }

  parallel.filled_by(count, number => simulate_run(plant, wind, Weather(wind, seed, number)))
}

// Each leak is simulated as if it were the only one. Detectors take a reading once a second.
fn simulate_run(plant: Plant, wind: Wind, take weather: Weather) -> Run {
  proved require weather.now() == 0
  claim every pair, second in result.alarms { is_before_deadline(plant, pair.leak, second) }
  claim every pair, second in result.alarms {
    has_gas_in_time(plant, wind, old weather, pair, second)
  }

  claim every pair: Pair {
    every second: Int {
      if has_gas_in_time(plant, wind, old weather, pair, second) {
        result.alarms.get(pair) is some(first) and first <= second
      }
    }
  }

  spec start = weather
  var alarms = Map<Pair, Int>(), watches = watch_every_pair(plant)
  while not watches.is_empty() {
    // The loop's weather is the one that the claims speak of.
    invariant weather.now() >= 0, identical(weather, start.after(weather.now()))
    invariant is_recorded_until(plant, wind, start, alarms, weather.now())
    invariant every watch in watches {
      is_true_to_plant(plant, watch) and not alarms.has(watch.pair)
    }

    invariant every pair: Pair {
      if is_in_plant(plant, pair)
          and not alarms.has(pair)
          and is_before_deadline(plant, pair.leak, weather.now()) {
        any watch in watches { watch.pair == pair }
      }
    }

    weather.advance_one_second()
    second = weather.now()
    prove identical(weather, start.after(second))
    plume = Plume(wind, weather)
    prove every watch in watches {
      has_gas_in_time(plant, wind, start, watch.pair, second)
        == (second < watch.deadline_s and watch.is_set_off(plume, plant.alarm_mg_per_m3))
    }

    take_readings(edit watches, edit alarms, plume, second, plant.alarm_mg_per_m3)
  }

  Run { alarms }
}

fn Watch.is_set_off(self, plume: Plume, alarm_level: F64) -> Bool {
  @rate_g_per_s * plume.concentration_at(@offset) >= alarm_level
}

// Records the alarms of one second, and stops watching the pairs that alarmed or ran out of time.
fn take_readings(
  edit watches: List<Watch>,
  edit alarms: Map<Pair, Int>,
  plume: Plume,
  second: Int,
  alarm_level: F64,
) {
  claim identical(
    watches,
    (old watches).filter(
      watch => second < watch.deadline_s and not watch.is_set_off(plume, alarm_level)
    ),
  )
  claim every pair: Pair {
    if any watch in old watches {
      watch.pair == pair and second < watch.deadline_s and watch.is_set_off(plume, alarm_level)
    } {
      alarms.get(pair) == second
    } else {
      alarms.get(pair) == (old alarms).get(pair)
    }
  }

  watches.retain(watch => {
    if second >= watch.deadline_s { return false }
    if not watch.is_set_off(plume, alarm_level) { return true }
    alarms[watch.pair] = second
    false
  })
}

fn watch_every_pair(plant: Plant) -> List<Watch> {
  claim every watch in result { is_true_to_plant(plant, watch) }
  claim every pair: Pair {
    if is_in_plant(plant, pair) {
      any watch in result { watch.pair == pair }
    }
  }

  var watches = List<Watch>()
  for leak_index, leak in plant.leaks {
    for site_index, site in plant.sites {
      watches.push(Watch {
        pair: Pair { leak: leak_index, site: site_index },
        offset: offset_between(leak.cell, site.cell, plant.grid),
        rate_g_per_s: leak.rate_g_per_s,
        deadline_s: plant.deadline_of(leak),
      })
    }
  }

  watches
}

fn offset_between(from: Cell, to: Cell, grid: Grid) -> Vector {
  Vector { east: F64(to.column - from.column), north: F64(to.row - from.row) } * grid.cell_m
}
