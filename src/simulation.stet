// Releases every leak under many winds, and records which sites alarm in time.
import parallel
import ./plant { Cell, Grid, Plant }
import ./plume { Plume }
import ./vector { Vector }
import ./weather { Weather }

pub type RunCount = Int where it >= 1, "must be at least 1"

// Leaks and sites are known by their positions in the plant's lists.
pub data Pair { leak: Int, site: Int }

// What happened under one wind. A pair has an entry if its site alarmed before its leak's deadline,
// and the entry is the second of the first alarm.
pub data Run { alarms: Map<Pair, Int> }

pub fn Run.alarm_second(self, leak: Int, site: Int) -> Int? { @alarms.get(Pair { leak, site }) }

// A pair whose site hasn't alarmed yet, and still has time to.
data Watch { pair: Pair, offset: Vector, rate_g_per_s: F64, deadline_s: Int }

spec fn is_before_deadline(plant: Plant, leak: Int, second: Int) -> Bool {
  0 <= leak < plant.leaks.size and second < (plant.leaks[leak].deadline_s else plant.deadline_s)
}

pub fn simulate_runs(plant: Plant, count: RunCount, seed: u64) -> List<Run> uses nothing {
  claim result.size == count
  claim every run in result {
    every pair, second in run.alarms { is_before_deadline(plant, pair.leak, second) }
  }

  parallel.filled_by(count, number => simulate_run(plant, Weather(plant.wind, seed, number)))
}

// Each leak is simulated as if it were the only one. Detectors take a reading once a second.
fn simulate_run(plant: Plant, take weather: Weather) -> Run {
  claim every pair, second in result.alarms { is_before_deadline(plant, pair.leak, second) }

  var alarms = Map<Pair, Int>(), watches = watch_every_pair(plant)
  while not watches.is_empty() {
    invariant every watch in watches {
      is_before_deadline(plant, watch.pair.leak, watch.deadline_s - 1)
    }

    invariant every pair, second in alarms { is_before_deadline(plant, pair.leak, second) }

    weather.advance_one_second()
    second = weather.now()
    plume = Plume(plant.wind, weather)
    watches.retain(watch => {
      if second >= watch.deadline_s { return false }
      reading = watch.rate_g_per_s * plume.concentration_at(watch.offset)
      if reading < plant.alarm_mg_per_m3 { return true }
      alarms[watch.pair] = second
      false
    })
  }

  Run { alarms }
}

fn watch_every_pair(plant: Plant) -> List<Watch> {
  claim every watch in result {
    is_before_deadline(plant, watch.pair.leak, watch.deadline_s - 1)
  }

  var watches = List<Watch>()
  for leak_index, leak in plant.leaks {
    for site_index, site in plant.sites {
      watches.push(Watch {
        pair: Pair { leak: leak_index, site: site_index },
        offset: offset_between(leak.cell, site.cell, plant.grid),
        rate_g_per_s: leak.rate_g_per_s,
        deadline_s: plant.deadline_of(leak),
      })
    }
  }

  watches
}

fn offset_between(from: Cell, to: Cell, grid: Grid) -> Vector {
  Vector { east: F64(to.column - from.column), north: F64(to.row - from.row) } * grid.cell_m
}
