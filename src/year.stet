// The simulated runs of every wind in a rose, which together stand for a year.
import ./plant { Name, Plant, Rose, WindPercent }
import ./simulation { Run, RunCount, simulate_runs }

pub data WindRuns { name: Name, percent: WindPercent, runs: List<Run> }

// Winds are known by their positions in the rose.
pub data Year { run_count: RunCount, winds: List<WindRuns> }
  where every wind in winds { wind.runs.size == run_count }

pub fn simulate_year(plant: Plant, rose: Rose, run_count: RunCount, seed: u64) -> Year
    uses nothing {
  claim result.run_count == run_count, result.winds.size == rose.size

  // Each wind gets the runs that it would get as the plant's only one.
  claim every at, wind in result.winds {
    wind.name == rose[at].name
      and wind.percent == rose[at].percent
      and identical(wind.runs, simulate_runs(plant, rose[at].wind.value, run_count, seed))
  }

  winds = rose.map(entry => WindRuns {
    name: entry.name,
    percent: entry.percent,
    runs: simulate_runs(plant, entry.wind.value, run_count, seed),
  })

  Year { run_count, winds }
}
