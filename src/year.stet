// The simulated runs of every wind in a rose, which together stand for a year.
import parallel
import ./plant { Name, Percent, Plant, Rose, WindPercent }
import ./simulation { Run, RunCount, detects, simulate_runs }

pub data WindRuns { name: Name, percent: WindPercent, runs: List<Run> }

// Winds are known by their positions in the rose.
pub data Year { run_count: RunCount, winds: List<WindRuns> }
  where every wind in winds { wind.runs.size == run_count }

pub fn simulate_year(plant: Plant, rose: Rose, run_count: RunCount, seed: u64) -> Year
    uses nothing {
  claim result.run_count == run_count, result.winds.size == rose.size

  // Each wind gets the runs that it would get as the plant's only one.
  claim every at, wind in result.winds {
    wind.name == rose[at].name
      and wind.percent == rose[at].percent
      and identical(wind.runs, simulate_runs(plant, rose[at].wind.value, run_count, seed))
  }

  winds = rose.map(entry => WindRuns {
    name: entry.name,
    percent: entry.percent,
    runs: simulate_runs(plant, entry.wind.value, run_count, seed),
  })

  Year { run_count, winds }
}

// The leak's exact percentage for these sites, in hundredths, times the number of runs.
spec fn weight_detected(year: Year, sites: [Int], leak: Int) -> Int {
  year.winds.sum(wind => weight_in(wind, sites, leak))
}

spec fn weight_in(wind: WindRuns, sites: [Int], leak: Int) -> Int {
  wind.percent.units * wind.runs.count(run => any site in sites { detects(run, site, leak) })
}

// The percent is never more than `hundredths / divisor`, and is less than a hundredth below it.
spec fn is_rounded_down(percent: Percent, hundredths: Int, divisor: Int) -> Bool {
  percent.units * divisor <= hundredths < (percent.units + 1) * divisor
}

// Returns how much of the year any of these sites detects the leak in time.
pub fn Year.percent_detected(self, sites: [Int], leak: Int) -> Percent {
  claim is_rounded_down(result, weight_detected(self, sites, leak), @run_count)

  weight = @winds.sum(wind => {
    wind.percent.units * wind.runs.count(run => run.any_detects(sites, leak))
  })

  Percent.units(weight / @run_count)
}

// Returns the mean of the leaks' exact percentages, for each site together with those before it.
pub fn Year.means_so_far(self, sites: [Int], leak_count: Int) -> List<Percent> {
  require leak_count >= 0, leak_count > 0 or sites.is_empty()
  claim result.size == sites.size
  claim every at, mean in result {
    is_rounded_down(
      mean,
      range_list(0, leak_count).sum(leak => weight_detected(self, sites[..at + 1], leak)),
      @run_count * leak_count,
    )
  }

  by_leak = parallel.filled_by(leak_count, leak => @weights_so_far(sites, leak))
  List.filled_by(sites.size, at => {
    Percent.units(by_leak.sum(weights => weights[at]) / (@run_count * leak_count))
  })
}

// Each run is searched once for its first site, and not once for each row of the plan.
fn Year.weights_so_far(self, sites: [Int], leak: Int) -> List<Int> {
  claim result.size == sites.size
  claim every at, weight in result { weight == weight_detected(self, sites[..at + 1], leak) }

  var weights = List.filled(sites.size, 0)
  for done, wind in @winds {
    invariant weights.size == sites.size,
      every at, weight in weights {
        weight == @winds[..done].sum(each => weight_in(each, sites[..at + 1], leak))
      }

    spec before = weights
    firsts = wind.runs.map(run => sites.find_where(site => run.detects(site, leak)))
    for at in 0..sites.size {
      invariant weights.size == sites.size,
        every row, weight in weights {
          weight == before[row] + if row < at { weight_in(wind, sites[..row + 1], leak) } else { 0 }
        }

      prove every number, run in wind.runs {
        (firsts[number] is some(found) and found <= at)
          == any site in sites[..at + 1] { detects(run, site, leak) }
      }

      weights[at] += wind.percent.units
        * firsts.count(first => first is some(found) and found <= at)
    }
  }

  weights
}
