import format { Flat }
import ./plant { RoseWind, Wind }
import ./rose_model { Model }
import ./samples { SmallPlant, run_with, wind_with }

test "a wind gets the same runs wherever it is in a rose" (small: SmallPlant, seed: u64) {
  plant = small.build()
  first = RoseWind { name: "first", percent: 10, wind: Flat(small.wind()) }
  calm = Wind { from_degrees: 10.0, speed_m_per_s: 0.5, wander_period_s: 5.0, stability: :f }
  second = RoseWind { name: "second", percent: 0.01, wind: Flat(calm) }
  alone: List<WindRuns> = [
    WindRuns { name: "first", percent: 10, runs: simulate_runs(plant, small.wind(), 2, seed) },
    WindRuns { name: "second", percent: 0.01, runs: simulate_runs(plant, calm, 2, seed) },
  ]

  expect simulate_year(plant, [first, second], 2, seed) == Year { run_count: 2, winds: alone }
  expect simulate_year(plant, [second, first], 2, seed).winds == alone.reversed()
}

const hit = run_with([(0, 0, 3)])
const miss = run_with([])

test "a percentage is rounded down, and the unlisted part of the year counts as missed" {
  year = Year { run_count: 3, winds: [wind_with("a", 100, [hit, miss, hit])] }
  expect year.percent_detected([0], 0) == 66.66
  expect year.percent_detected([1], 0) == 0 and year.percent_detected([], 0) == 0
  expect Year { run_count: 1, winds: [wind_with("a", 40, [hit])] }.percent_detected([0], 0) == 40
}

test "a percentage is rounded once, and not for each wind or each leak" {
  runs = [hit, miss, miss]
  year = Year { run_count: 3, winds: [wind_with("a", 10, runs), wind_with("b", 20, runs)] }
  expect year.percent_detected([0], 0) == 10

  // The leaks have 66.66…% and 33.33…%.
  both = run_with([(0, 0, 3), (0, 1, 3)])
  expect Year { run_count: 3, winds: [wind_with("a", 100, [both, hit, miss])] }.means_so_far([0], 2)
    == [50]
}

test "the percentages match a simple model" (seed: u64) {
  model = Model.drawn(seed)
  sites = if model.leak_count == 0 { [] } else { model.sites().reversed() }
  for leak in model.leaks() {
    expect model.year().percent_detected(sites, leak).units == model.mean_hundredths(sites, [leak])
  }

  expect model.year().means_so_far(sites, model.leak_count).map(mean => mean.units)
    == List.filled_by(sites.size, at => model.mean_hundredths(sites[..at + 1], model.leaks()))
}
