import format { Flat }
import ./plant { RoseWind, Wind }
import ./samples { SmallPlant }

test "a wind gets the same runs wherever it is in a rose" (small: SmallPlant, seed: u64) {
  plant = small.build()
  first = RoseWind { name: "first", percent: 10, wind: Flat(small.wind()) }
  calm = Wind { from_degrees: 10.0, speed_m_per_s: 0.5, wander_period_s: 5.0, stability: :f }
  second = RoseWind { name: "second", percent: 0.01, wind: Flat(calm) }
  alone: List<WindRuns> = [
    WindRuns { name: "first", percent: 10, runs: simulate_runs(plant, small.wind(), 2, seed) },
    WindRuns { name: "second", percent: 0.01, runs: simulate_runs(plant, calm, 2, seed) },
  ]

  expect simulate_year(plant, [first, second], 2, seed) == Year { run_count: 2, winds: alone }
  expect simulate_year(plant, [second, first], 2, seed).winds == alone.reversed()
}
