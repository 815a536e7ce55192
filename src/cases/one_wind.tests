// Whole plants with one `wind`, and their reports.
import server/scenarios
import ../main { expect_report }
import ./plant_file { Grid, PlantFile, Wind, leak, site, west }

test "a site just upwind of a leak catches it, even in a strong wind" with scenarios {
  plant = PlantFile {
    grid: Grid { cell_m: 1 },
    wind: Wind { ..west, speed_m_per_s: 15 },
    leaks: [leak("pump", 10, 10, rate: 40)],
    sites: [site("upwind post", 9, 10, cost: 100), site("downwind post", 15, 10, cost: 500)],
  }

  expect_report(plant.json(), "--runs 5", 0, """
    Simulated 5 runs with seed 1.

    Plan: 1 detector, total cost 100.00
      Site         Column  Row    Cost  Catches
      upwind post       9   10  100.00  pump

    Covered leaks: 1 of 1
      Leak  Deadline  Slowest alarm  At site
      pump      30 s            1 s  upwind post

    Leaks that no site can catch in every run: 0

    """)
}
