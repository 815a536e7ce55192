// Whole plants with one `wind`, and their reports.
import server/scenarios
import ../main { expect_report }
import ./plant_file { Grid, PlantFile, Wind, leak, site, west }

test "a site just upwind of a leak catches it, even in a strong wind" with scenarios {
  plant = PlantFile {
    grid: Grid { cell_m: 1 },
    wind: Wind { ..west, speed_m_per_s: 15 },
    leaks: [leak("pump", 10, 10, rate: 40)],
    sites: [site("upwind post", 9, 10, cost: 100), site("downwind post", 15, 10, cost: 500)],
  }

  expect_report(plant.json(), "--runs 5", 0, """
    Simulated 5 runs with seed 1.

    Plan: 1 detector, total cost 100.00
      Site         Column  Row    Cost  Catches
      upwind post       9   10  100.00  pump

    Covered leaks: 1 of 1
      Leak  Deadline  Slowest alarm  At site
      pump      30 s            1 s  upwind post

    Leaks that no site can catch in every run: 0

    """)
}

test "a bargain is dropped once two other sites do its job" with scenarios {
  plant = PlantFile {
    wind: west,
    leaks: [
      leak("drain", 10, 14),
      leak("pump", 10, 18),
      leak("valve", 10, 22),
      leak("vent", 10, 26),
    ],
    sites: [
      site("middle", 30, 20, cost: 100),
      site("south wall", 30, 16, cost: 600),
      site("north wall", 30, 24, cost: 600),
    ],
  }

  expect_report(plant.json(), "--runs 5", 0, """
    Simulated 5 runs with seed 1.

    Plan: 2 detectors, total cost 1,200.00
      Site        Column  Row    Cost  Catches
      south wall      30   16  600.00  drain, pump
      north wall      30   24  600.00  valve, vent

    Covered leaks: 4 of 4
      Leak   Deadline  Slowest alarm  At site
      drain      30 s           13 s  south wall
      pump       30 s           13 s  south wall
      valve      30 s           13 s  north wall
      vent       30 s           13 s  north wall

    Leaks that no site can catch in every run: 0

    """)
}

test "an alarm at a leak's deadline is too late, and one a second sooner isn't" with scenarios {
  plant = PlantFile {
    wind: west,
    leaks: [leak("pump", 10, 10, deadline_s: 6), leak("valve", 10, 30, deadline_s: 5)],
    sites: [site("pump post", 18, 10, cost: 400), site("valve post", 18, 30, cost: 400)],
  }

  expect_report(plant.json(), "--runs 5 --seed 0", 1, """
    Simulated 5 runs with seed 0.

    Plan: 1 detector, total cost 400.00
      Site       Column  Row    Cost  Catches
      pump post      18   10  400.00  pump

    Covered leaks: 1 of 2
      Leak  Deadline  Slowest alarm  At site
      pump       6 s            5 s  pump post

    Leaks that no site can catch in every run: 1
      Leak   Deadline  By the plan  By all sites  By the best site
      valve       5 s     0/5 runs      0/5 runs  none

    """)
}

test "a large leak's gas sets off an alarm sooner than the wind alone would bring it"
    with scenarios {
  plant = PlantFile {
    grid: Grid { columns: 80 },
    wind: Wind { ..west, speed_m_per_s: 2, stability: "A" },
    deadline_s: 62,
    leaks: [leak("tank", 0, 10, rate: 1000)],
    sites: [site("far fence", 75, 10, cost: 100)],
  }

  // The wind takes 75 s to go those 150 m.
  expect_report(plant.json(), "--runs 2", 0, """
    Simulated 2 runs with seed 1.

    Plan: 1 detector, total cost 100.00
      Site       Column  Row    Cost  Catches
      far fence      75   10  100.00  tank

    Covered leaks: 1 of 1
      Leak  Deadline  Slowest alarm  At site
      tank      62 s           60 s  far fence

    Leaks that no site can catch in every run: 0

    """)
}
