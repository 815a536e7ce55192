// Whole plants whose names hold commas and quotes, and their reports.
import server/scenarios
import ../main { expect_report }
import ./plant_file { PlantFile, Wind, leak, light_east, site, west }

test "a name in a list is quoted if it holds a comma or starts with a quote" with scenarios {
  plant = PlantFile {
    wind: west,
    leaks: [
      leak("tank A, inlet", 10, 10),
      leak("outlet", 11, 10),
      leak(`2" flange`, 12, 10),
      leak(`"old" pump`, 13, 10),
      leak(`drain, 1" line`, 10, 30),
    ],
    sites: [
      site("post, east", 16, 10, cost: 400),
      site("rack, level 2", 14, 30, cost: 900, avoid: true),
    ],
  }

  expect_report(plant.json(), "--runs 5", 0, """
    Simulated 5 runs with seed 1.
    Sites to avoid: 1 of 2.
    Chosen as a last resort: "rack, level 2".

    Plan: 2 detectors, total cost 1,300.00
      Site           Column  Row    Cost  Catches
      post, east         16   10  400.00  "tank A, inlet", outlet, 2" flange, \"\"\"old"" pump"
      rack, level 2      14   30  900.00  "drain, 1"" line"

    Covered leaks: 5 of 5
      Leak            Deadline  Slowest alarm  At site
      tank A, inlet       30 s            4 s  post, east
      outlet              30 s            3 s  post, east
      2" flange           30 s            3 s  post, east
      "old" pump          30 s            2 s  post, east
      drain, 1" line      30 s            3 s  rack, level 2

    Leaks that no site can catch in every run: 0

    """)
}

test "names are quoted in a rose's lists too" with scenarios {
  plant = PlantFile {
    winds: [
      west.named("west, day", 50),
      light_east.named("east, night", 30),
      Wind { from_degrees: 0, speed_m_per_s: 3 }.named("north", 10),
    ],
    leaks: [leak("tank A, inlet", 20, 20), leak("outlet", 22, 20)],
    sites: [site("post, east", 26, 20, cost: 400)],
  }

  expect_report(plant.json(), "--runs 5", 1, """
    Simulated 5 runs per wind with seed 1.
    Winds: 3, making up 90.00% of the year.

    Plan: 1 detector, total cost 400.00
      Site        Column  Row    Cost  Cost so far  Detected so far  Needed for
      post, east      26   20  400.00       400.00           50.00%  "tank A, inlet", outlet

    Covered leaks: 0 of 2

    Leaks that can't be caught in every wind: 2
      Leak           Deadline  By the plan  By all sites  Uncatchable in
      tank A, inlet      30 s       50.00%        50.00%  "east, night", north
      outlet             30 s       50.00%        50.00%  "east, night", north

    """)
}
