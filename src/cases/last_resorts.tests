// Whole plants in which a leak needs a site to avoid, and their reports.
import server/scenarios
import ../main { expect_report, yard_report }
import ../samples { yard_json }
import ./plant_file { PlantFile, leak, light_east, site, south, two_winds, west }

test "a leak that only a site to avoid can catch is still covered" with scenarios {
  described = yard_json.replace("1250.5", `1250.5, "avoid": true`)
  marks = "Sites to avoid: 1 of 2.\nChosen as a last resort: east.\n"
  expect_report(described, "", 0, yard_report.replace("seed 1.\n", "seed 1.\n{marks}"))
}

test "a wind in which only a site to avoid can catch a leak is still covered" with scenarios {
  described = two_winds.json().replace(`"cost":900`, `"cost":900, "avoid": true`)
  expect_report(described, "--runs 5", 0, """
    Simulated 5 runs per wind with seed 1.
    Winds: 2, making up 97.50% of the year.
    Sites to avoid: 1 of 3.
    Chosen as a last resort: east wall.

    Plan: 2 detectors, total cost 1,400.00
      Site       Column  Row    Cost  Cost so far  Detected so far  Needed for
      west wall      12   20  500.00       500.00           20.00%  pump
      east wall      28   20  900.00     1,400.00           97.50%  pump

    Covered leaks: 1 of 1
      Leak  Deadline  Slowest alarm  In wind
      pump      30 s            7 s  east

    Leaks that can't be caught in every wind: 0

    """)
}

test "one dear site to avoid is chosen over two cheap ones" with scenarios {
  plant = PlantFile {
    wind: west,
    leaks: [leak("pump", 10, 18), leak("valve", 10, 22)],
    sites: [
      site("pump canopy", 12, 18, cost: 100, avoid: true),
      site("valve canopy", 12, 22, cost: 100, avoid: true),
      site("pipe bridge", 30, 20, cost: 900, avoid: true),
    ],
  }

  expect_report(plant.json(), "", 0, """
    Simulated 100 runs with seed 1.
    Sites to avoid: 3 of 3.
    Chosen as a last resort: pipe bridge.

    Plan: 1 detector, total cost 900.00
      Site         Column  Row    Cost  Catches
      pipe bridge      30   20  900.00  pump, valve

    Covered leaks: 2 of 2
      Leak   Deadline  Slowest alarm  At site
      pump       30 s           13 s  pipe bridge
      valve      30 s           13 s  pipe bridge

    Leaks that no site can catch in every run: 0

    """)
}

test "of sites to avoid with equal gains, the cheaper is chosen, then the first" with scenarios {
  plant = PlantFile {
    wind: west,
    leaks: [
      leak("drain", 10, 2),
      leak("pump", 10, 18),
      leak("valve", 10, 22),
      leak("vent", 10, 37),
    ],
    sites: [
      site("tank roof", 12, 2, cost: 700, avoid: true),
      site("stack", 14, 2, cost: 300, avoid: true),
      site("ladder top", 13, 2, cost: 300, avoid: true),
      site("pump canopy", 12, 18, cost: 0, avoid: true),
      site("valve canopy", 12, 22, cost: 0, avoid: true),
      site("pipe bridge", 30, 20, cost: 5000, avoid: true),
      site("post", 14, 37, cost: 400),
      site("vent hood", 12, 37, cost: 50, avoid: true),
    ],
  }

  expect_report(plant.json(), "--runs 5", 0, """
    Simulated 5 runs with seed 1.
    Sites to avoid: 7 of 8.
    Chosen as a last resort: pipe bridge, stack.

    Plan: 3 detectors, total cost 5,700.00
      Site         Column  Row      Cost  Catches
      post             14   37    400.00  vent
      pipe bridge      30   20  5,000.00  pump, valve
      stack            14    2    300.00  drain

    Covered leaks: 4 of 4
      Leak   Deadline  Slowest alarm  At site
      drain      30 s            3 s  stack
      pump       30 s           13 s  pipe bridge
      valve      30 s           13 s  pipe bridge
      vent       30 s            3 s  post

    Leaks that no site can catch in every run: 0

    """)
}

test "one dear site to avoid is chosen over a cheap one for each wind" with scenarios {
  plant = PlantFile {
    winds: two_winds.winds,
    leaks: [leak("pump", 20, 20), leak("valve", 20, 4)],
    sites: [
      site("west gantry", 16, 20, cost: 100, avoid: true),
      site("east gantry", 24, 20, cost: 100, avoid: true),
      site("pump canopy", 20, 20, cost: 2000, avoid: true),
      site("valve post", 20, 4, cost: 600),
    ],
  }

  expect_report(plant.json(), "--runs 5", 0, """
    Simulated 5 runs per wind with seed 1.
    Winds: 2, making up 97.50% of the year.
    Sites to avoid: 3 of 4.
    Chosen as a last resort: pump canopy.

    Plan: 2 detectors, total cost 2,600.00
      Site         Column  Row      Cost  Cost so far  Detected so far  Needed for
      valve post       20    4    600.00       600.00           48.75%  valve
      pump canopy      20   20  2,000.00     2,600.00           97.50%  pump

    Covered leaks: 2 of 2
      Leak   Deadline  Slowest alarm  In wind
      pump       30 s            1 s  east
      valve      30 s            1 s  east

    Leaks that can't be caught in every wind: 0

    """)
}

test "in a rose, sites to avoid are ranked by weight, and not by leaks" with scenarios {
  plant = PlantFile {
    winds: [light_east.named("east", 20), south.named("south", 60)],
    leaks: [leak("pump", 20, 20), leak("valve", 14, 20)],
    sites: [
      site("west gantry", 10, 20, cost: 100, avoid: true),
      site("north gantry", 20, 24, cost: 3000, avoid: true),
    ],
  }

  expect_report(plant.json(), "--runs 5", 1, """
    Simulated 5 runs per wind with seed 1.
    Winds: 2, making up 80.00% of the year.
    Sites to avoid: 2 of 2.
    Chosen as a last resort: north gantry, west gantry.

    Plan: 2 detectors, total cost 3,100.00
      Site          Column  Row      Cost  Cost so far  Detected so far  Needed for
      north gantry      20   24  3,000.00     3,000.00           30.00%  pump
      west gantry       10   20    100.00     3,100.00           50.00%  pump, valve

    Covered leaks: 1 of 2
      Leak  Deadline  Slowest alarm  In wind
      pump      30 s            9 s  east

    Leaks that can't be caught in every wind: 1
      Leak   Deadline  By the plan  By all sites  Uncatchable in
      valve      30 s       20.00%        20.00%  south

    """)
}
