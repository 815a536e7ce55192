// Whole plants with sites to avoid, where no leak needs one. last_resorts.tests has the others.
import server/scenarios
import ../main { expect_refusal, expect_report }
import ./plant_file { PlantFile, Wind, leak, light_east, site, two_winds, west }

const marked = PlantFile {
  wind: west,
  leaks: [leak("pump", 20, 20)],
  sites: [
    site("pipe bridge", 24, 20, cost: 300, avoid: true),
    site("east wall", 28, 20, cost: 900),
    site("far fence", 34, 20, cost: 1200),
  ],
}

const marked_rose = PlantFile {
  ..two_winds,
  sites: [
    site("west wall", 12, 20, cost: 500),
    site("pump canopy", 20, 20, cost: 200, avoid: true),
    site("east wall", 28, 20, cost: 900),
  ],
}

test "the cheapest site is passed over if it's marked" with scenarios {
  expect_report(marked.json(), "", 0, """
    Simulated 100 runs with seed 1.
    Sites to avoid: 1 of 3.

    Plan: 1 detector, total cost 900.00
      Site       Column  Row    Cost  Catches
      east wall      28   20  900.00  pump

    Covered leaks: 1 of 1
      Leak  Deadline  Slowest alarm  At site
      pump      30 s            5 s  east wall

    Leaks that no site can catch in every run: 0

    """)
}

test "a free site to avoid is passed over, though it catches every leak" with scenarios {
  plant = PlantFile {
    wind: west,
    leaks: [leak("pump", 10, 20, deadline_s: 15), leak("valve", 20, 20)],
    sites: [
      site("tank roof", 24, 20, cost: 0, avoid: true),
      site("stack", 26, 20, cost: 50, avoid: true),
      site("post", 14, 20, cost: 400),
      site("east wall", 38, 20, cost: 900, avoid: false),
    ],
  }

  expect_report(plant.json(), "--runs 5", 0, """
    Simulated 5 runs with seed 1.
    Sites to avoid: 2 of 4.

    Plan: 2 detectors, total cost 1,300.00
      Site       Column  Row    Cost  Catches
      post           14   20  400.00  pump
      east wall      38   20  900.00  valve

    Covered leaks: 2 of 2
      Leak   Deadline  Slowest alarm  At site
      pump       15 s            3 s  post
      valve      30 s           11 s  east wall

    Leaks that no site can catch in every run: 0

    """)
}

test "a site to avoid is passed over, though it would serve both winds" with scenarios {
  expect_report(marked_rose.json(), "--runs 5", 0, """
    Simulated 5 runs per wind with seed 1.
    Winds: 2, making up 97.50% of the year.
    Sites to avoid: 1 of 3.

    Plan: 2 detectors, total cost 1,400.00
      Site       Column  Row    Cost  Cost so far  Detected so far  Needed for
      east wall      28   20  900.00       900.00           77.50%  pump
      west wall      12   20  500.00     1,400.00           97.50%  pump

    Covered leaks: 1 of 1
      Leak  Deadline  Slowest alarm  In wind
      pump      30 s            7 s  east

    Leaks that can't be caught in every wind: 0

    """)
}

test "a mark of false changes nothing in the report" with scenarios {
  plant = PlantFile {
    wind: west,
    leaks: [leak("pump", 20, 20)],
    sites: [
      site("pipe bridge", 24, 20, cost: 300, avoid: false),
      site("east wall", 28, 20, cost: 900),
    ],
  }

  expect_report(plant.json(), "--runs 5", 0, """
    Simulated 5 runs with seed 1.

    Plan: 1 detector, total cost 300.00
      Site         Column  Row    Cost  Catches
      pipe bridge      24   20  300.00  pump

    Covered leaks: 1 of 1
      Leak  Deadline  Slowest alarm  At site
      pump      30 s            3 s  pipe bridge

    Leaks that no site can catch in every run: 0

    """)
}

test "a site to avoid counts among all sites, and may be the best site" with scenarios {
  plant = PlantFile {
    wind: Wind { ..west, wander_degrees: 50 },
    leaks: [leak("pump", 5, 5), leak("flange", 10, 25)],
    sites: [
      site("post", 6, 5, cost: 400),
      site("pump canopy", 5, 5, cost: 100, avoid: true),
      site("east wall", 32, 31, cost: 700),
      site("pipe bridge", 30, 25, cost: 300, avoid: true),
    ],
  }

  expect_report(plant.json(), "--runs 10", 1, """
    Simulated 10 runs with seed 1.
    Sites to avoid: 2 of 4.

    Plan: 1 detector, total cost 400.00
      Site  Column  Row    Cost  Catches
      post       6    5  400.00  pump

    Covered leaks: 1 of 2
      Leak  Deadline  Slowest alarm  At site
      pump      30 s            1 s  post

    Leaks that no site can catch in every run: 1
      Leak    Deadline  By the plan  By all sites  By the best site
      flange      30 s    0/10 runs     5/10 runs  5/10 runs at pipe bridge

    """)
}

test "a site to avoid counts in the percentage for all sites" with scenarios {
  plant = PlantFile {
    winds: [light_east.named("east", 30), Wind { ..west, wander_degrees: 50 }.named("west", 60)],
    leaks: [leak("flange", 10, 25)],
    sites: [
      site("west wall", 4, 25, cost: 500),
      site("stack", 7, 25, cost: 100, avoid: true),
      site("pipe bridge", 30, 25, cost: 300, avoid: true),
    ],
  }

  expect_report(plant.json(), "--runs 10", 1, """
    Simulated 10 runs per wind with seed 1.
    Winds: 2, making up 90.00% of the year.
    Sites to avoid: 2 of 3.

    Plan: 1 detector, total cost 500.00
      Site       Column  Row    Cost  Cost so far  Detected so far  Needed for
      west wall       4   25  500.00       500.00           30.00%  flange

    Covered leaks: 0 of 1

    Leaks that can't be caught in every wind: 1
      Leak    Deadline  By the plan  By all sites  Uncatchable in
      flange      30 s       30.00%        60.00%  west

    """)
}

test "a bad mark exits with 2, and the message names the field" with scenarios {
  expect_refusal(
    marked.json().replace(`"cost":900`, `"cost":900, "avoid": "yes"`),
    `"sites[1].avoid": must be true or false`,
  )
  expect_refusal(
    marked_rose.json().replace(`"avoid":true`, `"avoid":null`),
    `"sites[1].avoid": is null`,
  )
}

test "with no leaks, the sites to avoid are counted, and not even a free one is chosen"
    with scenarios {
  plant = PlantFile {
    wind: west,
    leaks: [],
    sites: [site("post", 5, 5, cost: 0), site("stack", 6, 5, cost: 0, avoid: true)],
  }

  expect_report(plant.json(), "", 0, """
    Simulated 100 runs with seed 1.
    Sites to avoid: 1 of 2.

    Plan: 0 detectors, total cost 0.00

    Covered leaks: 0 of 0

    Leaks that no site can catch in every run: 0

    """)
}
