// Whole plants with `winds`, and their reports.
import server/scenarios
import ../main { expect_refusal, expect_report }
import ./plant_file { Grid, PlantFile, Wind, east, leak, light_east, site, south, two_winds, west }

test "each of two opposite winds gets a detector" with scenarios {
  expect_report(two_winds.json(), "", 0, """
    Simulated 100 runs per wind with seed 1.
    Winds: 2, making up 97.50% of the year.

    Plan: 2 detectors, total cost 1,400.00
      Site       Column  Row    Cost  Cost so far  Detected so far  Needed for
      east wall      28   20  900.00       900.00           77.50%  pump
      west wall      12   20  500.00     1,400.00           97.50%  pump

    Covered leaks: 1 of 1
      Leak  Deadline  Slowest alarm  In wind
      pump      30 s            7 s  east

    Leaks that can't be caught in every wind: 0

    """)
}

test "a leak that's uncatchable in one wind is covered in its others" with scenarios {
  plant = PlantFile {
    winds: [west.named("west", 50), east.named("east", 30), south.named("south", 20)],
    leaks: [leak("tank", 20, 10), leak("valve", 20, 25, deadline_s: 10), leak("vent", 39, 39)],
    sites: [
      site("A", 28, 10, cost: 1000),
      site("B", 12, 10, cost: 1000),
      site("C", 20, 29, cost: 1200),
      site("D", 26, 25, cost: 800),
      site("E", 2, 25, cost: 100),
    ],
  }

  expect_report(plant.json(), "--runs 3", 1, """
    Simulated 3 runs per wind with seed 1.
    Winds: 3, making up 100.00% of the year.

    Plan: 4 detectors, total cost 4,000.00
      Site  Column  Row      Cost  Cost so far  Detected so far  Needed for
      D         26   25    800.00       800.00           16.66%  valve
      A         28   10  1,000.00     1,800.00           33.33%  tank
      C         20   29  1,200.00     3,000.00           46.66%  tank, valve
      B         12   10  1,000.00     4,000.00           56.66%  tank

    Covered leaks: 1 of 3
      Leak  Deadline  Slowest alarm  In wind
      tank      30 s           12 s  south

    Leaks that can't be caught in every wind: 2
      Leak   Deadline  By the plan  By all sites  Uncatchable in
      valve      10 s       70.00%        70.00%  east
      vent       30 s        0.00%         0.00%  west, east, south

    """)
}

test "a free site comes first, and a redundant one is left out of every figure" with scenarios {
  plant = PlantFile {
    winds: [west.named("west", 50), east.named("east", 50)],
    leaks: [
      leak("left", 12, 20, rate: 60),
      leak("right", 24, 20, rate: 60),
      leak("drain", 18, 5, rate: 60),
    ],
    sites: [
      site("middle", 18, 20, cost: 300),
      site("far west", 4, 20, cost: 700),
      site("far east", 32, 20, cost: 700),
      site("sump", 18, 5, cost: 0),
    ],
  }

  expect_report(plant.json(), "--runs 1", 0, """
    Simulated 1 run per wind with seed 1.
    Winds: 2, making up 100.00% of the year.

    Plan: 3 detectors, total cost 1,400.00
      Site      Column  Row    Cost  Cost so far  Detected so far  Needed for
      sump          18    5    0.00         0.00           33.33%  drain
      far west       4   20  700.00       700.00           66.66%  left, right
      far east      32   20  700.00     1,400.00          100.00%  left, right

    Covered leaks: 3 of 3
      Leak   Deadline  Slowest alarm  In wind
      left       30 s           12 s  west
      right      30 s           12 s  east
      drain      30 s            1 s  west

    Leaks that can't be caught in every wind: 0

    """)
}

test "a rose of one wind lets two detectors share a leak" with scenarios {
  plant = PlantFile {
    grid: Grid { rows: 30 },
    winds: [
      Wind { ..west, speed_m_per_s: 2.5, wander_degrees: 25, stability: "C" }.named("west", 100),
    ],
    deadline_s: 60,
    leaks: [
      leak("tank A", 5, 20, rate: 40),
      leak("tank B", 5, 16, rate: 40),
      leak("pump seal", 14, 18, rate: 8, deadline_s: 30),
      leak("loading arm", 10, 6, rate: 25),
      leak("sample tap", 22, 26, rate: 1),
    ],
    sites: [
      site("bund wall", 10, 20, cost: 900),
      site("pipe rack", 19, 18, cost: 1400),
      site("lamp post", 18, 6, cost: 750),
      site("control room", 30, 12, cost: 2600),
      site("north gate", 30, 28, cost: 600),
      site("east fence", 32, 25, cost: 650),
    ],
  }

  expect_report(plant.json(), "", 0, """
    Simulated 100 runs per wind with seed 1.
    Winds: 1, making up 100.00% of the year.

    Plan: 4 detectors, total cost 3,400.00
      Site        Column  Row      Cost  Cost so far  Detected so far  Needed for
      east fence      32   25    650.00       650.00           52.40%  sample tap
      lamp post       18    6    750.00     1,400.00           72.40%  loading arm
      pipe rack       19   18  1,400.00     2,800.00           98.40%  tank A, tank B, pump seal
      north gate      30   28    600.00     3,400.00          100.00%  sample tap

    Covered leaks: 5 of 5
      Leak         Deadline  Slowest alarm  In wind
      tank A           60 s           20 s  west
      tank B           60 s           54 s  west
      pump seal        30 s           13 s  west
      loading arm      60 s           24 s  west
      sample tap       60 s           45 s  west

    Leaks that can't be caught in every wind: 0

    """)
}

test "the percentages count the runs of an uncatchable wind" with scenarios {
  gusty = Wind { from_degrees: 243, speed_m_per_s: 3, wander_degrees: 70 }
  steady = Wind { from_degrees: 196, speed_m_per_s: 3 }
  plant = PlantFile {
    winds: [gusty.named("gusty southwest", 60.25), steady.named("south", 35)],
    leaks: [leak("pump", 10, 10, rate: 10, deadline_s: 17)],
    sites: [site("fence", 22, 14, cost: 100), site("mast", 12, 17, cost: 900)],
  }

  expect_report(plant.json(), "--runs 7 --seed 4", 1, """
    Simulated 7 runs per wind with seed 4.
    Winds: 2, making up 95.25% of the year.

    Plan: 1 detector, total cost 900.00
      Site  Column  Row    Cost  Cost so far  Detected so far  Needed for
      mast      12   17  900.00       900.00           69.42%  pump

    Covered leaks: 0 of 1

    Leaks that can't be caught in every wind: 1
      Leak  Deadline  By the plan  By all sites  Uncatchable in
      pump      17 s       69.42%        86.64%  gusty southwest

    """)
}

test "with no sites, a leak is uncatchable in every wind, however rare" with scenarios {
  plant = PlantFile {
    winds: [west.named("west", 60), light_east.named("east", 0.01)],
    leaks: [leak("pump", 20, 20)],
    sites: [],
  }

  expect_report(plant.json(), "--runs 3", 1, """
    Simulated 3 runs per wind with seed 1.
    Winds: 2, making up 60.01% of the year.

    Plan: 0 detectors, total cost 0.00

    Covered leaks: 0 of 1

    Leaks that can't be caught in every wind: 1
      Leak  Deadline  By the plan  By all sites  Uncatchable in
      pump      30 s        0.00%         0.00%  west, east

    """)
}

test "percents and costs may be written in quotes" with scenarios {
  plant = PlantFile {
    winds: [
      west.named("west", 66.67),
      Wind { from_degrees: 0, speed_m_per_s: 2 }.named("north", 33.33),
    ],
    leaks: [leak("pump", 20, 20)],
    sites: [
      site("east wall", 28, 20, cost: 900.5),
      site("pump canopy", 20, 20, cost: 2000.25, avoid: true),
    ],
  }

  quoted = plant.json()
    .replace("66.67", `"66.67"`)
    .replace("33.33", `"33.33"`)
    .replace("900.5", `"900.50"`)
    .replace("2000.25", `"2000.25"`)
  expect_report(quoted, "--runs 3", 0, """
    Simulated 3 runs per wind with seed 1.
    Winds: 2, making up 100.00% of the year.
    Sites to avoid: 1 of 2.
    Chosen as a last resort: pump canopy.

    Plan: 1 detector, total cost 2,000.25
      Site         Column  Row      Cost  Cost so far  Detected so far  Needed for
      pump canopy      20   20  2,000.25     2,000.25          100.00%  pump

    Covered leaks: 1 of 1
      Leak  Deadline  Slowest alarm  In wind
      pump      30 s            1 s  west

    Leaks that can't be caught in every wind: 0

    """)
}

test "a bad rose exits with 2, and the message names what's wrong" with scenarios {
  (part, replacement, message) = each(
    (`"percent":20`, `"percent":22.51`, "the winds' percents total 100.01, which is over 100"),
    (
      `"deadline_s":30`,
      `"deadline_s":30, "wind": { "from_degrees": 270, "speed_m_per_s": 3 }`,
      "exactly one of wind and winds is needed",
    ),
    (`"name":"east",`, `"name":"west ",`, `two winds are named "west"`),
  )
  expect_refusal(two_winds.json().replace(part, replacement), message)
}

test "an unknown field in a rose's wind exits with 2, and the message names it" with scenarios {
  plant = PlantFile {
    winds: [west.named("west", 60), light_east.named("east", 40)],
    leaks: [leak("pump", 20, 20)],
    sites: [site("east wall", 28, 20, cost: 900)],
  }

  expect_refusal(
    plant.json().replace(`0}],"alarm`, `0,"gusts":8}],"alarm`),
    `"winds[1].gusts": line 1: the name at column 222 isn't allowed here`,
  )
}
