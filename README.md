# leakplan

Plans where to mount gas detectors in a chemical plant. It simulates each candidate leak under many
wandering winds, records which sites alarm before the deadline, and chooses sites greedily by
coverage per cost. A site *catches* a leak if it alarms in time in every run.

    stet build
    tmp/main examples/tank_farm.json

prints

    Simulated 100 runs with seed 1.

    Plan: 3 detectors, total cost 3,050.00
      Site       Column  Row      Cost  Catches
      pipe rack      19   18  1,400.00  tank B, pump seal
      lamp post      18    6    750.00  loading arm
      bund wall      10   20    900.00  tank A

    Covered leaks: 4 of 5
      Leak         Deadline  Slowest alarm  At site
      tank A           60 s            6 s  bund wall
      tank B           60 s           54 s  pipe rack
      pump seal        30 s           13 s  pipe rack
      loading arm      60 s           24 s  lamp post

    Leaks that no site can catch in every run: 1
      Leak        Deadline  By the plan  By all sites  By the best site
      sample tap      60 s   0/100 runs  100/100 runs  92/100 runs at east fence

The last table counts the runs in which the leak was detected in time: by any of the plan's
detectors, by any site if all were fitted, and by the best single site.

`--runs N` sets the number of winds (100), and `--seed N` chooses them (1). With no file, the plant
is read from standard input. The exit code is 0 if every leak is covered, 1 if some can't be caught,
2 for bad input, and 3 if the report couldn't be written.

## Describing a plant
A plant is a JSON file like [examples/tank_farm.json](examples/tank_farm.json). Unknown fields are
refused.

| Field | Meaning |
|-|-|
| `grid` | `columns`, `rows`, and `cell_m`, the side of a cell in meters |
| `wind.from_degrees` | Where it blows from on average, clockwise from north, 0 to 360 |
| `wind.speed_m_per_s` | Above 0, and at most 150 |
| `wind.wander_degrees` | The most that it strays to either side, 0 to 180 (default 20) |
| `wind.wander_period_s` | About how long it takes to swing there and back, at least 1 (default 60) |
| `wind.stability` | Pasquill's class, `"A"` (sunny, well mixed) to `"F"` (still night) (default `"D"`) |
| `alarm_mg_per_m3` | A detector alarms at this concentration or more |
| `deadline_s` | Whole seconds from the start of a leak, at least 2 |
| `leaks` | Each has a `name`, a `cell`, a `rate_g_per_s`, and may have its own `deadline_s` |
| `sites` | Each has a `name`, a `cell` and a `cost`, which is 0 or more with up to two decimals |

A `cell` has a `column`, counted east, and a `row`, counted north, from 0 in the south-west corner.
Leaks and detectors are at the middle of their cells.

## The model and its limits
The gas is a trail of Gaussian puffs that spread by Briggs's open-country formulas. The ground is
flat and has no buildings, leaks and detectors are at ground level, and the gas is as dense as air.
The formulas are poor in winds below about 1 m/s. A plan holds for the winds that were simulated,
which all wander around one average direction. Greedy choice doesn't always find the cheapest plan.

The time grows with leaks × sites × deadline × runs. On four cores, 100 runs with a 120 s deadline
take 4 s for 100 leaks and 500 sites, and 72 s and 400 MB for 500 leaks and 2,000 sites. The
memory grows with the number of alarms, and was 1.3 GB at that size with large leaks close together.

## What's proved, and what's tested
The proofs are about runs of the program that finish. They don't rule out a crash, running out of
memory, or a very long wait.

**Proved of the simulation.** In every run, for every leak and site:
- An alarm is recorded exactly when a reading, at some whole second before the leak's deadline, is
  at the alarm level or more. The recorded second is that of the first such reading.
- A reading is that leak's rate times the model's concentration at the site's place, in that run's
  wind at that second. The proof stops there: it takes the wind and the concentration from the same
  code as the simulation does, so whether those are right is only tested.

**Proved of every plan,** for whatever alarms are recorded:
- In every run, each leak is detected by a chosen site, unless it's on the list of leaks that no
  site can catch. A leak is on that list exactly when no site, chosen or not, catches it.
- A leak is covered exactly when a chosen site catches it.
- The lists of covered and uncatchable leaks together hold each leak once, and nothing else.
- Each chosen site catches a leak that no other chosen site does.
- The total is the sum of the chosen sites' costs, and no site is chosen twice.
- The sites are the greedy picks, in their order, less those that were then dropped. Each pick had
  the most new leaks per cost, and each dropped site was the costliest that was redundant at the
  time. Ties are broken as NOTES.md says.

**Proved of the input.** In an accepted plant, the leaks have different names, the sites have
different names, all of them are on the grid, and the costs can be added up. The checks for those
refuse nothing else. Which spellings count as the same name is only tested.

**Checked at run time:** each field's range and the form of each name, as they're read, and any
index or sum that the compiler couldn't show to be safe.

**Only tested:**
- The wind: its bearing, speed, swing and smoothness, and that it swings there and back about once
  in each period (to within 25%, over 400 periods). The air follows that wind to within 1% of the
  distance that it blows in a period, or in a minute if that's less.
- The concentrations. The spread is Briggs's for every class at 100 m, 1 km and 5 km, and a steady
  plume is within 5% of the textbook's there. In a wandering wind, the middle of a minute-old plume
  is within 5% of a much finer model's. Nothing is compared with measurements of real gas.
- Reading the JSON and the options, and passing them to the simulation and the planner.
- The printed report, which is compared with a simple model, and the exit code.
- That a seed gives the same plan again, on one core or on all of them. The compiler checks that
  simulating and planning use no clock or other input.
