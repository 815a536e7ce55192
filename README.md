# leakplan

leakplan helps a safety engineer decide where to mount gas detectors in a chemical plant, on a tight
budget. You describe the *plant*: its grid, its wind, the *leaks* that could happen, and the *sites*
where a detector could go, each with a cost. The program simulates every leak many times in a
wandering wind, and chooses sites that raise the alarm before a deadline. It prints those sites,
their total cost, and any leak that no site can catch in time.

## A first plan
This plant is [examples/pump_yard.json](examples/pump_yard.json). The wind blows from the west
across two leaks, and there are three sites to choose from. A detector alarms at 25 mg/m³, and has
to do so before a leak is 30 seconds old.

    {
      "grid": { "columns": 30, "rows": 20, "cell_m": 2 },
      "wind": { "from_degrees": 270, "speed_m_per_s": 3 },
      "alarm_mg_per_m3": 25,
      "deadline_s": 30,
      "leaks": [
        { "name": "pump", "cell": { "column": 5, "row": 10 }, "rate_g_per_s": 20 },
        { "name": "valve", "cell": { "column": 9, "row": 10 }, "rate_g_per_s": 20 }
      ],
      "sites": [
        { "name": "west gate", "cell": { "column": 0, "row": 10 }, "cost": 300 },
        { "name": "lamp post", "cell": { "column": 7, "row": 10 }, "cost": 600 },
        { "name": "pipe rack", "cell": { "column": 14, "row": 10 }, "cost": 900 }
      ]
    }

To build the program and plan for that plant, run these commands in the project's folder:

    stet build
    tmp/main examples/pump_yard.json

The program prints this report:

    Simulated 100 runs with seed 1.

    Plan: 1 detector, total cost 900.00
      Site       Column  Row    Cost  Catches
      pipe rack      14   10  900.00  pump, valve

    Covered leaks: 2 of 2
      Leak   Deadline  Slowest alarm  At site
      pump       30 s           26 s  pipe rack
      valve      30 s           10 s  pipe rack

    Leaks that no site can catch in every run: 0

A *run* is one simulation of each leak, and the wind wanders differently in each run. A site
*catches* a leak if it alarms in time in every run, and a leak is *covered* if a chosen site catches
it. Sites are chosen one at a time, each for the most newly covered leaks per cost, and any that
turn out to be redundant are dropped. Here the pipe rack is downwind of both leaks, so it's enough.
"Slowest alarm" is how long that site took in its worst run.

## Running it
    tmp/main [FILE] [--runs N] [--seed N]

With no file, the plant is read from standard input. `--runs` sets the number of runs for each wind,
which is 100 by default. `--seed` chooses how the winds wander, and is 1 by default. The same plant,
runs and seed always give the same plan.

The exit code is 0 if every leak is covered, 1 if some can't be caught, 2 for bad input, and 3 if
the report couldn't be written.

## Describing a plant
A plant is a JSON file with the fields below. It has either one average `wind`, or `winds` for a
[wind rose](#planning-for-a-wind-rose), but not both. Unknown fields are refused. So is `null`, in
any field: to get a default, or the plant's deadline for a leak, leave the field out.

| Field | Meaning |
|-|-|
| `grid` | `columns`, `rows`, and `cell_m`, the side of a cell in meters |
| `wind.from_degrees` | Where it blows from on average, clockwise from north, 0 to 360 |
| `wind.speed_m_per_s` | Above 0, and at most 150 |
| `wind.wander_degrees` | The most that it strays to either side, 0 to 180 (default 20) |
| `wind.wander_period_s` | About how long it takes to swing there and back, at least 1 (default 60) |
| `wind.stability` | Pasquill's class, `"A"` (sunny, well mixed) to `"F"` (still night) (default `"D"`) |
| `winds` | One or more winds. Each has the fields of `wind`, a `name` and a `percent` of the year, which is above 0 with up to two decimals. The percents total at most 100 |
| `alarm_mg_per_m3` | A detector alarms at this concentration or more |
| `deadline_s` | Whole seconds from the start of a leak, at least 2 |
| `leaks` | Each has a `name`, a `cell`, a `rate_g_per_s`, and may have its own `deadline_s` |
| `sites` | Each has a `name`, a `cell` and a `cost`, which is 0 or more with up to two decimals. It may have [`avoid`](#sites-to-avoid), which is `true` or `false` (the default) |

A `cell` has a `column`, counted east, and a `row`, counted north, from 0 in the south-west corner.
Leaks and detectors are at the middle of their cells. Two leaks can't share a name, and nor can two
sites or two winds.

## Reading the report
The larger plant in [examples/tank_farm.json](examples/tank_farm.json) has a leak that no site can
catch, so its exit code is 1. This is its report:

    Simulated 100 runs with seed 1.

    Plan: 3 detectors, total cost 3,050.00
      Site       Column  Row      Cost  Catches
      pipe rack      19   18  1,400.00  tank B, pump seal
      lamp post      18    6    750.00  loading arm
      bund wall      10   20    900.00  tank A

    Covered leaks: 4 of 5
      Leak         Deadline  Slowest alarm  At site
      tank A           60 s            6 s  bund wall
      tank B           60 s           54 s  pipe rack
      pump seal        30 s           13 s  pipe rack
      loading arm      60 s           24 s  lamp post

    Leaks that no site can catch in every run: 1
      Leak        Deadline  By the plan  By all sites  By the best site
      sample tap      60 s   0/100 runs  100/100 runs  92/100 runs at east fence

The last table counts the runs in which the leak was detected in time: by any of the plan's
detectors, by any site if all were fitted, and by the best single site.

In any list of names, even of one, a name that holds a comma or starts with a double quote is put in
double quotes, and those inside it are doubled: `"tank A, inlet", 2" flange, "drain, 1"" line"`.

## Planning for a wind rose
A *wind rose* lists the winds of a year, and how much of the year each one blows for. For one plan
that serves them all, give `winds` in place of `wind`, as
[examples/tank_farm_rose.json](examples/tank_farm_rose.json) does:

    "winds": [
      { "name": "west", "percent": 55, "from_degrees": 270, "speed_m_per_s": 2.5, "wander_degrees": 25, "stability": "C" },
      { "name": "light west", "percent": 25.5, "from_degrees": 265, "speed_m_per_s": 1.5 },
      { "name": "east", "percent": 15, "from_degrees": 90, "speed_m_per_s": 3, "wander_degrees": 10 }
    ]

This is that plant's report:

    Simulated 100 runs per wind with seed 1.
    Winds: 3, making up 95.50% of the year.

    Plan: 6 detectors, total cost 4,650.00
      Site        Column  Row      Cost  Cost so far  Detected so far  Needed for
      east fence      32   25    650.00       650.00           41.36%  sample tap
      lamp post       18    6    750.00     1,400.00           57.46%  loading arm
      pipe rack       19   18  1,400.00     2,800.00           78.54%  tank A, tank B, pump seal
      truck gate       2    6    550.00     3,350.00           81.54%  loading arm
      west fence       0   19    700.00     4,050.00           87.51%  tank A
      north gate      30   28    600.00     4,650.00           89.47%  sample tap

    Covered leaks: 2 of 5
      Leak         Deadline  Slowest alarm  In wind
      tank A           60 s           33 s  light west
      loading arm      60 s           33 s  light west

    Leaks that can't be caught in every wind: 3
      Leak        Deadline  By the plan  By all sites  Uncatchable in
      tank B          60 s       80.50%        80.50%  east
      pump seal       30 s       95.35%        95.35%  east
      sample tap      60 s       80.50%        80.50%  east

Each wind gets the runs that it would get as the only `wind`, and a run weighs its wind's percent
divided by the number of runs. With `winds`, detectors may share a leak. It's *covered in a wind* if
each of that wind's runs is detected in time by some chosen site, not necessarily the same one. It's
*uncatchable in a wind* if no site at all detects one of the runs. Nothing is bought for it in that
wind, but it's still covered in its others. Sites are chosen by the weight that they add per cost.

**A rose of one wind allows sharing.** Give the tank farm's one wind as a rose of 100%, and two
detectors share the sample tap, which no one site can catch.

- A leak's percentage is the weight of the runs in which any of the sites detects it in time, even
  in a wind where it's uncatchable. The part of the year that no wind lists counts as missed.
  Percentages are rounded down.
- The sites are in the order of choosing. "Cost so far" and "Detected so far", the mean of all the
  leaks' percentages, are for that site and those above it, and show what a smaller budget buys.
  "Needed for" names the leaks that would lose a covered wind without the site.
- "Covered leaks" are covered in every wind. "Slowest alarm" is the latest, over all runs, of the
  plan's first alarm, and "In wind" is its wind, or the first listed if there's a tie.
- Any other leak is in the last table, and makes the exit code 1.

## Sites to avoid
Mark a site that's hard to reach, such as one that needs scaffolding:

    { "name": "pipe bridge", "cell": { "column": 24, "row": 20 }, "cost": 300, "avoid": true }

The planner passes over it, even if it's free, and plans from the other sites, with `wind` or with
`winds`. The runs don't change, and "By all sites" and "By the best site" still count every site. If
any site is marked, the report's opening lines count them. If the plan has any, one more line names
them, in the plan's order:

    Sites to avoid: 7 of 8.
    Chosen as a last resort: pipe bridge, stack.

**A marked site is still chosen as a last resort,** at any price, if a leak can be caught but the
unmarked sites can't catch it. With `wind`, that's so even if several of them together would detect
it. With `winds`, it goes for each wind. So a mark never leaves a leak uncovered. To rule a site out
altogether, take it off the list.

Once no unmarked site adds any coverage, the marked site that adds the most is chosen, whatever it
costs. Of equals it's the cheaper, and then the one that's listed first. Such sites come last in the
plan, and any other site that they make redundant is dropped.

## The model and its limits
The gas is a trail of Gaussian puffs that spread by Briggs's open-country formulas. The ground is
flat and has no buildings, leaks and detectors are at ground level, and the gas is as dense as air.
A detector takes a reading once a second, and alarms on a single reading. Choosing the best buy at
each step, which is called greedy choice, doesn't always find the cheapest plan.

- With `wind`, one and the same site has to catch a leak in all runs, and the plan holds for that
  one average direction.
- "Covered" speaks of the simulated runs alone. Another seed or more runs may give another plan, and
  a real wind may do what none of them did.
- A detector in a leak's cell is at the leak, however wide the cell is.
- **A site within a meter or two of a leak can count on any side of it,** even upwind in a strong
  wind. The gas starts as a cloud around the leak, with a standard deviation of 0.5 m, which ends
  2.5 m from its center. What happens so near a real leak depends on its hole and its jet, which
  the plant doesn't describe, so such a site needs the engineer's own judgment.
- **Gas spreads ahead of the wind, so a large leak may meet a deadline by that alone.** For example,
  a wind of 2 m/s takes 75 s to reach a site 150 m away. But in class A, a leak of 1,000 g/s brings
  that site to 25 mg/m³ at 60 s, and so counts as covered with a deadline of 62 s.
- These are accepted without a warning: winds below about 1 m/s, where the formulas are poor; names
  that differ only by letters that look alike, such as a Latin and a Cyrillic A; and so many runs or
  so long a deadline that the work takes hours.

The time grows with leaks × sites × deadline × runs. On four cores, 100 runs with a 120 s deadline
take 4 s for 100 leaks and 500 sites, and 72 s and 400 MB for 500 leaks and 2,000 sites. The
memory grows with the number of alarms, and was 1.3 GB at that size with large leaks close together.

A rose multiplies the time and the memory by about its number of winds. On five large plants, eight
winds took 8 to 10 times as long as one. With 100 leaks and 500 sites, it was 18 s against 2.2 s.

## What's proved, and what's tested
What's *proved* has been shown by Stet's prover to hold for every input, and what's *tested* has
been tried on some. `stet prove` and `stet test --scripts` check both again.

The proofs cover recording the alarms, and choosing sites from them. Reading the file, the model of
wind and gas, and printing the report are only tested. The proofs don't rule out a crash, running
out of memory, or a very long wait.

**Proved of the simulation.** In every run, for every leak and site:
- An alarm is recorded exactly when a reading, at some whole second before the leak's deadline, is
  at the alarm level or more. The recorded second is that of the first such reading.
- A reading is that leak's rate times the model's concentration at the site, in that run's wind at
  that second.
- Each wind of a rose gets exactly the runs that it would get alone.

**Proved of every plan:**
- The total is the sum of the chosen sites' costs, and no site is chosen twice.
- Unmarked sites are picked one at a time, each for the most new coverage per cost. That's counted
  in leaks with `wind`. With `winds` it's the weight of the runs, leaving out the winds in which a
  leak is uncatchable.
- Sites marked `avoid` are picked after them, each for the most new coverage, with cost only
  breaking ties. If one marked site could add all that's left, no second one is chosen.
- Redundant sites are then dropped, marked ones before the others, and the costliest first. The rest
  stay in the order of picking. Other ties are broken as this page and NOTES.md say.

A plan needn't be the cheapest, or have the fewest marked sites: three may be chosen where two would
do.

**Proved with one `wind`:**
- In every run, each leak is detected by a chosen site, unless it's on the list of leaks that no
  site can catch. A leak is on that list exactly when no site, chosen or not, catches it.
- A leak is covered exactly when a chosen site catches it.
- The lists of covered and uncatchable leaks together hold each leak once, and nothing else.
- Each chosen site catches a leak that no other chosen site does.
- A marked site is in the plan only if it's needed for a leak that no unmarked site catches.

**Proved with `winds`:**
- In every run, each leak is detected by a chosen site, unless it's listed as uncatchable in that
  wind. It's listed exactly when all the sites together miss a run there.
- Removing any chosen site would leave some leak uncovered in a wind where it was covered.
- A marked site is in the plan only if it's needed to cover a leak in some wind, for a run in which
  no unmarked site detects that leak.
- A leak's percentages, and their mean in "Detected so far", are worked out exactly and then rounded
  down, so they aren't overstated. That each one is for the sites and the leak that its place in the
  report calls for is only tested.

**Proved of the input.** In an accepted plant, the leaks have different names, and so do the sites
and the winds. The leaks and sites are on the grid, the costs can be added up, and the percents
total at most 100. The checks for those refuse nothing else. Which spellings count as the same name
is only tested.

**Checked at run time.** As a plant is read, the program checks each field's range, the form of each
name, and that there's exactly one of `wind` and `winds`. It also checks any index or sum that the
compiler couldn't show to be safe.

**Only tested:**
- The wind has the given bearing, speed and swing, and turns smoothly. It swings there and back
  about once in each period (to within 25%, over 400 periods). The air follows that wind to within
  1% of the distance that it blows in a period, or in a minute if that's less.
- The gas spreads by Briggs's formulas for every class at 100 m, 1 km and 5 km, and a steady plume
  is within 5% of the textbook's there. In a wandering wind, the middle of a minute-old plume is
  within 5% of a much finer model's. Nothing is compared with measurements of real gas.
- The JSON and the options are read correctly, and passed to the simulation and the planner.
- Both printed reports match simple models, and the exit code is right. For a rose, that includes
  "Cost so far", "Needed for", the slowest alarms, and which table each leak is in.
- Each list of names reads back as those names, whatever commas and quotes they hold.
- Marks change no run, and the lines that count them and name the chosen ones are right. With one
  `wind`, the plan is the same as with the marked sites taken off the list, unless a leak needs one.
- A seed gives the same plan again, on one core or on all of them. The compiler checks that
  simulating and planning use no clock or other input.
