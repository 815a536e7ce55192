# Reviews

## 2027-01-07, at a73d6d1
**No bug found.**

### What was tried
- The 16 given cases pass.
- 2,000 random plants, with `wind` or `winds`, marks, free sites and many ties. Every row, figure
  and exit code matched a separate model of the planner and the reports, given the same alarms.
- 30,451 pairs of leak and site, against a much finer plume in the same winds. There was no false
  alarm. It missed 34 of the finer plume's 5,882 alarms, all at under twice the alarm level.
- About 140 odd inputs: the ends of ranges, wrong types, repeated fields, odd names and options, and
  a file that's cut short, doubled, nested, linked, or in another encoding. Also a full disk, and
  the report piped back in. None crashed.
- 17 large jobs, with up to 5,000 leaks, 10,000 sites, 576 winds, 100,000 runs or a deadline of an
  hour. The slowest was 500 leaks and 2,000 sites, at 60 s. Marks didn't slow a plan.

### For the owner to decide
These follow the written rules, but could hurt a user.

1. **Should cost decide among marked sites, even if the plan then has more of them?** Take a grid of
   2 m cells, a steady west wind of 3 m/s, an alarm level of 25 and a deadline of 30 s. Leaks of
   20 g/s are at (10, 18) and (10, 22). All three sites are marked: (12, 18) and (12, 22) at 100
   each, and (30, 20) at 900, which catches both leaks. The plan has the two cheap ones, and if they
   cost 500 it has just the third. So a second scaffold is put up to save 700. NOTES.md allows that
   ranking, but its rule 14 and the ticket say that a marked site is "never chosen to save money".
2. **Should the report say that it chose a marked site?** (Open in NOTES.md.) Mark "north gate" in
   examples/tank_farm_rose.json. The plan still has it, and the only change in the report is
   "Sites to avoid: 1 of 8.", which a reader could take to mean that it was avoided.
3. **Should a marked site be a last resort at any price?** (Whether it's one at all is open in
   NOTES.md.) Add a marked site at (23, 26) for 5,000 to examples/tank_farm.json. It's bought for the
   sample tap, and the total goes from 3,050 to 8,050, though two unmarked sites together detect
   that leak in all 100 runs for 1,250.
4. **Should a leak's `"deadline_s": null` be refused?** It's taken as left out, though `null` is
   refused for `wind`, `winds` and `avoid`. With it on the example's pump seal, the leak gets the
   plant's 60 s in place of its own 30 s. No page says so.

The owner has already accepted these limits. They were tried again, and are as README.md says:
- One missed run means that nothing is bought for a leak in that wind, so more runs can buy less.
  With the sample tap alone and the example's wind as a rose of 100%, 100 runs give two detectors.
  10,000 runs give none, though the sites would detect 99.88%.
- "Covered" depends on the seed. The example's tank B is covered with seed 1, and not with seed 2.
- There's no warning for a wind of 0.5 m/s, for a Latin and a Cyrillic "tank A", or for a detector
  that alarms in 1 s because it shares a 50 m cell with its leak.

## 2027-01-07, at b84dcc6
**No bug found.** This review looked where the one above didn't.

### What was tried
- Earlier versions. 1,500 random unmarked plants got the same report, byte for byte, as before sites
  could be marked, and the 759 with `wind` the same as before roses. Two large plants took as long
  as before marks.
- About 21,700 changed copies of those plants, whose answers have to follow from the first: turned
  by 90°, moved 2^62 cells, on a finer grid, with rates and alarm level or costs scaled, with leaks
  and winds shuffled, each site listed twice, each wind split in two, some or all sites marked, a
  longer deadline, a lower alarm level, or more runs. All agreed.
- 600 alarm thresholds in steady winds of 0.05 to 150 m/s, against a separate integral of the
  puffs, many of them at the plume's front. 537 were within 5%. The program's concentration was
  never more than about 3% too high. At worst it was 37% of the integral, which only delays an alarm.
- The wind's direction in 10,000 runs. It uses nearly all of `wander_degrees`, but strays by more
  than half of it in only about a quarter of the runs.
- About 90 spellings of numbers and fields, such as exponents, quoted costs and escaped names, and
  names in other scripts. Also closed or read-only streams, input that comes in pieces, and SIGINT,
  SIGTERM and SIGHUP during a job. No crash, and no lost report with an exit code of 0 or 1.
- Costs that are all free, equal, falling or rising steeply, with 1,000 sites and eight winds: about
  25 s each. A dense plant of 100 leaks and 500 sites took 10 s in one wind, and 85 s and 1.6 GB in
  eight. examples/tank_farm.json with a deadline of a day took 48 s.

### For the owner to decide
The four questions above still stand. These too break no written rule, but could hurt a user.

1. **Should a site just upwind of a leak count as catching it?** Take 1 m cells, a steady west wind
   of 15 m/s, an alarm level of 25 and a deadline of 30 s. A leak of 40 g/s is at (10, 10). One site
   is upwind at (9, 10) for 100, and one is downwind at (15, 10) for 500. The plan has only the
   upwind one, with a slowest alarm of 1 s and exit code 0. The model's gas starts as a cloud around
   the leak, which reached 2 m upwind for 1,000 g/s and an alarm level of 1. README.md warns only of
   a detector in the leak's own cell, and no page gives the cloud's size.
2. **Should gas be counted on to arrive sooner than the wind?** Take 2 m cells, a steady west wind
   of 2 m/s in class A, an alarm level of 25 and a deadline of 62 s. A leak of 1,000 g/s is at
   (0, 10), and the only site is at (75, 10). The wind takes 75 s to go those 150 m, but the leak is
   covered, with a slowest alarm of 60 s. Gaussian puffs do spread ahead of their centers, but here
   the deadline is met by that alone, and README.md's limits don't mention it.
3. **Should names with commas be set apart in lists?** Leaks named "tank A, inlet" and "outlet" are
   printed under "Catches" as `tank A, inlet, outlet`, which reads as three leaks.

README.md says that greedy choice doesn't always find the cheapest plan. Of 300 random plants with
8 leaks and 10 sites, 30 had a cheaper one, and the worst plan cost 29% more than it had to.
