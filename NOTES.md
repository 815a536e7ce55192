# Notes

## Open questions
None.

## Rules that must always hold
For every plant:
1. A site detects a leak exactly when one of its readings before the deadline is at the alarm level
   or more.
2. The total cost is the sum of the chosen sites' costs, and no site is paid for twice.
3. The same plant, number of runs and seed give the same plan.
4. The plan's sites are the greedy picks, less those dropped as redundant. Unmarked sites are picked
   by gain per cost, compared exactly. Once none gains anything, sites to avoid are picked by gain,
   and a lower cost never beats a larger gain.
5. Each leak is listed once, as covered or in the last table.

With `wind`, one and the same site has to catch a leak in all runs, and a site's gain is the number
of leaks that it newly catches:

6. In every simulated run, each leak is detected before its deadline by a chosen site, unless it's
   on the list of leaks that no site can catch.
7. A leak is on that list only if no site at all detects it in time in every run.
8. No chosen site is redundant: removing it would leave some leak uncovered.
9. A leak is shown as covered exactly when some chosen site detects it in every run.

With `winds`, detectors may share a leak. A run weighs its wind's percent divided by the number of
runs. A site's gain is the weight of the pairs of leak and run that it newly detects, leaving out
the winds in which that leak is uncatchable:

10. Each wind gets exactly the runs that it would get as the plant's only `wind`.
11. In every run, each leak is detected in time by a chosen site, unless it's listed as uncatchable
    in that wind. That happens exactly when all the sites together miss a run there.
12. Removing any chosen site would leave some leak uncovered in a wind where it was covered.
13. No percentage is overstated. Each is exact and then rounded down, and the part of the year that
    no wind lists counts as missed.

With sites to avoid, which still count as sites in all the rules above:

14. A site to avoid is never chosen to save money. Each one in the plan is the only chosen site to
    catch some leak that no unmarked site catches. With `winds`, it's the only one to detect some
    run that no unmarked site detects, in a wind where that leak is covered. If one marked site
    could do all that the unmarked ones can't, the plan has no second one.
15. A mark changes nothing in the simulated runs, and a plant that marks no site gets the report
    that it would if there were no such field.
16. "Chosen as a last resort" names exactly the marked sites that are in the plan.

## Other rules
- Detectors take a reading once a second, and alarm on a single reading. An alarm at exactly the
  deadline is too late.
- Each leak is simulated alone. All leaks meet the same winds, and more runs with the same seed keep
  the earlier winds.
- A puff of gas ends five standard deviations from its center, which can't cause a false alarm.
- The air moves in straight steps of at most a second, and at least 60 to a wander period.
- The grid's edge doesn't stop the gas, which may drift out and come back.
- Of two unmarked sites with the same gain per cost, the one with more gain is chosen, and then the
  one that's listed first. A free one comes before any other, if it gains anything.
- After the greedy choice, redundant sites are dropped one at a time: sites to avoid before the
  others, then the costliest first, and of equal costs the one that was chosen first. So an unmarked
  site is dropped if a marked one that has to stay does its job. The rest are printed in the order
  of choosing.
- With `wind`, if several chosen sites catch a leak, the report names the one whose slowest alarm is
  soonest, and of those the one that was chosen first. Of equally good sites for a leak that none
  can catch, it names the one that's listed first.
- With `winds`, "Cost so far" and "Detected so far" leave out the sites that were dropped. The mean
  is taken of the leaks' exact percentages, and rounded down once.
- Two leaks can't share a name, and nor can two sites or two winds. A name can't be blank or hold
  control characters. Leaks and sites may share a cell, and either list may be empty.
- A percent, like a cost, may be written in quotes.
- Names are the same if they differ only in spaces at their ends, in the kind or number of spaces
  between words, in invisible characters, or in how an accent is encoded. Case counts.
- A plant is refused if all its sites' costs together overflow, at about 9 × 10^16.
- There's no upper limit on runs, deadlines, leaks or sites. If the system refuses the memory for
  the runs, the program says so and exits with 102, and prints no plan. That's only immediate for an
  absurd number of runs: with billions, it goes on working while its memory grows.
