# Notes

## Rules that must always hold
A plan has to detect *targets*. With `wind`, a target is a leak that one and the same site catches
in every run, and all targets weigh the same. With `winds`, it's one run of one leak, in a wind
where that leak isn't uncatchable, and it weighs its wind's percent divided by the number of runs. A
site covers the targets that it catches or detects, and its *gain* is the weight of those that no
earlier pick covers. A site to avoid counts as a site in every rule.

1. A site detects a leak exactly when one of its readings before the deadline is at the alarm level
   or more.
2. The same plant, number of runs and seed give the same plan.
3. Each of `winds` gets exactly the runs that it would get as the only `wind`, and a mark changes no
   run.
4. In every simulated run, each leak is detected in time by a chosen site, unless it's listed as
   uncatchable. With `wind`, it's listed exactly when no one site detects it in every run. With
   `winds`, it's listed for exactly the winds in which all the sites together miss a run.
5. Each leak is listed once, as covered or in the last table. It's shown as covered exactly when
   some chosen site detects it in every run, or with `winds`, when every run is detected by one
   chosen site or another.
6. No chosen site is redundant: removing it would leave some target uncovered.
7. The plan's sites are the greedy picks, less those dropped as redundant.
   - **Picking.** Only a site that gains something is picked. Unmarked sites go first, by gain per
     cost, compared exactly, so a free one comes before any other. Of equals, it's the one with more
     gain. Sites to avoid go next, by gain, and of equals it's the cheaper. Any tie that's left goes
     to the site that's listed first.
   - **Dropping.** Redundant sites go one at a time: sites to avoid before the others, then the
     costliest first, and of equal costs the one that was picked first.
8. A site to avoid is never chosen to save money. Each one in the plan is the only chosen site to
   cover some target that no unmarked site covers. If one marked site could do all that the unmarked
   ones can't, the plan has no second one.
9. "Chosen as a last resort" names exactly the marked sites that are in the plan.
10. The total cost is the sum of the chosen sites' costs, and no site is paid for twice.
11. No percentage is overstated. Each is exact and then rounded down, and the part of the year that
    no wind lists counts as missed.

## Other rules
- Each leak is simulated alone. All leaks meet the same winds, and more runs with the same seed keep
  the earlier winds.
- A puff of gas ends five standard deviations from its center, which can't cause a false alarm.
- The air moves in straight steps of at most a second, and at least 60 to a wander period.
- The grid's edge doesn't stop the gas, which may drift out and come back.
- An alarm at exactly the deadline is too late.
- With `wind`, if several chosen sites catch a leak, the report names the one whose slowest alarm is
  soonest, and of those the one that was chosen first. Of equally good sites for a leak that none
  can catch, it names the one that's listed first.
- With `winds`, "Cost so far" and "Detected so far" leave out the sites that were dropped.
- A name can't be blank or hold control characters. Names are the same if they differ only in spaces
  at their ends, in the kind or number of spaces between words, in invisible characters, or in how
  an accent is encoded. Case counts.
- Leaks and sites may share a cell, and either list may be empty.
- A percent, like a cost, may be written in quotes.
- A plant is refused if all its sites' costs together overflow, at about 9 × 10^16.
- There's no upper limit on runs, deadlines, leaks or sites. If the system refuses the memory for
  the runs, the program says so and exits with 102, and prints no plan. That's only immediate for an
  absurd number of runs: with billions, it goes on working while its memory grows.
