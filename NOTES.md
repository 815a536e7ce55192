# Notes

## Open questions
- **May several detectors share a leak?** SPEC.md says that a leak is covered when "some chosen
  site detects it in every run". This is read as one and the same site in all of the runs. So a
  leak that one site catches when the wind veers, and another when it backs, is listed as one that
  no site can catch, and nothing is bought for it. The other reading would cover more leaks, with
  more detectors. In the example, the sample tap goes unwatched, though the north gate and the east
  fence together detect it in all 100 runs, for 1,250. In one plant of 100 leaks, with 45° of wander
  and 60 s, 82 were given up on, and the sites together detected 71 of those in every run.
- **Should the report say how sure "covered" is?** It means the simulated winds alone, so the plan
  depends on the seed and the number of runs. The example costs 3,050 with seed 1 and 2,150 with
  seeds 2 to 5, and seed 1's plan misses tank B in 53 of 10,000 other winds. The plan could be tried
  on fresh winds, and the result printed.
- **Is one average wind direction enough?** A plant has just one. If the example's wind turns from
  west to east, its plan catches nothing. Runs could draw their bearings from a wind rose.
- **Should a detector in a leak's own cell count as being at the leak?** It does, so it alarms at
  the first reading even if the cell is 50 m wide. It could be refused, or put at the cell's edge.
- **Should doubtful input be refused, or get a warning?** None of these does today: a wind below
  1 m/s, where the formulas are poor; so many runs or so long a deadline that the work takes hours;
  and names that differ only by letters that look alike, such as a Latin and a Cyrillic A.

## Rules that must always hold
1. In every simulated run, each leak is detected before its deadline by a chosen site, unless it's
   on the list of leaks that no site can catch.
2. A leak is on that list only if no site at all detects it in time in every run.
3. No chosen site is redundant: removing it would leave some leak uncovered.
4. A leak is shown as covered exactly when some chosen site detects it in every run.
5. The total cost is the sum of the chosen sites' costs, and no site is paid for twice.
6. The same plant, number of runs and seed give the same plan.
7. A site detects a leak exactly when one of its readings before the deadline is at the alarm level
   or more.
8. The plan's sites are the greedy picks by new leaks per cost, less those dropped as redundant.
9. Each leak is listed once, as covered or as one that no site can catch.

## Other rules
- Detectors take a reading once a second, and alarm on a single reading. An alarm at exactly the
  deadline is too late.
- Each leak is simulated alone. All leaks meet the same winds, and more runs with the same seed keep
  the earlier winds.
- A puff of gas ends five standard deviations from its center, which can't cause a false alarm.
- The air moves in straight steps of at most a second, and at least 60 to a wander period.
- The grid's edge doesn't stop the gas, which may drift out and come back.
- Of two sites with the same new leaks per cost, the one with more new leaks is chosen, and then the
  one that's listed first. A free site comes before any other, if it covers a new leak.
- After the greedy choice, redundant sites are dropped one at a time, the costliest first, and of
  equal costs the one that was chosen first. The rest are printed in the order of choosing.
- If several chosen sites catch a leak, the report names the one whose slowest alarm is soonest, and
  of those the one that was chosen first. Of equally good sites for a leak that none can catch, it
  names the one that's listed first.
- Two leaks can't share a name, and nor can two sites, but any of them may share a cell. A name
  can't be blank or hold control characters. Either list may be empty.
- Names are the same if they differ only in spaces at their ends, in the kind or number of spaces
  between words, in invisible characters, or in how an accent is encoded. Case counts.
- A plant is refused if all its sites' costs together overflow, at about 9 × 10^16.
- There's no upper limit on runs, deadlines, leaks or sites. If the system refuses the memory for
  the runs, the program says so and exits with 102, and prints no plan. That's only immediate for an
  absurd number of runs: with billions, it goes on working while its memory grows.
