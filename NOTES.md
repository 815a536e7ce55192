# Notes

## Open questions
- **May several detectors share a leak?** SPEC.md says that a leak is covered when "some chosen
  site detects it in every run". This is read as one and the same site in all of the runs. So a
  leak that one site catches when the wind veers, and another when it backs, is listed as one that
  no site can catch, and nothing is bought for it. The other reading would cover more leaks, with
  more detectors.

## Rules that must always hold
1. In every simulated run, each leak is detected before its deadline by a chosen site, unless it's
   on the list of leaks that no site can catch.
2. A leak is on that list only if no site at all detects it in time in every run.
3. No chosen site is redundant: removing it would leave some leak uncovered.
4. A leak is shown as covered exactly when some chosen site detects it in every run.
5. The total cost is the sum of the chosen sites' costs, and no site is paid for twice.
6. The same plant, number of runs and seed give the same plan.
