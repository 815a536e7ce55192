Simulated 100 runs with seed 1.

Plan: 1 detector, total cost 900.00
  Site       Column  Row    Cost  Catches
  pipe rack      14   10  900.00  pump, valve

Covered leaks: 2 of 2
  Leak   Deadline  Slowest alarm  At site
  pump       30 s           26 s  pipe rack
  valve      30 s           10 s  pipe rack

Leaks that no site can catch in every run: 0
