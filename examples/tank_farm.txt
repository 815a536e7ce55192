Simulated 100 runs with seed 1.

Plan: 3 detectors, total cost 3,050.00
  Site       Column  Row      Cost  Catches
  pipe rack      19   18  1,400.00  tank B, pump seal
  lamp post      18    6    750.00  loading arm
  bund wall      10   20    900.00  tank A

Covered leaks: 4 of 5
  Leak         Deadline  Slowest alarm  At site
  tank A           60 s            6 s  bund wall
  tank B           60 s           54 s  pipe rack
  pump seal        30 s           13 s  pipe rack
  loading arm      60 s           24 s  lamp post

Leaks that no site can catch in every run: 1
  Leak        Deadline  By the plan  By all sites  By the best site
  sample tap      60 s   0/100 runs  100/100 runs  92/100 runs at east fence
