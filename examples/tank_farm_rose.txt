Simulated 100 runs per wind with seed 1.
Winds: 3, making up 95.50% of the year.

Plan: 6 detectors, total cost 4,650.00
  Site        Column  Row      Cost  Cost so far  Detected so far  Needed for
  east fence      32   25    650.00       650.00           41.36%  sample tap
  lamp post       18    6    750.00     1,400.00           57.46%  loading arm
  pipe rack       19   18  1,400.00     2,800.00           78.54%  tank A, tank B, pump seal
  truck gate       2    6    550.00     3,350.00           81.54%  loading arm
  west fence       0   19    700.00     4,050.00           87.51%  tank A
  north gate      30   28    600.00     4,650.00           89.47%  sample tap

Covered leaks: 2 of 5
  Leak         Deadline  Slowest alarm  In wind
  tank A           60 s           33 s  light west
  loading arm      60 s           33 s  light west

Leaks that can't be caught in every wind: 3
  Leak        Deadline  By the plan  By all sites  Uncatchable in
  tank B          60 s       80.50%        80.50%  east
  pump seal       30 s       95.35%        95.35%  east
  sample tap      60 s       80.50%        80.50%  east
