ORDER
100 mm (4 in) perforated tile: need 1740 m, spare 88.8 m
  2 x maxi roll at 1850.00 = 3700.00
150 mm (6 in) perforated tile: need 350 m, spare 10 m
  12 x coil at 155.00 = 1860.00
200 mm (8 in) solid tile: need 300 m, spare 3.7 m
  1 x roll at 1600.00 = 1600.00
  17 x stick at 70.00 = 1190.00
200 mm junction: need 4, spare 0
  4 x each at 28.50 = 114.00
100 mm end cap: need 5, spare 0
  1 x each at 3.25 = 3.25
  1 x bag of 4 at 11.00 = 11.00
200 mm rodent guard: need 1, spare 0
  1 x each at 31.00 = 31.00

TOTAL 8509.25

9 pipes. Checks: 26 passed, 1 failed.
