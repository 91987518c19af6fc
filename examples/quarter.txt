PIPES
pipe  kind     into      area   flow   grade  size  available_depth  depth_low  depth_high
M1    main     (outlet)  9.84  11.38  0.0025   200             1.50       1.50        1.50
M2    main     M1        8.73  10.10  0.0017   200             1.50       1.50        1.50
M3    main     M2        7.33   8.48  0.0028   200             1.50       1.50        1.50
L1    lateral  M1        0.57   0.66  0.0024   100             1.50       1.10        1.10
L2    lateral  M1        0.54   0.63  0.0018   100             1.50       1.10        1.10
L3    lateral  M2        0.60   0.69  0.0010   100             1.50       1.10        0.75
L4    lateral  M2        0.80   0.93  0.0021   100             1.50       1.10        1.10
L5    lateral  M3        0.83   0.95  0.0026   150             1.50       1.10        1.10
L6    lateral  L5        0.30   0.35  0.0015   100             1.10       1.10        1.10

MATERIALS
100 mm (4 in) perforated tile  1740  m
150 mm (6 in) perforated tile   350  m
200 mm (8 in) solid tile        300  m
200 mm junction                   4
100 mm end cap                    5
200 mm rodent guard               1

FAILED CHECKS
L3: enough cover
  min(depth_low, depth_high) - size / 1000 >= least_cover
    -> min(1.1, 0.75) - 100 / 1000 >= 0.7
    -> 0.65 >= 0.7
    -> no
  depth_low = min(wanted_depth, available_depth) = min(1.1, 1.5) = 1.1
  depth_high = ground_high - invert_high = 549.9 - 549.15 = 0.75
  size = smallest tile where capacity(tile.bore, grade) >= flow and tile.size >= highest(above.size, 0)
       = 100
    tile 100: capacity(102, 0.001) >= 0.694444444 and 100 >= highest(no branches, 0)
            -> 1.399213364 >= 0.694444444 and 100 >= 0
            -> yes
  wanted_depth = 1.1
  available_depth = ground_low - lowest_invert = 549.85 - 548.35 = 1.5
  invert_high = ground_low - depth_low + grade * length = 549.85 - 1.1 + 0.001 * 400 = 549.15
  grade = max(least_grade, (ground_high - ground_low) / length)
        = max(0.001, (549.9 - 549.85) / 400)
        = 0.001
  flow = area * drainage_rate / 8.64 = 0.6 * 10 / 8.64 = 0.694444444
  lowest_invert = if at_outlet then ditch_level + freeboard else below.invert_high
                = if no then ... else 548.35
                = 548.35
  least_grade = 0.001
  area = own_area + sum(above.area) = 0.6 + sum(no branches) = 0.6
  own_area = length * spacing / 10000 = 400 * 15 / 10000 = 0.6
  spacing = 15
  from the plan: ground_high = 549.9, ground_low = 549.85, length = 400
  from other pipes: M2.invert_high = 548.35

9 pipes. Checks: 26 passed, 1 failed.
