// What the plain `quote` orders, and when it has a total.
import server/scenarios { CommandResult }
import ../main { Job, gathering, laterals }

test "a quote orders whole packs, and gives the total" with scenarios {
  stdout = """
    ORDER
    100 mm tile: need 1000 m, spare 50 m
      1 x roll at 1800.00 = 1800.00
      2 x coil at 190.00 = 380.00
    end cap: need 2, spare 0
      2 x each at 3.25 = 6.50

    TOTAL 2186.50

    3 pipes. Checks: 3 passed, 0 failed.

    """
  expect laterals.quote() == CommandResult { stdout }
}

test "a quote buys the cheapest mix of each material" with scenarios {
  formulas = """
    kind main
      input size
      input length
      material "\{size} mm tile" in m = length
    """
  pipes = """
    pipe,kind,into,size,length
    M1,main,,300,61
    M2,main,M1,200,300
    M3,main,M2,150,610
    M4,main,M3,100,42400
    M5,main,M3,75,700
    """
  packs = """
    material,unit,pack,holds,price
    300 mm tile,m,stick,6.10,210.5
    200 mm tile,m,roll,200,1600
    200 mm tile,m,coil,150,1275
    200 mm tile,m,stick,6.1,70
    150 mm tile,m,stick,6.1,40
    150 mm tile,m,coil,30,170
    150 mm tile,m,roll,400,1900
    100 mm tile,m,roll,914.4,1850
    100 mm tile,m,coil,76.2,190
    75 mm tile,m,coil,75,190
    75 mm tile,m,roll,900,1800
    """
  stdout = """
    ORDER
    75 mm tile: need 700 m, spare 200 m
      1 x roll at 1800.00 = 1800.00
    100 mm tile: need 42400 m, spare 43.4 m
      46 x roll at 1850.00 = 85100.00
      5 x coil at 190.00 = 950.00
    150 mm tile: need 610 m, spare 0 m
      7 x coil at 170.00 = 1190.00
      1 x roll at 1900.00 = 1900.00
    200 mm tile: need 300 m, spare 0 m
      2 x coil at 1275.00 = 2550.00
    300 mm tile: need 61 m, spare 0 m
      10 x stick at 210.50 = 2105.00

    TOTAL 95595.00

    5 pipes. Checks: 0 passed, 0 failed.

    """
  expect Job { rules: formulas, plan: pipes, prices: packs }.quote() == CommandResult { stdout }
}

test "tied mixes go by spare, and then by the price list's order" with scenarios {
  formulas = """
    kind main
      material "tape" in m = 70
      material "sock" in m = 250
      material "wire" in m = 250
      material "flag" = 11
    """
  pipes = "pipe,kind,into\nM1,main,\n"
  packs = """
    material,unit,pack,holds,price
    tape,m,long,100,12
    tape,m,short,40,6
    sock,m,roll,100,80
    sock,m,half roll,50,40
    wire,m,half roll,50,40
    wire,m,roll,100,80
    flag,,bundle,5,0
    flag,,handful,3,0
    """
  stdout = """
    ORDER
    tape: need 70 m, spare 10 m
      2 x short at 6.00 = 12.00
    sock: need 250 m, spare 0 m
      2 x roll at 80.00 = 160.00
      1 x half roll at 40.00 = 40.00
    wire: need 250 m, spare 0 m
      5 x half roll at 40.00 = 200.00
    flag: need 11, spare 0
      1 x bundle at 0.00 = 0.00
      2 x handful at 0.00 = 0.00

    TOTAL 412.00

    1 pipe. Checks: 0 passed, 0 failed.

    """
  expect Job { rules: formulas, plan: pipes, prices: packs }.quote() == CommandResult { stdout }
}

test "a need is rounded up to a tenth, and may be nothing" with scenarios {
  formulas = """
    kind main
      input back
      material "tile" in m = 200 / 3
      material "sock" in m = 66.6667
      material "riser" = back
      material "salvage" in m = -1.5
      material "ploughing" in m = 1000000 / 3
    """
  pipes = "pipe,kind,into,back\nM1,main,,2\nM2,main,M1,-1\nM3,main,M2,-1\n"
  packs = """
    material,unit,pack,holds,price
    tile,m,roll,200,400
    sock,m,roll,200,150
    salvage,m,metre,1,2
    ploughing,m,metre,1,1.15
    """
  stdout = """
    ORDER
    tile: need 200 m, spare 0 m
      1 x roll at 400.00 = 400.00
    sock: need 200.1 m, spare 199.9 m
      2 x roll at 150.00 = 300.00
    riser: need 0, nothing to order
    salvage: need -4.5 m, nothing to order
    ploughing: need 1000000 m, spare 0 m
      1000000 x metre at 1.15 = 1150000.00

    TOTAL 1150700.00

    3 pipes. Checks: 0 passed, 0 failed.

    """
  expect Job { rules: formulas, plan: pipes, prices: packs }.quote() == CommandResult { stdout }
}

test "a field with no materials has a total of nothing" with scenarios {
  stdout = "ORDER\n\nTOTAL 0.00\n\n5 pipes. Checks: 0 passed, 0 failed.\n"
  expect Job { rules: gathering }.quote() == CommandResult { stdout }
}

test "a quote has no total if a material has no price or can't be ordered" with scenarios {
  formulas = """
    kind main
      material "tile" in m = 60
      material "Sock" in m = 60
      material "coupler" = 2
      material "wire" in m = 500000.01
      material "stone" in t = 10 ^ 15
    """
  pipes = "pipe,kind,into\nM1,main,\nM2,main,M1\n"
  packs = """
    material,unit,pack,holds,price
    tile,ft,coil,250,190
    sock,m,roll,200,150
    coupler,,each,1,2.4
    coupler,,bag,5,9
    stone,t,load,20,600
    """
  stdout = """
    ORDER (INCOMPLETE)
    tile: need 120 m, no price
    Sock: need 120 m, no price
    coupler: need 4, spare 1
      1 x bag at 9.00 = 9.00
    wire: need 1000000.1 m, can't be ordered
    stone: need ? t, can't be ordered

    NO TOTAL (9.00 so far)

    2 pipes. Checks: 0 passed, 0 failed. 1 figure couldn't be worked out.

    """
  expect Job { rules: formulas, plan: pipes, prices: packs }.quote()
    == CommandResult { exit_code: 1, stdout }
}

test "a quote has no total if the report's materials are incomplete" with scenarios {
  formulas = """
    catalog tile
      size carries
      100 1.4
      150 4.2
    kind main
      input length
      input own
      flow = own + sum(above.flow)
      size = smallest tile where tile.carries >= flow
      material "\{size} mm tile" in m = length
    """
  pipes = "pipe,kind,into,length,own\nM1,main,,120,2\nM2,main,M1,90,2\nM3,main,M2,140,1\n"
  packs = """
    material,unit,pack,holds,price
    100 mm tile,m,coil,75,190
    150 mm tile,m,coil,30,170
    """
  stdout = """
    ORDER (INCOMPLETE)
    100 mm tile: need 140 m, spare 10 m
      2 x coil at 190.00 = 380.00
    150 mm tile: need 90 m, spare 0 m
      3 x coil at 170.00 = 510.00

    NO TOTAL (890.00 so far)

    3 pipes. Checks: 0 passed, 0 failed. 1 figure couldn't be worked out.

    """
  expect Job { rules: formulas, plan: pipes, prices: packs }.quote()
    == CommandResult { exit_code: 1, stdout }
}

test "a failed check or an unused unknown figure leaves the total" with scenarios {
  formulas = """
    kind lateral
      input length
      input fall
      run = length / fall
      check "short enough": length <= 500
      material "4"" tile, socked" in m = length * 1.03
    """
  pipes = "pipe,kind,into,length,fall\nL1,lateral,,520,0.6\nL2,lateral,L1,385,0\n"
  packs = "price,# remarks,pack,holds,unit,material\r\n"
    + " 240.75 ,\"in stock, Regina\",coil,75,m,\"4\"\" tile, socked\"\r\n"
    + "2300,,maxi roll,900,m,\"4\"\" tile, socked\"\r\n"
    + "31,not for this job,each,1,,rodent guard\r\n"
  stdout = """
    ORDER
    4" tile, socked: need 932.2 m, spare 42.8 m
      1 x coil at 240.75 = 240.75
      1 x maxi roll at 2300.00 = 2300.00

    TOTAL 2540.75

    2 pipes. Checks: 1 passed, 1 failed. 1 figure couldn't be worked out.

    """
  expect Job { rules: formulas, plan: pipes, prices: packs }.quote()
    == CommandResult { exit_code: 1, stdout }
}
