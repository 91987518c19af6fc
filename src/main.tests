// These tests run the real main on a simulated machine.
import server/scenarios { CommandResult, run_command, start_command }
import ./samples { five_pipes, unclosed }

const no_packs = "material,unit,pack,holds,price"

// The text of each file. Commands call them `rules`, `plan` and `prices`.
data Job { rules: Text, plan: Text = five_pipes, prices: Text = no_packs }

// Runs a test's steps on a machine that has the job's files.
fn Job.with_files(self, steps: fn()) {
  scenarios.run(
    main,
    autostart: false,
    files: [("rules", @rules), ("plan", @plan), ("prices", @prices)],
    steps,
  )
}

fn Job.run(self, command: Str) -> CommandResult {
  var ended: CommandResult? = none
  @with_files(() => { ended = run_command(command) })
  ended else panic("the command was run")
}

fn Job.report(self) -> CommandResult { @run("report rules plan") }
fn Job.explain(self, figure: Str) -> CommandResult { @run("explain rules plan {figure}") }
fn Job.quote(self) -> CommandResult { @run("quote rules plan prices") }
fn Job.quote_csv(self) -> CommandResult { @run("quote rules plan prices --csv") }

fn refused(message: Str) -> CommandResult {
  CommandResult { exit_code: 2, stderr: "drains: {message}\n" }
}

const gathering = """
  kind tile
    input own
    area = own + sum(above.area)
    depth = if at_outlet then 2 else below.depth - 1 / area
  show area, depth to 2
  """

test "the table has a row for each pipe" with scenarios {
  expect Job { rules: gathering }.report() == CommandResult {
    stdout: """
      PIPES
      pipe  kind  into      area  depth
      L1    tile  B            1   0.91
      A     tile  (outlet)    31   2.00
      L2    tile  B            2   1.41
      B     tile  A           11   1.91
      L3    tile  A            4   1.75

      5 pipes. Checks: 0 passed, 0 failed.

      """,
  }
}

test "a figure that can't be worked out is marked, and its cause is listed" with scenarios {
  job = Job { rules: gathering, plan: "pipe,kind,into,own\nA,tile,,1\nB,tile,A,0\nC,tile,B,0" }
  expect job.report() == CommandResult {
    exit_code: 1,
    stdout: """
      PIPES
      pipe  kind  into      area  depth
      A     tile  (outlet)     1   2.00
      B     tile  A            0      ?
      C     tile  B            0      ?

      COULDN'T BE WORKED OUT
      B.depth: it divides by zero
        depth = if at_outlet then 2 else below.depth - 1 / area = if no then ... else 2 - 1 / 0 = ?
        area = own + sum(above.area) = 0 + sum(C: 0) = 0
        from the plan: own = 0
        from other pipes: A.depth = 2, C.area = 0

      3 pipes. Checks: 0 passed, 0 failed. 1 figure couldn't be worked out.

      """,
  }
}

test "a circle is shown as a path through the field" with scenarios {
  circular = """
    kind tile
      input own
      size = own + sum(above.depth)
      depth = if at_outlet then 2 else below.cover
      cover = size / 10
    """
  expect Job { rules: circular }.report() == refused("""
    the formulas go round in a circle, through L2 -> B -> L2
      L2.depth  needs B.cover, below it   line 4: depth = if at_outlet then 2 else below.cover
      B.cover   needs B.size              line 5: cover = size / 10
      B.size    needs L2.depth, above it  line 3: size = own + sum(above.depth)
    """)
}

test "a circle within one pipe counts, even on the side of an `if` that isn't taken"
    with scenarios {
  job = Job { rules: "kind tile\n  input own\n  x = if yes then 1 else x" }
  expect job.report() == refused("""
    the formulas go round in a circle, at L1
      L1.x  needs L1.x  line 3: x = if yes then 1 else x
    """)
}

test "a circle stops `explain` too, unless a value in the plan breaks it" with scenarios {
  circular = "kind tile\n  input own\n  input x = y\n  y = x + own"
  stopped = Job { rules: circular, plan: "pipe,kind,into,own,x\nA,tile,,1," }.explain("A own")
  expect stopped.exit_code == 2 and stopped.stdout == "" and stopped.stderr.contains("a circle")

  broken = Job { rules: circular, plan: "pipe,kind,into,own,x\nA,tile,,1,5" }
  expect broken.explain("A y").stdout.starts_with("A.y = 6\n")
}

test "one figure can be explained" with scenarios {
  job = Job { rules: gathering }
  expect job.explain("B area") == CommandResult {
    stdout: """
      B.area = 11
        area = own + sum(above.area) = 8 + sum(L1: 1, L2: 2) = 11
        from the plan: own = 8
        from other pipes: L1.area = 1, L2.area = 2

      """,
  }

  expect job.explain("B area --all").stdout.contains("L2.own = 2")
  expect job.explain("Z area") == refused("the plan has no pipe called Z")
  expect job.explain("B size") == refused("B has no size. It has: own, area, depth")
}

test "explaining an unknown figure names its cause" with scenarios {
  job = Job { rules: gathering, plan: "pipe,kind,into,own\nA,tile,,1\nB,tile,A,0\nC,tile,B,0" }
  explained = job.explain("C depth")
  expect explained.exit_code == 1
  expect explained.stdout.starts_with("C.depth: depends on B.depth, which couldn't be worked out\n")
}

test "a mistake is reported with its file and line" with scenarios {
  job = Job { rules: gathering, plan: "pipe,kind,into,own\nA,tile,," }
  expect job.report() == refused("plan:2: A needs a value for own")
  expect job.run("report plan rules").stderr.starts_with("drains: plan:1: expected `kind`")
  expect job.run("report rules x") == refused(`"x": no such file or folder`)
  expect job.run("report rules").exit_code == 2
  expect job.run("--help").stdout.contains("usage")
}

test "a reader that goes away ends the tool with 141" with scenarios {
  Job { rules: gathering }.with_files(() => {
    process = start_command("report rules plan")
    process.close_output()
    expect process.wait_for_exit(1m) == 141
  })
}

const example_rules: [u8] = embed "../examples/tile.drain"
const example_plan: [u8] = embed "../examples/quarter.csv"
const example_report: [u8] = embed "../examples/quarter.txt"

test "the example gives the report that's kept beside it" with scenarios {
  job = Job { rules: example_rules.utf8_lossy(), plan: example_plan.utf8_lossy() }
  expect job.report() == CommandResult { exit_code: 1, stdout: example_report.utf8_lossy() }
  expect job.explain("L6 depth_high --all").exit_code == 0
}

test "a failed check opens its call" with scenarios {
  formulas = """
    let least = 0.7
    let deep_enough(d, mm) = d - mm / 1000 >= least
    kind lateral
      input depth
      check "enough cover": deep_enough(depth, 100)
    """
  job = Job { rules: formulas, plan: "pipe,kind,into,depth\nL1,lateral,,1.1\nL2,lateral,L1,0.75" }
  expect job.report() == CommandResult {
    exit_code: 1,
    stdout: """
      PIPES
      pipe  kind     into      depth
      L1    lateral  (outlet)    1.1
      L2    lateral  L1         0.75

      FAILED CHECKS
      L2: enough cover
        deep_enough(depth, 100) = deep_enough(0.75, 100) = no
          deep_enough(0.75, 100): d - mm / 1000 >= least -> 0.75 - 100 / 1000 >= 0.7 -> 0.65 >= 0.7 -> no
        from the plan: depth = 0.75

      2 pipes. Checks: 1 passed, 1 failed.

      """,
  }
}

test "a lookup inside a function lists the sizes that it tried" with scenarios {
  formulas = """
    let rate = 10
    let litres(hectares) = hectares * rate / 8.64
    catalog tile
      size carries
      150 4.2
      100 1.4
    let pick(q) = smallest tile where tile.carries >= q
    kind main
      input area
      size = pick(litres(area))
    """
  job = Job { rules: formulas, plan: "pipe,kind,into,area\nM1,main,,4.32\nM2,main,M1,2.16" }
  expect job.report() == CommandResult {
    exit_code: 1,
    stdout: """
      PIPES
      pipe  kind  into      area  size
      M1    main  (outlet)  4.32     ?
      M2    main  M1        2.16   150

      COULDN'T BE WORKED OUT
      M1.size: no size of tile qualifies
        size = pick(litres(area)) = pick(litres(4.32)) = ?
          litres(4.32): hectares * rate / 8.64 = 4.32 * 10 / 8.64 = 5
          pick(5): smallest tile where tile.carries >= q = ?
            tile 100: 1.4 >= 5 -> no
            tile 150: 4.2 >= 5 -> no
        from the plan: area = 4.32

      2 pipes. Checks: 0 passed, 0 failed. 1 figure couldn't be worked out.

      """,
  }
}

test "a size tried opens a call that comes to yes or no, but not to a number" with scenarios {
  formulas = """
    let litres(hectares) = hectares * 10 / 8.64
    let carries(bore) = bore / 50
    let fits(bore, q) = carries(bore) >= q
    catalog tile
      size bore
      100 102
      150 152
      200 203
    kind main
      input area
      size = smallest tile where fits(tile.bore, litres(area))
    """
  job = Job { rules: formulas, plan: "pipe,kind,into,area\nM1,main,,2.16" }
  expect job.explain("M1 size") == CommandResult {
    stdout: """
      M1.size = 150
        size = smallest tile where fits(tile.bore, litres(area)) = 150
          tile 100: fits(102, litres(2.16)) -> no
            fits(102, 2.5): carries(bore) >= q -> carries(102) >= 2.5 -> 2.04 >= 2.5 -> no
              carries(102): bore / 50 = 102 / 50 = 2.04
          tile 150: fits(152, litres(2.16)) -> yes
            fits(152, 2.5): carries(bore) >= q -> carries(152) >= 2.5 -> 3.04 >= 2.5 -> yes
              carries(152): bore / 50 = 152 / 50 = 3.04
        from the plan: area = 2.16

      """,
  }
}

test "a long opened call takes a line for each step" with scenarios {
  formulas = """
    let roughness = 0.016
    let capacity(bore, slope) = 311.7 / roughness * (bore / 1000) ^ (8 / 3) * sqrt(slope)
    catalog tile
      size bore
      100 102
    kind main
      input size
      input grade
      input flow
      check "carries its flow": capacity(tile[size].bore, grade) >= flow
    """
  job = Job { rules: formulas, plan: "pipe,kind,into,size,grade,flow\nM1,main,,100,0.001,2" }
  expect job.report() == CommandResult {
    exit_code: 1,
    stdout: """
      PIPES
      pipe  kind  into      size  grade  flow
      M1    main  (outlet)   100  0.001     2

      FAILED CHECKS
      M1: carries its flow
        capacity(tile[size].bore, grade) >= flow -> capacity(102, 0.001) >= 2 -> 1.399213364 >= 2 -> no
          capacity(102, 0.001): 311.7 / roughness * (bore / 1000) ^ (8 / 3) * sqrt(slope)
                              = 311.7 / 0.016 * (102 / 1000) ^ (8 / 3) * sqrt(0.001)
                              = 1.399213364
        from the plan: size = 100, grade = 0.001, flow = 2

      1 pipe. Checks: 0 passed, 1 failed.

      """,
  }
}

test "calls are opened three deep" with scenarios {
  formulas = """
    let d(n) = n ^ 2
    let c(n) = d(n) - n
    let b(n) = c(n) * 2
    let a(n) = b(n) + 1
    kind main
      input fall
      x = a(fall)
    """
  job = Job { rules: formulas, plan: "pipe,kind,into,fall\nM1,main,,-2" }
  expect job.explain("M1 x") == CommandResult {
    stdout: """
      M1.x = 13
        x = a(fall) = a((-2)) = 13
          a(-2): b(n) + 1 = b((-2)) + 1 = 13
            b(-2): c(n) * 2 = c((-2)) * 2 = 12
              c(-2): d(n) - n = d((-2)) - (-2) = 6
        from the plan: fall = -2

      """,
  }
}

test "an opened call has its exact answer, and a term or an untaken side stays shut"
    with scenarios {
  formulas = """
    let twice(n) = n * 2
    let scaled(n) = n * 3000
    kind main
      input own
      x = highest(twice(above.own), twice(own)) + (if at_outlet then scaled(own / 3) else twice(7))
    """
  job = Job { rules: formulas, plan: "pipe,kind,into,own\nM1,main,,1\nM2,main,M1,4" }
  expect job.explain("M1 x") == CommandResult {
    stdout: """
      M1.x = 1008
        x = highest(twice(above.own), twice(own)) + (if at_outlet then scaled(own / 3) else twice(7))
          = highest(M2: 8, twice(1)) + (if yes then scaled(1 / 3) else ...)
          = 1008
          twice(1): n * 2 = 1 * 2 = 2
          scaled(0.333333333): n * 3000 = 0.333333333 * 3000 = 1000
        from the plan: own = 1
        from other pipes: M2.own = 4

      """,
  }
}

test "a call with no answer is opened, unless an argument has none" with scenarios {
  formulas = """
    let slope(rise, run) = rise / run
    let percent(n) = n * 100
    kind main
      input fall
      input length
      grade = slope(fall, length)
      steepest = percent(highest(above.grade, grade))
    """
  job = Job {
    rules: formulas,
    plan: "pipe,kind,into,fall,length\nM1,main,,0.3,120\nM2,main,M1,0.2,0",
  }

  expect job.explain("M1 steepest --all") == CommandResult {
    exit_code: 1,
    stdout: """
      M1.steepest: depends on M2.grade, which couldn't be worked out
        steepest = percent(highest(above.grade, grade)) = percent(highest(M2: ?, 0.0025)) = ?
        M2.grade = slope(fall, length) = slope(0.2, 0) = ?
          slope(0.2, 0): rise / run = 0.2 / 0 = ?
        grade = slope(fall, length) = slope(0.3, 120) = 0.0025
          slope(0.3, 120): rise / run = 0.3 / 120 = 0.0025
        from the plan: M2.fall = 0.2, M2.length = 0, fall = 0.3, length = 120

      """,
  }
}

const laterals = Job {
  rules: """
    kind lateral
      input length
      check "short enough": length <= 500
      material "100 mm tile" in m = length
      material "end cap" = if branches == 0 then 1 else 0
    """,
  plan: """
    pipe,kind,into,length
    L1,lateral,,260
    L2,lateral,L1,380
    L3,lateral,L1,360
    """,
  prices: """
    material,unit,pack,holds,price
    100 mm tile,m,roll,900,1800
    100 mm tile,m,coil,75,190
    end cap,,each,1,3.25
    """,
}

test "a quote orders whole packs, and gives the total" with scenarios {
  stdout = """
    ORDER
    100 mm tile: need 1000 m, spare 50 m
      1 x roll at 1800.00 = 1800.00
      2 x coil at 190.00 = 380.00
    end cap: need 2, spare 0
      2 x each at 3.25 = 6.50

    TOTAL 2186.50

    3 pipes. Checks: 3 passed, 0 failed.

    """
  expect laterals.quote() == CommandResult { stdout }
}

test "a quote buys the cheapest mix of each material" with scenarios {
  formulas = """
    kind main
      input size
      input length
      material "\{size} mm tile" in m = length
    """
  pipes = """
    pipe,kind,into,size,length
    M1,main,,300,61
    M2,main,M1,200,300
    M3,main,M2,150,610
    M4,main,M3,100,42400
    M5,main,M3,75,700
    """
  packs = """
    material,unit,pack,holds,price
    300 mm tile,m,stick,6.10,210.5
    200 mm tile,m,roll,200,1600
    200 mm tile,m,coil,150,1275
    200 mm tile,m,stick,6.1,70
    150 mm tile,m,stick,6.1,40
    150 mm tile,m,coil,30,170
    150 mm tile,m,roll,400,1900
    100 mm tile,m,roll,914.4,1850
    100 mm tile,m,coil,76.2,190
    75 mm tile,m,coil,75,190
    75 mm tile,m,roll,900,1800
    """
  stdout = """
    ORDER
    75 mm tile: need 700 m, spare 200 m
      1 x roll at 1800.00 = 1800.00
    100 mm tile: need 42400 m, spare 43.4 m
      46 x roll at 1850.00 = 85100.00
      5 x coil at 190.00 = 950.00
    150 mm tile: need 610 m, spare 0 m
      7 x coil at 170.00 = 1190.00
      1 x roll at 1900.00 = 1900.00
    200 mm tile: need 300 m, spare 0 m
      2 x coil at 1275.00 = 2550.00
    300 mm tile: need 61 m, spare 0 m
      10 x stick at 210.50 = 2105.00

    TOTAL 95595.00

    5 pipes. Checks: 0 passed, 0 failed.

    """
  expect Job { rules: formulas, plan: pipes, prices: packs }.quote() == CommandResult { stdout }
}

test "tied mixes go by spare, and then by the price list's order" with scenarios {
  formulas = """
    kind main
      material "tape" in m = 70
      material "sock" in m = 250
      material "wire" in m = 250
      material "flag" = 11
    """
  pipes = "pipe,kind,into\nM1,main,\n"
  packs = """
    material,unit,pack,holds,price
    tape,m,long,100,12
    tape,m,short,40,6
    sock,m,roll,100,80
    sock,m,half roll,50,40
    wire,m,half roll,50,40
    wire,m,roll,100,80
    flag,,bundle,5,0
    flag,,handful,3,0
    """
  stdout = """
    ORDER
    tape: need 70 m, spare 10 m
      2 x short at 6.00 = 12.00
    sock: need 250 m, spare 0 m
      2 x roll at 80.00 = 160.00
      1 x half roll at 40.00 = 40.00
    wire: need 250 m, spare 0 m
      5 x half roll at 40.00 = 200.00
    flag: need 11, spare 0
      1 x bundle at 0.00 = 0.00
      2 x handful at 0.00 = 0.00

    TOTAL 412.00

    1 pipe. Checks: 0 passed, 0 failed.

    """
  expect Job { rules: formulas, plan: pipes, prices: packs }.quote() == CommandResult { stdout }
}

test "a need is rounded up to a tenth, and may be nothing" with scenarios {
  formulas = """
    kind main
      input back
      material "tile" in m = 200 / 3
      material "sock" in m = 66.6667
      material "riser" = back
      material "salvage" in m = -1.5
      material "ploughing" in m = 1000000 / 3
    """
  pipes = "pipe,kind,into,back\nM1,main,,2\nM2,main,M1,-1\nM3,main,M2,-1\n"
  packs = """
    material,unit,pack,holds,price
    tile,m,roll,200,400
    sock,m,roll,200,150
    salvage,m,metre,1,2
    ploughing,m,metre,1,1.15
    """
  stdout = """
    ORDER
    tile: need 200 m, spare 0 m
      1 x roll at 400.00 = 400.00
    sock: need 200.1 m, spare 199.9 m
      2 x roll at 150.00 = 300.00
    riser: need 0, nothing to order
    salvage: need -4.5 m, nothing to order
    ploughing: need 1000000 m, spare 0 m
      1000000 x metre at 1.15 = 1150000.00

    TOTAL 1150700.00

    3 pipes. Checks: 0 passed, 0 failed.

    """
  expect Job { rules: formulas, plan: pipes, prices: packs }.quote() == CommandResult { stdout }
}

test "a quote has no total if a material has no price or can't be ordered" with scenarios {
  formulas = """
    kind main
      material "tile" in m = 60
      material "Sock" in m = 60
      material "coupler" = 2
      material "wire" in m = 500000.01
      material "stone" in t = 10 ^ 15
    """
  pipes = "pipe,kind,into\nM1,main,\nM2,main,M1\n"
  packs = """
    material,unit,pack,holds,price
    tile,ft,coil,250,190
    sock,m,roll,200,150
    coupler,,each,1,2.4
    coupler,,bag,5,9
    stone,t,load,20,600
    """
  stdout = """
    ORDER (INCOMPLETE)
    tile: need 120 m, no price
    Sock: need 120 m, no price
    coupler: need 4, spare 1
      1 x bag at 9.00 = 9.00
    wire: need 1000000.1 m, can't be ordered
    stone: need ? t, can't be ordered

    NO TOTAL (9.00 so far)

    2 pipes. Checks: 0 passed, 0 failed. 1 figure couldn't be worked out.

    """
  expect Job { rules: formulas, plan: pipes, prices: packs }.quote()
    == CommandResult { exit_code: 1, stdout }
}

test "a quote has no total if the report's materials are incomplete" with scenarios {
  formulas = """
    catalog tile
      size carries
      100 1.4
      150 4.2
    kind main
      input length
      input own
      flow = own + sum(above.flow)
      size = smallest tile where tile.carries >= flow
      material "\{size} mm tile" in m = length
    """
  pipes = "pipe,kind,into,length,own\nM1,main,,120,2\nM2,main,M1,90,2\nM3,main,M2,140,1\n"
  packs = """
    material,unit,pack,holds,price
    100 mm tile,m,coil,75,190
    150 mm tile,m,coil,30,170
    """
  stdout = """
    ORDER (INCOMPLETE)
    100 mm tile: need 140 m, spare 10 m
      2 x coil at 190.00 = 380.00
    150 mm tile: need 90 m, spare 0 m
      3 x coil at 170.00 = 510.00

    NO TOTAL (890.00 so far)

    3 pipes. Checks: 0 passed, 0 failed. 1 figure couldn't be worked out.

    """
  expect Job { rules: formulas, plan: pipes, prices: packs }.quote()
    == CommandResult { exit_code: 1, stdout }
}

test "a failed check or an unused unknown figure leaves the total" with scenarios {
  formulas = """
    kind lateral
      input length
      input fall
      run = length / fall
      check "short enough": length <= 500
      material "4"" tile, socked" in m = length * 1.03
    """
  pipes = "pipe,kind,into,length,fall\nL1,lateral,,520,0.6\nL2,lateral,L1,385,0\n"
  packs = "price,# remarks,pack,holds,unit,material\r\n"
    + " 240.75 ,\"in stock, Regina\",coil,75,m,\"4\"\" tile, socked\"\r\n"
    + "2300,,maxi roll,900,m,\"4\"\" tile, socked\"\r\n"
    + "31,not for this job,each,1,,rodent guard\r\n"
  stdout = """
    ORDER
    4" tile, socked: need 932.2 m, spare 42.8 m
      1 x coil at 240.75 = 240.75
      1 x maxi roll at 2300.00 = 2300.00

    TOTAL 2540.75

    2 pipes. Checks: 1 passed, 1 failed. 1 figure couldn't be worked out.

    """
  expect Job { rules: formulas, plan: pipes, prices: packs }.quote()
    == CommandResult { exit_code: 1, stdout }
}

test "a mistake in a row that the field doesn't need stops a quote" with scenarios {
  packs = "{laterals.prices}\nriser,,each,1,48\nriser,,each,1,52"
  expect Job { ..laterals, prices: packs }.quote()
    == refused("prices:6: the pack each of riser is already on line 5")
}

const socked = Job {
  rules: """
    kind lateral
      input length
      input sock as text = ""
      material "\{sock} tile" in m = length

    kind main
      input length
      material "tile " in m = length

    show length
    """,
  plan: """
    pipe,kind,into,length,sock
    L1,lateral,M1,40,
    L2,lateral,M1,50,socked
    M1,main,,30,
    """,
  prices: """
    material,unit,pack,holds,price
    tile,m,coil,75,190
    socked tile,m,coil,75,240
    """,
}

test "labels that differ only by spaces at their ends are one material" with scenarios {
  expect socked.report() == CommandResult {
    stdout: """
      PIPES
      pipe  kind     into      length
      L1    lateral  M1            40
      L2    lateral  M1            50
      M1    main     (outlet)      30

      MATERIALS
      socked tile  50  m
      tile         70  m

      3 pipes. Checks: 0 passed, 0 failed.

      """,
  }

  quoted = socked.quote()
  expect quoted.exit_code == 0
  expect quoted.stdout.contains("\ntile: need 70 m, spare 5 m\n  1 x coil at 190.00 = 190.00\n")
}

test "a field with no materials has a total of nothing" with scenarios {
  stdout = "ORDER\n\nTOTAL 0.00\n\n5 pipes. Checks: 0 passed, 0 failed.\n"
  expect Job { rules: gathering }.quote() == CommandResult { stdout }
}

test "a quote ends as a report does, for a mistake, a circle or a closed pipe" with scenarios {
  command = each("quote rules plan prices", "quote rules plan prices --csv")
  Job { rules: gathering }.with_files(() => {
    expect run_command(command.replace("prices", "x")) == refused(`"x": no such file or folder`)

    process = start_command(command)
    process.close_output()
    expect process.wait_for_exit(1m) == 141

    (file, text) =
      each(("rules", "kind"), ("plan", "pipe"), ("rules", "kind tile\n  input own\n  x = x"))
    scenarios.write_file(file, text)
    stopped = run_command(command)
    expect stopped.exit_code == 2 and stopped == run_command("report rules plan")
  })
}

const example_prices: [u8] = embed "../examples/prices.csv"
const example_quote: [u8] = embed "../examples/quote.txt"

test "the example gives the quote that's kept beside it" with scenarios {
  job = Job {
    rules: example_rules.utf8_lossy(),
    plan: example_plan.utf8_lossy(),
    prices: example_prices.utf8_lossy(),
  }

  expect job.quote() == CommandResult { exit_code: 1, stdout: example_quote.utf8_lossy() }
}

test "--csv gives a row for each kind of pack that's bought" with scenarios {
  stdout = """
    material,unit,pack,count,price,cost
    100 mm tile,m,roll,1,1800.00,1800.00
    100 mm tile,m,coil,2,190.00,380.00
    end cap,,each,2,3.25,6.50

    """
  expect laterals.quote_csv() == CommandResult { stdout }
}

test "--csv has the plain quote's order" with scenarios {
  formulas = """
    kind main
      input size
      input length
      material "\{size} mm tile" in m = length
    """
  pipes = "pipe,kind,into,size,length\nM1,main,,300,61\nM2,main,M1,100,42400\nM3,main,M1,75,700\n"
  packs = """
    material,unit,pack,holds,price
    300 mm tile,m,stick,6.10,210.5
    100 mm tile,m,coil,76.2,190
    100 mm tile,m,roll,914.4,1850
    75 mm tile,m,coil,75,190
    75 mm tile,m,roll,900,1800
    250 mm tile,m,stick,6.1,105
    """
  stdout = """
    material,unit,pack,count,price,cost
    75 mm tile,m,roll,1,1800.00,1800.00
    100 mm tile,m,coil,5,190.00,950.00
    100 mm tile,m,roll,46,1850.00,85100.00
    300 mm tile,m,stick,10,210.50,2105.00

    """
  expect Job { rules: formulas, plan: pipes, prices: packs }.quote_csv() == CommandResult { stdout }
}

test "--csv quotes a cell only if it has a comma or a quote mark" with scenarios {
  formulas = """
    kind lateral
      input length
      material "4"" tile" in ft = length
      material "cap, split" = 1
      material "tape (2 in)" in ft = 3
    """
  pipes = "pipe,kind,into,length\nL1,lateral,,3000\nL2,lateral,L1,200\n"
  packs = """
    material,unit,pack,holds,price
    "4"" tile",ft,"roll, 3,000 ft",3000,1850
    "4"" tile",ft,250' coil,250,190
    "cap, split",,\"\""each\"\"",1,3.25
    "tape (2 in)",ft,"free roll",100,0
    """
  stdout = """
    material,unit,pack,count,price,cost
    "4"" tile",ft,"roll, 3,000 ft",1,1850.00,1850.00
    "4"" tile",ft,250' coil,1,190.00,190.00
    "cap, split",,\"\""each\"\"",2,3.25,6.50
    tape (2 in),ft,free roll,1,0.00,0.00

    """
  expect Job { rules: formulas, plan: pipes, prices: packs }.quote_csv() == CommandResult { stdout }
}

test "--csv leaves any other name as it is" with scenarios {
  name = each("=1+1", "-", "@home", "#4", "1/2", "007", "\\.", "a;b", "ea\u{feff}ch", "bo\u{ee}te")
  job = Job {
    rules: "kind main\n  material \"{name}\" = 1",
    plan: "pipe,kind,into\nM1,main,",
    prices: "{no_packs}\n{name},,{name},1,2",
  }

  expect job.quote_csv()
    == CommandResult { stdout: "material,unit,pack,count,price,cost\n{name},,{name},1,2.00,2.00\n" }
}

test "--csv exits with 1 for a failed check, and has no row for a deduction" with scenarios {
  formulas = "{laterals.rules}\n  material \"gravel\" in t = -2\n"
  pipes = "pipe,kind,into,length\nL1,lateral,,600\n"
  stdout = """
    material,unit,pack,count,price,cost
    100 mm tile,m,coil,8,190.00,1520.00
    end cap,,each,1,3.25,3.25

    """
  expect Job { ..laterals, rules: formulas, plan: pipes }.quote_csv()
    == CommandResult { exit_code: 1, stdout }
}

test "--csv gives only the heading if the job needs nothing" with scenarios {
  formulas = "kind old\n  input length\n  material \"100 mm tile\" in m = 0 - length\n"
  pipes = "pipe,kind,into,length\nL1,old,,40\n"
  stdout = "material,unit,pack,count,price,cost\n"
  expect Job { ..laterals, rules: formulas, plan: pipes }.quote_csv() == CommandResult { stdout }
}

test "--csv prints nothing if the price list has a mistake" with scenarios {
  expect Job { ..laterals, prices: laterals.prices.replace("3.25", "3.255") }.quote_csv()
    == refused(
      `prices:4: the price is "3.255", which isn't from 0 to 1,000,000 with no fraction of a cent`
    )
}

test "--csv has one row for labels that differ only by spaces at their ends" with scenarios {
  stdout = """
    material,unit,pack,count,price,cost
    socked tile,m,coil,1,240.00,240.00
    tile,m,coil,1,190.00,190.00

    """
  expect socked.quote_csv() == CommandResult { stdout }
}

const incomplete_row = "INCOMPLETE (run without --csv to see why),,,,,#N/A\n"

test "--csv orders the rest of an incomplete order, and says that it's short" with scenarios {
  trouble = each(
    `"riser" = 1`,                 // no price
    `"100 mm tile" = 1`,           // no price in this unit
    `"wire" in m = 400000`,        // over the limit
    `"stone" in t = 10 ^ 15`,      // too large to add up
    `"tee" = 1 / 0`,               // left out, with no line of its own
    `"{1 / 0} mm tile" in m = 1`,  // left out for its label
  )

  stdout = """
    material,unit,pack,count,price,cost
    100 mm tile,m,roll,1,1800.00,1800.00
    100 mm tile,m,coil,2,190.00,380.00
    end cap,,each,2,3.25,6.50
    {incomplete_row}
    """
  formulas = "{laterals.rules}\n  material {trouble}"
  expect Job { ..laterals, rules: formulas }.quote_csv() == CommandResult { exit_code: 1, stdout }
}

test "with --csv, a job that has no prices doesn't look like one that needs nothing"
    with scenarios {
  stdout = "material,unit,pack,count,price,cost\n{incomplete_row}"
  expect Job { ..laterals, prices: no_packs }.quote_csv() == CommandResult { exit_code: 1, stdout }
}

const tile_rules = """
  kind main
    input length
    total = length + sum(above.total)
    material "tile" in m = length
  kind lateral like main
  """

const one_main = "pipe,kind,into,length\nM1,main,,900\n"

test "ditto marks don't lose a pipe, whatever the cells before them" with scenarios {
  pipes = """
    pipe,# note,kind,into,length
    M1,,main,,100
    L1,wet,lateral,M1,200
    "L2, north",",lateral,M1,380
    L3,",lateral,M1,360

    """
  expect Job { rules: tile_rules, plan: pipes }.report() == refused("plan:4: {unclosed}")
}

test "an unclosed remark in the heading doesn't lose a pack" with scenarios {
  packs = """
    material,unit,pack,holds,price,"# remarks
    tile,m,roll,900,1800,fits 4"
    tile,m,coil,75,190,

    """
  expect Job { rules: tile_rules, plan: one_main, prices: packs }.quote()
    == refused("prices:1: {unclosed}")
}

test "an unclosed remark with a comma in it doesn't lose a pack" with scenarios {
  packs = """
    # remarks,material,unit,pack,holds,price
    "in stock, Regina,tile,m,roll,900,1800
    fits 4",tile,m,coil,75,190

    """
  expect Job { rules: tile_rules, plan: one_main, prices: packs }.quote()
    == refused("prices:2: {unclosed}")
}

test "1,000 isn't taken for two numbers" with scenarios {
  job = Job { rules: tile_rules.replace("m = length", "m = min(length, 1,000)"), plan: one_main }
  expect job.report() == refused(
    "rules:4: 1,000 could be one number or two, so leave out the comma, or put a space after it"
  )
}

test "`like` doesn't double a material over a space" with scenarios {
  formulas = """
    kind buried
      input length
      x1 = 150
      size = max(x1,100)
      material "flag, 1,000 series" = max(0, 100) # not 1,000
      material "tile" in m = length
      material "\{size} mm cap" = 1
    kind main like buried
      material "tile " in m = max(0,1000)
      material "\{ size } mm cap" = max(1,2)
    show size

    """
  stdout = """
    PIPES
    pipe  kind  into      size
    M1    main  (outlet)   150

    MATERIALS
    flag, 1,000 series   100
    tile                1000  m
    150 mm cap             2

    1 pipe. Checks: 0 passed, 0 failed.

    """
  expect Job { rules: formulas, plan: one_main }.report() == CommandResult { stdout }
}

test "no space around a cell or a label counts, even one that can't be seen" with scenarios {
  formulas = """
    kind main
      input length
      input soil as text
      material "sock\u{200b}" in m = if soil == "sand" then length else 0

    """
  pipes = """
    pipe,kind,into,length,soil
    M1,main,,900,sand\u{200b}
    M2,main,M1,100,sand\u{feff}
    M3, main, M1, 10, "sand"\u{20}
    M4,main,M1,500,clay

    """
  packs = "{no_packs}\nsock, m, \"roll, knit\" , 100, 50\n"
  stdout = """
    ORDER
    sock: need 1010 m, spare 90 m
      11 x roll, knit at 50.00 = 550.00

    TOTAL 550.00

    4 pipes. Checks: 0 passed, 0 failed.

    """
  expect Job { rules: formulas, plan: pipes, prices: packs }.quote() == CommandResult { stdout }
}

test "blank rows may come before the heading" with scenarios {
  packs = ",,\r\n{no_packs}\r\ntile,m,roll,900,1800\r\ntile,m,coil,75,190\r\n"
  stdout = """
    ORDER
    tile: need 900 m, spare 0 m
      1 x roll at 1800.00 = 1800.00

    TOTAL 1800.00

    1 pipe. Checks: 0 passed, 0 failed.

    """
  expect Job { rules: tile_rules, plan: ",,,\n \n{one_main}", prices: packs }.quote()
    == CommandResult { stdout }
}

test "a message counts the blank rows before the heading" with scenarios {
  pipes = ",,,,\npipe,kind,into,length,# remarks\nM1,main,,100,\"wet\nin spring\"\n"
  expect Job { rules: tile_rules, plan: pipes }.report() == refused("plan:3: {unclosed}")
}
