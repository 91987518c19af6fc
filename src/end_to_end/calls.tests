// Which calls of `let` functions the workings open, and how.
import server/scenarios { CommandResult }
import ../main { Job }

test "a failed check opens its call" with scenarios {
  formulas = """
    let least = 0.7
    let deep_enough(d, mm) = d - mm / 1000 >= least
    kind lateral
      input depth
      check "enough cover": deep_enough(depth, 100)
    """
  job = Job { rules: formulas, plan: "pipe,kind,into,depth\nL1,lateral,,1.1\nL2,lateral,L1,0.75" }
  expect job.report() == CommandResult {
    exit_code: 1,
    stdout: """
      PIPES
      pipe  kind     into      depth
      L1    lateral  (outlet)    1.1
      L2    lateral  L1         0.75

      FAILED CHECKS
      L2: enough cover
        deep_enough(depth, 100) = deep_enough(0.75, 100) = no
          deep_enough(0.75, 100): d - mm / 1000 >= least -> 0.75 - 100 / 1000 >= 0.7 -> 0.65 >= 0.7 -> no
        from the plan: depth = 0.75

      2 pipes. Checks: 1 passed, 1 failed.

      """,
  }
}

test "a lookup inside a function lists the sizes that it tried" with scenarios {
  formulas = """
    let rate = 10
    let litres(hectares) = hectares * rate / 8.64
    catalog tile
      size carries
      150 4.2
      100 1.4
    let pick(q) = smallest tile where tile.carries >= q
    kind main
      input area
      size = pick(litres(area))
    """
  job = Job { rules: formulas, plan: "pipe,kind,into,area\nM1,main,,4.32\nM2,main,M1,2.16" }
  expect job.report() == CommandResult {
    exit_code: 1,
    stdout: """
      PIPES
      pipe  kind  into      area  size
      M1    main  (outlet)  4.32     ?
      M2    main  M1        2.16   150

      COULDN'T BE WORKED OUT
      M1.size: no size of tile qualifies
        size = pick(litres(area)) = pick(litres(4.32)) = ?
          litres(4.32): hectares * rate / 8.64 = 4.32 * 10 / 8.64 = 5
          pick(5): smallest tile where tile.carries >= q = ?
            tile 100: 1.4 >= 5 -> no
            tile 150: 4.2 >= 5 -> no
        from the plan: area = 4.32

      2 pipes. Checks: 0 passed, 0 failed. 1 figure couldn't be worked out.

      """,
  }
}

test "a size tried opens a call that comes to yes or no, but not to a number" with scenarios {
  formulas = """
    let litres(hectares) = hectares * 10 / 8.64
    let carries(bore) = bore / 50
    let fits(bore, q) = carries(bore) >= q
    catalog tile
      size bore
      100 102
      150 152
      200 203
    kind main
      input area
      size = smallest tile where fits(tile.bore, litres(area))
    """
  job = Job { rules: formulas, plan: "pipe,kind,into,area\nM1,main,,2.16" }
  expect job.explain("M1 size") == CommandResult {
    stdout: """
      M1.size = 150
        size = smallest tile where fits(tile.bore, litres(area)) = 150
          tile 100: fits(102, litres(2.16)) -> no
            fits(102, 2.5): carries(bore) >= q -> carries(102) >= 2.5 -> 2.04 >= 2.5 -> no
              carries(102): bore / 50 = 102 / 50 = 2.04
          tile 150: fits(152, litres(2.16)) -> yes
            fits(152, 2.5): carries(bore) >= q -> carries(152) >= 2.5 -> 3.04 >= 2.5 -> yes
              carries(152): bore / 50 = 152 / 50 = 3.04
        from the plan: area = 2.16

      """,
  }
}

test "a long opened call takes a line for each step" with scenarios {
  formulas = """
    let roughness = 0.016
    let capacity(bore, slope) = 311.7 / roughness * (bore / 1000) ^ (8 / 3) * sqrt(slope)
    catalog tile
      size bore
      100 102
    kind main
      input size
      input grade
      input flow
      check "carries its flow": capacity(tile[size].bore, grade) >= flow
    """
  job = Job { rules: formulas, plan: "pipe,kind,into,size,grade,flow\nM1,main,,100,0.001,2" }
  expect job.report() == CommandResult {
    exit_code: 1,
    stdout: """
      PIPES
      pipe  kind  into      size  grade  flow
      M1    main  (outlet)   100  0.001     2

      FAILED CHECKS
      M1: carries its flow
        capacity(tile[size].bore, grade) >= flow -> capacity(102, 0.001) >= 2 -> 1.399213364 >= 2 -> no
          capacity(102, 0.001): 311.7 / roughness * (bore / 1000) ^ (8 / 3) * sqrt(slope)
                              = 311.7 / 0.016 * (102 / 1000) ^ (8 / 3) * sqrt(0.001)
                              = 1.399213364
        from the plan: size = 100, grade = 0.001, flow = 2

      1 pipe. Checks: 0 passed, 1 failed.

      """,
  }
}

test "calls are opened three deep" with scenarios {
  formulas = """
    let d(n) = n ^ 2
    let c(n) = d(n) - n
    let b(n) = c(n) * 2
    let a(n) = b(n) + 1
    kind main
      input fall
      x = a(fall)
    """
  job = Job { rules: formulas, plan: "pipe,kind,into,fall\nM1,main,,-2" }
  expect job.explain("M1 x") == CommandResult {
    stdout: """
      M1.x = 13
        x = a(fall) = a((-2)) = 13
          a(-2): b(n) + 1 = b((-2)) + 1 = 13
            b(-2): c(n) * 2 = c((-2)) * 2 = 12
              c(-2): d(n) - n = d((-2)) - (-2) = 6
        from the plan: fall = -2

      """,
  }
}

test "an opened call has its exact answer, and a term or an untaken side stays shut"
    with scenarios {
  formulas = """
    let twice(n) = n * 2
    let scaled(n) = n * 3000
    kind main
      input own
      x = highest(twice(above.own), twice(own)) + (if at_outlet then scaled(own / 3) else twice(7))
    """
  job = Job { rules: formulas, plan: "pipe,kind,into,own\nM1,main,,1\nM2,main,M1,4" }
  expect job.explain("M1 x") == CommandResult {
    stdout: """
      M1.x = 1008
        x = highest(twice(above.own), twice(own)) + (if at_outlet then scaled(own / 3) else twice(7))
          = highest(M2: 8, twice(1)) + (if yes then scaled(1 / 3) else ...)
          = 1008
          twice(1): n * 2 = 1 * 2 = 2
          scaled(0.333333333): n * 3000 = 0.333333333 * 3000 = 1000
        from the plan: own = 1
        from other pipes: M2.own = 4

      """,
  }
}

test "a call with no answer is opened, unless an argument has none" with scenarios {
  formulas = """
    let slope(rise, run) = rise / run
    let percent(n) = n * 100
    kind main
      input fall
      input length
      grade = slope(fall, length)
      steepest = percent(highest(above.grade, grade))
    """
  job = Job {
    rules: formulas,
    plan: "pipe,kind,into,fall,length\nM1,main,,0.3,120\nM2,main,M1,0.2,0",
  }

  expect job.explain("M1 steepest --all") == CommandResult {
    exit_code: 1,
    stdout: """
      M1.steepest: depends on M2.grade, which couldn't be worked out
        steepest = percent(highest(above.grade, grade)) = percent(highest(M2: ?, 0.0025)) = ?
        M2.grade = slope(fall, length) = slope(0.2, 0) = ?
          slope(0.2, 0): rise / run = 0.2 / 0 = ?
        grade = slope(fall, length) = slope(0.3, 120) = 0.0025
          slope(0.3, 120): rise / run = 0.3 / 120 = 0.0025
        from the plan: M2.fall = 0.2, M2.length = 0, fall = 0.3, length = 120

      """,
  }
}
