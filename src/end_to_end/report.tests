// What `report` prints.
import server/scenarios { CommandResult }
import ../main { Job, gathering, overloaded }

test "the table has a row for each pipe" with scenarios {
  expect Job { rules: gathering }.report() == CommandResult {
    stdout: """
      PIPES
      pipe  kind  into      area  depth
      L1    tile  B            1   0.91
      A     tile  (outlet)    31   2.00
      L2    tile  B            2   1.41
      B     tile  A           11   1.91
      L3    tile  A            4   1.75

      5 pipes. Checks: 0 passed, 0 failed.

      """,
  }
}

test "every gathering reads branches of any kind, and `-` marks what a kind lacks" with scenarios {
  job = Job {
    rules: """
      kind lateral
        input length
        depth = below.depth - 0.3
      kind main
        depth = if at_outlet then 1.6 else below.depth - 0.1
        length = sum(above.length)
        least = lowest(above.length)
        long = count(above.length > 300)
        some = any(above.length > 400)
        each = all(above.length > 300)
      show length, depth to 2, least, long, some, each
      """,
    plan: """
      pipe,kind,into,length
      L1,lateral,M2,380
      M1,main,,
      L2,lateral,M2,360
      M2,main,M1,
      L3,lateral,M1,300
      """,
  }

  stdout = """
    PIPES
    pipe  kind     into      length  depth  least  long  some  each
    L1    lateral  M2           380   1.20      -     -     -     -
    M1    main     (outlet)    1040   1.60    300     1   yes    no
    L2    lateral  M2           360   1.20      -     -     -     -
    M2    main     M1           740   1.50    360     2    no   yes
    L3    lateral  M1           300   1.30      -     -     -     -

    5 pipes. Checks: 0 passed, 0 failed.

    """
  expect job.report() == CommandResult { stdout }
}

test "a figure that can't be worked out is marked, and its cause is listed" with scenarios {
  job = Job { rules: gathering, plan: "pipe,kind,into,own\nA,tile,,1\nB,tile,A,0\nC,tile,B,0" }
  expect job.report() == CommandResult {
    exit_code: 1,
    stdout: """
      PIPES
      pipe  kind  into      area  depth
      A     tile  (outlet)     1   2.00
      B     tile  A            0      ?
      C     tile  B            0      ?

      COULDN'T BE WORKED OUT
      B.depth: it divides by zero
        depth = if at_outlet then 2 else below.depth - 1 / area = if no then ... else 2 - 1 / 0 = ?
        area = own + sum(above.area) = 0 + sum(C: 0) = 0
        from the plan: own = 0
        from other pipes: A.depth = 2, C.area = 0

      3 pipes. Checks: 0 passed, 0 failed. 1 figure couldn't be worked out.

      """,
  }
}

test "a check and a material are left open if no size qualifies" with scenarios {
  stdout = """
    PIPES
    pipe  kind  into      size
    M1    main  (outlet)     ?
    M2    main  M1         100

    MATERIALS (INCOMPLETE: 1 entry couldn't be counted)
    100 mm tile  100  m

    COULDN'T BE WORKED OUT
    M1.size: no size of tile qualifies
      size = smallest tile where tile.carries >= flow = ?
        tile 100: 1.4 >= 2 -> no
      from the plan: flow = 2

    LEFT OPEN
    M1, check "fits the plough": depends on M1.size
    M1, material "\{size} mm tile": depends on M1.size

    2 pipes. Checks: 1 passed, 0 failed, 1 undecided. 1 figure couldn't be worked out.

    """
  expect overloaded.report() == CommandResult { exit_code: 1, stdout }
}

test "a lookup, a `not` and a check each need yes or no" with scenarios {
  job = Job {
    rules: """
      catalog tile
        size carries
        100 1.4
      kind main
        input flow
        size = smallest tile where tile.carries
        dry = not flow
        check "flows": flow
      show size, dry
      """,
    plan: "pipe,kind,into,flow\nM1,main,,2\n",
  }

  stdout = """
    PIPES
    pipe  kind  into      size  dry
    M1    main  (outlet)     ?    ?

    COULDN'T BE WORKED OUT
    M1.size: 1.4 isn't yes or no
      size = smallest tile where tile.carries = ?
        tile 100: 1.4

    M1.dry: 2 isn't yes or no
      dry = not flow = not 2 = ?
      from the plan: flow = 2

    M1, check "flows": 2 isn't yes or no
      flow = 2
      from the plan: flow = 2

    1 pipe. Checks: 0 passed, 0 failed, 1 undecided. 3 figures couldn't be worked out.

    """
  expect job.report() == CommandResult { exit_code: 1, stdout }
}
