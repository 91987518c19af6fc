// What `report` prints.
import server/scenarios { CommandResult }
import ../main { Job, gathering }

test "the table has a row for each pipe" with scenarios {
  expect Job { rules: gathering }.report() == CommandResult {
    stdout: """
      PIPES
      pipe  kind  into      area  depth
      L1    tile  B            1   0.91
      A     tile  (outlet)    31   2.00
      L2    tile  B            2   1.41
      B     tile  A           11   1.91
      L3    tile  A            4   1.75

      5 pipes. Checks: 0 passed, 0 failed.

      """,
  }
}

test "a figure that can't be worked out is marked, and its cause is listed" with scenarios {
  job = Job { rules: gathering, plan: "pipe,kind,into,own\nA,tile,,1\nB,tile,A,0\nC,tile,B,0" }
  expect job.report() == CommandResult {
    exit_code: 1,
    stdout: """
      PIPES
      pipe  kind  into      area  depth
      A     tile  (outlet)     1   2.00
      B     tile  A            0      ?
      C     tile  B            0      ?

      COULDN'T BE WORKED OUT
      B.depth: it divides by zero
        depth = if at_outlet then 2 else below.depth - 1 / area = if no then ... else 2 - 1 / 0 = ?
        area = own + sum(above.area) = 0 + sum(C: 0) = 0
        from the plan: own = 0
        from other pipes: A.depth = 2, C.area = 0

      3 pipes. Checks: 0 passed, 0 failed. 1 figure couldn't be worked out.

      """,
  }
}
