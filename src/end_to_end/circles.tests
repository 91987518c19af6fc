// Formulas that go round in a circle.
import server/scenarios { CommandResult }
import ../main { Job, refused }

test "a circle is shown as a path through the field" with scenarios {
  circular = """
    kind tile
      input own
      size = own + sum(above.depth)
      depth = if at_outlet then 2 else below.cover
      cover = size / 10
    """
  expect Job { rules: circular }.report() == refused("""
    the formulas go round in a circle, through L2 -> B -> L2
      L2.depth  needs B.cover, below it   line 4: depth = if at_outlet then 2 else below.cover
      B.cover   needs B.size              line 5: cover = size / 10
      B.size    needs L2.depth, above it  line 3: size = own + sum(above.depth)
    """)
}

test "a circle within one pipe counts, even on the side of an `if` that isn't taken"
    with scenarios {
  job = Job { rules: "kind tile\n  input own\n  x = if yes then 1 else x" }
  expect job.report() == refused("""
    the formulas go round in a circle, at L1
      L1.x  needs L1.x  line 3: x = if yes then 1 else x
    """)
}

test "a circle stops `explain` too, unless a value in the plan breaks it" with scenarios {
  circular = "kind tile\n  input own\n  input x = y\n  y = x + own"
  stopped = Job { rules: circular, plan: "pipe,kind,into,own,x\nA,tile,,1," }.explain("A own")
  expect stopped.exit_code == 2 and stopped.stdout == "" and stopped.stderr.contains("a circle")

  broken = Job { rules: circular, plan: "pipe,kind,into,own,x\nA,tile,,1,5" }
  expect broken.explain("A y").stdout.starts_with("A.y = 6\n")
}

test "a value in the plan breaks a circle between two pipes" with scenarios {
  job = Job {
    rules: """
      kind main
        input own
        size = own + sum(above.depth)
        input depth = if at_outlet then 2 else below.size / 10
      show size, depth to 2
      """,
    plan: "pipe,kind,into,own,depth\nM1,main,,3,\nM2,main,M1,1,\n",
  }

  stopped = job.report()
  expect stopped.exit_code == 2 and stopped.stdout == ""
  expect stopped.stderr.contains("needs M1.size, below it")

  surveyed = Job { ..job, plan: "pipe,kind,into,own,depth\nM1,main,,3,\nM2,main,M1,1,1.5\n" }
  stdout = """
    PIPES
    pipe  kind  into      size  depth
    M1    main  (outlet)   4.5   2.00
    M2    main  M1           1   1.50

    2 pipes. Checks: 0 passed, 0 failed.

    """
  expect surveyed.report() == CommandResult { stdout }
}
