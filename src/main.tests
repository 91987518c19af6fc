// These tests run the real main on a simulated machine.
import server/scenarios { CommandResult, run_command, start_command }
import ./samples { five_pipes }

// Runs a test's commands on a machine that has the files `rules` and `plan`.
fn with_files(rules_text: Str, plan_text: Str = five_pipes, scene: fn()) {
  scenarios.run(main, autostart: false, files: [("rules", rules_text), ("plan", plan_text)], scene)
}

fn refused(message: Str) -> CommandResult {
  CommandResult { exit_code: 2, stderr: "drains: {message}\n" }
}

const gathering = """
  kind tile
    input own
    area = own + sum(above.area)
    depth = if at_outlet then 2 else below.depth - 1 / area
  show area, depth to 2
  """

test "the table has a row for each pipe" with scenarios {
  with_files(gathering, () => {
    expect run_command("report rules plan") == CommandResult {
      stdout: """
        PIPES
        pipe  kind  into      area  depth
        L1    tile  B            1   0.91
        A     tile  (outlet)    31   2.00
        L2    tile  B            2   1.41
        B     tile  A           11   1.91
        L3    tile  A            4   1.75

        5 pipes. Checks: 0 passed, 0 failed.

        """,
    }
  })
}

test "a figure that can't be worked out is marked, and its cause is listed" with scenarios {
  with_files(gathering, "pipe,kind,into,own\nA,tile,,1\nB,tile,A,0\nC,tile,B,0", () => {
    expect run_command("report rules plan") == CommandResult {
      exit_code: 1,
      stdout: """
        PIPES
        pipe  kind  into      area  depth
        A     tile  (outlet)     1   2.00
        B     tile  A            0      ?
        C     tile  B            0      ?

        COULDN'T BE WORKED OUT
        B.depth: it divides by zero
          depth = if at_outlet then 2 else below.depth - 1 / area = if no then ... else 2 - 1 / 0 = ?
          area = own + sum(above.area) = 0 + sum(C: 0) = 0
          from the plan: own = 0
          from other pipes: A.depth = 2, C.area = 0

        3 pipes. Checks: 0 passed, 0 failed. 1 figure couldn't be worked out.

        """,
    }
  })
}

test "a circle is shown as a path through the field" with scenarios {
  circular = """
    kind tile
      input own
      size = own + sum(above.depth)
      depth = if at_outlet then 2 else below.cover
      cover = size / 10
    """
  with_files(circular, () => {
    expect run_command("report rules plan") == refused("""
      the formulas go round in a circle, through L2 -> B -> L2
        L2.depth  needs B.cover, below it   line 4: depth = if at_outlet then 2 else below.cover
        B.cover   needs B.size              line 5: cover = size / 10
        B.size    needs L2.depth, above it  line 3: size = own + sum(above.depth)
      """)
  })
}

test "a circle within one pipe counts, even on the side of an `if` that isn't taken"
    with scenarios {
  with_files("kind tile\n  input own\n  x = if yes then 1 else x", () => {
    expect run_command("report rules plan") == refused("""
      the formulas go round in a circle, at L1
        L1.x  needs L1.x  line 3: x = if yes then 1 else x
      """)
  })
}

test "a circle stops `explain` too, unless a value in the plan breaks it" with scenarios {
  circular = "kind tile\n  input own\n  input x = y\n  y = x + own"
  with_files(circular, "pipe,kind,into,own,x\nA,tile,,1,", () => {
    stopped = run_command("explain rules plan A own")
    expect stopped.exit_code == 2 and stopped.stdout == "" and stopped.stderr.contains("a circle")

    scenarios.write_file("plan", "pipe,kind,into,own,x\nA,tile,,1,5")
    expect run_command("explain rules plan A y").stdout.starts_with("A.y = 6\n")
  })
}

test "one figure can be explained" with scenarios {
  with_files(gathering, () => {
    expect run_command("explain rules plan B area") == CommandResult {
      stdout: """
        B.area = 11
          area = own + sum(above.area) = 8 + sum(L1: 1, L2: 2) = 11
          from the plan: own = 8
          from other pipes: L1.area = 1, L2.area = 2

        """,
    }

    expect run_command("explain rules plan B area --all").stdout.contains("L2.own = 2")
    expect run_command("explain rules plan Z area") == refused("the plan has no pipe called Z")
    expect run_command("explain rules plan B size")
      == refused("B has no size. It has: own, area, depth")
  })
}

test "explaining an unknown figure names its cause" with scenarios {
  with_files(gathering, "pipe,kind,into,own\nA,tile,,1\nB,tile,A,0\nC,tile,B,0", () => {
    explained = run_command("explain rules plan C depth")
    expect explained.exit_code == 1
    expect explained.stdout.starts_with(
      "C.depth: depends on B.depth, which couldn't be worked out\n"
    )
  })
}

test "a mistake is reported with its file and line" with scenarios {
  with_files(gathering, "pipe,kind,into,own\nA,tile,,", () => {
    expect run_command("report rules plan") == refused("plan:2: A needs a value for own")
    expect run_command("report plan rules").stderr.starts_with("drains: plan:1: expected `kind`")
    expect run_command("report rules x") == refused(`"x": no such file or folder`)
    expect run_command("report rules").exit_code == 2
    expect run_command("--help").stdout.contains("usage")
  })
}

test "a reader that goes away ends the tool with 141" with scenarios {
  with_files(gathering, () => {
    process = start_command("report rules plan")
    process.close_output()
    expect process.wait_for_exit(1m) == 141
  })
}

const example_rules: [u8] = embed "../examples/tile.drain"
const example_plan: [u8] = embed "../examples/quarter.csv"
const example_report: [u8] = embed "../examples/quarter.txt"

test "the example gives the report that's kept beside it" with scenarios {
  with_files(example_rules.utf8_lossy(), example_plan.utf8_lossy(), () => {
    expect run_command("report rules plan")
      == CommandResult { exit_code: 1, stdout: example_report.utf8_lossy() }
    expect run_command("explain rules plan L6 depth_high --all").exit_code == 0
  })
}
