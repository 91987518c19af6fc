// What `explain` prints.
import server/scenarios { CommandResult }
import ../main { Job, gathering, refused }

test "one figure can be explained" with scenarios {
  job = Job { rules: gathering }
  expect job.explain("B area") == CommandResult {
    stdout: """
      B.area = 11
        area = own + sum(above.area) = 8 + sum(L1: 1, L2: 2) = 11
        from the plan: own = 8
        from other pipes: L1.area = 1, L2.area = 2

      """,
  }

  expect job.explain("B area --all").stdout.contains("L2.own = 2")
  expect job.explain("Z area") == refused("the plan has no pipe called Z")
  expect job.explain("B size") == refused("B has no size. It has: own, area, depth")
}

test "explaining an unknown figure names its cause" with scenarios {
  job = Job { rules: gathering, plan: "pipe,kind,into,own\nA,tile,,1\nB,tile,A,0\nC,tile,B,0" }
  explained = job.explain("C depth")
  expect explained.exit_code == 1
  expect explained.stdout.starts_with("C.depth: depends on B.depth, which couldn't be worked out\n")
}
