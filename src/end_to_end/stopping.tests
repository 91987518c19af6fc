// How a command ends when it can't do its job.
import server/scenarios { run_command, start_command }
import ../main { Job, gathering, laterals, refused }

test "a mistake is reported with its file and line" with scenarios {
  job = Job { rules: gathering, plan: "pipe,kind,into,own\nA,tile,," }
  expect job.report() == refused("plan:2: A needs a value for own")
  expect job.run("report plan rules").stderr.starts_with("drains: plan:1: expected `kind`")
  expect job.run("report rules x") == refused(`"x": no such file or folder`)
  expect job.run("report rules").exit_code == 2
  expect job.run("--help").stdout.contains("usage")
}

test "a plan is refused if some of its water goes round in a ring" with scenarios {
  pipes = "pipe,kind,into,length\nM1,main,,100\nM2,main,M3,90\nM3,main,M2,80\n"
  expect Job { rules: "kind main\n  input length\n", plan: pipes }.report()
    == refused("plan:3: the water never reaches the outlet: M2 -> M3 -> M2")
}

test "a mistake in a row that the field doesn't need stops a quote" with scenarios {
  packs = "{laterals.prices}\nriser,,each,1,48\nriser,,each,1,52"
  expect Job { ..laterals, prices: packs }.quote()
    == refused("prices:6: the pack each of riser is already on line 5")
}

test "--csv prints nothing if the price list has a mistake" with scenarios {
  expect Job { ..laterals, prices: laterals.prices.replace("3.25", "3.255") }.quote_csv()
    == refused(
      `prices:4: the price is "3.255", which isn't from 0 to 1,000,000 with no fraction of a cent`
    )
}

test "a reader that goes away ends the tool with 141" with scenarios {
  Job { rules: gathering }.with_files(() => {
    process = start_command("report rules plan")
    process.close_output()
    expect process.wait_for_exit(1m) == 141
  })
}

test "a quote ends as a report does, for a mistake, a circle or a closed pipe" with scenarios {
  command = each("quote rules plan prices", "quote rules plan prices --csv")
  Job { rules: gathering }.with_files(() => {
    expect run_command(command.replace("prices", "x")) == refused(`"x": no such file or folder`)

    process = start_command(command)
    process.close_output()
    expect process.wait_for_exit(1m) == 141

    (file, text) =
      each(("rules", "kind"), ("plan", "pipe"), ("rules", "kind tile\n  input own\n  x = x"))
    scenarios.write_file(file, text)
    stopped = run_command(command)
    expect stopped.exit_code == 2 and stopped == run_command("report rules plan")
  })
}
