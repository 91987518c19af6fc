// Runs the real main on a simulated machine, for the tests in end_to_end/.
import server/scenarios { CommandResult, run_command }
import ./samples { five_pipes }

pub const no_packs = "material,unit,pack,holds,price"

// The text of each file. Commands call them `rules`, `plan` and `prices`.
pub data Job { rules: Text, plan: Text = five_pipes, prices: Text = no_packs }

// Runs a test's steps on a machine that has the job's files.
pub fn Job.with_files(self, steps: fn()) {
  scenarios.run(
    main,
    autostart: false,
    files: [("rules", @rules), ("plan", @plan), ("prices", @prices)],
    steps,
  )
}

pub fn Job.run(self, command: Str) -> CommandResult {
  var ended: CommandResult? = none
  @with_files(() => { ended = run_command(command) })
  ended else panic("the command was run")
}

pub fn Job.report(self) -> CommandResult { @run("report rules plan") }
pub fn Job.explain(self, figure: Str) -> CommandResult { @run("explain rules plan {figure}") }
pub fn Job.quote(self) -> CommandResult { @run("quote rules plan prices") }
pub fn Job.quote_csv(self) -> CommandResult { @run("quote rules plan prices --csv") }

pub fn refused(message: Str) -> CommandResult {
  CommandResult { exit_code: 2, stderr: "drains: {message}\n" }
}

pub const one_main = "pipe,kind,into,length\nM1,main,,900\n"

pub const gathering = """
  kind tile
    input own
    area = own + sum(above.area)
    depth = if at_outlet then 2 else below.depth - 1 / area
  show area, depth to 2
  """

pub const laterals = Job {
  rules: """
    kind lateral
      input length
      check "short enough": length <= 500
      material "100 mm tile" in m = length
      material "end cap" = if branches == 0 then 1 else 0
    """,
  plan: """
    pipe,kind,into,length
    L1,lateral,,260
    L2,lateral,L1,380
    L3,lateral,L1,360
    """,
  prices: """
    material,unit,pack,holds,price
    100 mm tile,m,roll,900,1800
    100 mm tile,m,coil,75,190
    end cap,,each,1,3.25
    """,
}

// No size carries the flow of M1.
pub const overloaded = Job {
  rules: """
    catalog tile
      size carries
      100 1.4
    kind main
      input flow
      size = smallest tile where tile.carries >= flow
      check "fits the plough": size <= 200
      material "\{size} mm tile" in m = 100
    show size
    """,
  plan: "pipe,kind,into,flow\nM1,main,,2\nM2,main,M1,1.4\n",
  prices: "material,unit,pack,holds,price\n100 mm tile,m,coil,75,190\n",
}
