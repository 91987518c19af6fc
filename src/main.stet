// The command: it reads the two files, and prints what the other modules make of them.
import cli
import io
import ./circle
import ./field { Field }
import ./mistake { Mistake }
import ./plan
import ./report { Report }
import ./rules
import ./sheet { Sheet }

// Evaluates your own formulas across a plan of field drains.
data Options { command: Command }

type Command =
  | report(rules: cli.File, plan: cli.File)  // print sizes, depths, materials and failed checks

Options is cli.Cli { command as "COMMAND" }

table Exit    | code: u8 {
  sound       | 0
  unsound     | 1  // A check failed, or something couldn't be worked out.
  refused     | 2
  output_lost | 3
}

// Why there's nothing to print.
data Refusal { message: Text }

fn read_text(file: cli.File) -> Text {
  io.read_text(file.path()) catch e { fail Refusal { message: "{e}" } }
}

fn refuse(file: cli.File, mistake: Mistake) -> Refusal {
  Refusal { message: "{file.text()}:{mistake.line}: {mistake.message}" }
}

fn load(rules_file: cli.File, plan_file: cli.File) -> Field {
  known = rules.read(read_text(rules_file)) catch Mistake(e) { fail refuse(rules_file, e) }
  laid = plan.read(read_text(plan_file), known) catch Mistake(e) { fail refuse(plan_file, e) }
  Field.new(known, laid)
}

fn work_out(field: Field) -> Sheet {
  Sheet.new(field) catch found { fail Refusal { message: circle.describe(field, found) } }
}

fn run(command: Command) -> Report {
  match command {
    :report(rules_file, plan_file) => report.write(work_out(load(rules_file, plan_file)))
  }
}

fn stop(exit: Exit, message: Str) -> u8 {
  io.print_error("drains: {message}")
  exit.code
}

fn main() -> u8 {
  options = cli.read<Options>("drains") catch e { return cli.report(e) }
  output = run(options.command) catch refusal { return stop(:refused, refusal.message) }
  io.with_stdout(add => add(output.text)) catch e {
    return stop(:output_lost, "the output is incomplete: {e}")
  }

  if output.is_sound { Exit.sound.code } else { Exit.unsound.code }
}
