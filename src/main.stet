// The command: it reads the files, and prints what the other modules make of them.
import cli
import io
import ./circle
import ./explain
import ./field { Cell, Field }
import ./mistake { Mistake }
import ./output { Output }
import ./plan
import ./prices { Prices }
import ./quote
import ./report
import ./rules
import ./sheet { Sheet }

// Evaluates your own formulas across a plan of field drains.
data Options { command: Command }

type Command =
  | report(rules: cli.File, plan: cli.File)  // print sizes, depths, materials and failed checks
  // show how one figure came about
  | explain(rules: cli.File, plan: cli.File, pipe: Text, attribute: Text, Explain)
  // order the materials in whole packs, and price the job
  | quote(rules: cli.File, plan: cli.File, prices: cli.File, Quote)

data Explain {
  all: Bool,  // follow the workings into other pipes too
}

data Quote {
  csv: Bool,  // print a row for each kind of pack that's bought, for a spreadsheet
}

Options is cli.Cli { command as "COMMAND" }
Explain is cli.Cli
Quote is cli.Cli

table Exit    | code: u8 {
  sound       | 0
  unsound     | 1  // A check failed, something couldn't be worked out, or a quote has no total.
  refused     | 2
  output_lost | 3
}

// Why there's nothing to print.
data Refusal { message: Text }

fn read_text(file: cli.File) -> Text {
  io.read_text(file.path()) catch e { fail Refusal { message: "{e}" } }
}

fn refuse(file: cli.File, mistake: Mistake) -> Refusal {
  Refusal { message: "{file.text()}:{mistake.line}: {mistake.message}" }
}

fn load(rules_file: cli.File, plan_file: cli.File) -> Field {
  known = rules.read(read_text(rules_file)) catch Mistake(e) { fail refuse(rules_file, e) }
  laid = plan.read(read_text(plan_file), known) catch Mistake(e) { fail refuse(plan_file, e) }
  Field.new(known, laid)
}

fn load_prices(file: cli.File) -> Prices {
  prices.read(read_text(file)) catch Mistake(e) { fail refuse(file, e) }
}

fn work_out(field: Field) -> Sheet {
  Sheet.new(field) catch found { fail Refusal { message: circle.describe(field, found) } }
}

fn find_cell(field: Field, pipe_name: Str, attribute: Str) -> Cell {
  pipe = field.plan.find_pipe(pipe_name)
    else fail Refusal { message: "the plan has no pipe called {pipe_name}" }
  field.find_cell(pipe, attribute) else fail Refusal {
    message: "{pipe_name} has no {attribute}. It has: {field.kind(pipe).slots.keys().join(", ")}",
  }
}

fn run(command: Command) -> Output {
  match command {
    :report(rules_file, plan_file) => report.write(work_out(load(rules_file, plan_file)))
    :explain(rules_file, plan_file, pipe, attribute, options) => {
      laid = load(rules_file, plan_file)
      cell = find_cell(laid, pipe, attribute)
      explain.write(work_out(laid), cell, if options.all { :whole_field } else { :this_pipe })
    }
    :quote(rules_file, plan_file, prices_file, options) => {
      laid = load(rules_file, plan_file)
      listed = load_prices(prices_file)
      quote.write(work_out(laid), listed, if options.csv { :csv } else { :plain })
    }
  }
}

fn stop(exit: Exit, message: Str) -> u8 {
  io.print_error("drains: {message}")
  exit.code
}

fn main() -> u8 {
  claim every report.write returned written { written.is_sound or result != 0 }
  claim every report.write returned written { not written.is_sound or result is 0 | 3 }
  claim if report.write never called and quote.write never called {
    every explain.write returned written { written.is_sound or result != 0 }
  }

  claim every quote.write returned written {
    if written.is_sound { result is 0 | 3 } else { result is 1 | 3 }
  }

  options = cli.read<Options>("drains") catch e { return cli.report(e) }
  output = run(options.command) catch refusal { return stop(:refused, refusal.message) }
  io.with_stdout(add => add(output.text)) catch e {
    return stop(:output_lost, "the output is incomplete: {e}")
  }

  if output.is_sound { Exit.sound.code } else { Exit.unsound.code }
}
