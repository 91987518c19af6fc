// Lays out the report on a whole field.
import unicode
import ./assessment { Assessment }
import ./bill { Bill }
import ./checks { Check }
import ./explain
import ./formula { Formula }
import ./outcome { Fault }
import ./output { Output }
import ./plan { layout_columns }
import ./rules { Column }
import ./sheet { Sheet }
import ./workings

pub fn write(sheet: Sheet) -> Output {
  claim result.is_sound == Assessment.new(sheet).is_sound

  assessed = Assessment.new(sheet)
  troubles = Troubles.new(sheet, assessed)
  sections: List<Text> = [
    pipe_table(sheet),
    materials_table(assessed.bill),
    section("FAILED CHECKS", troubles.failed.join("\n")),
    section("COULDN'T BE WORKED OUT", troubles.problems.join("\n")),
    section("LEFT OPEN", troubles.left_open),
    assessed.summary(),
  ]
  Output {
    text: sections.filter(text => not text.is_empty()).join("\n"),
    is_sound: assessed.is_sound,
  }
}

fn section(title: Str, body: Str) -> Text {
  if body.is_empty() { "" } else { "{title}\n{body}" }
}

// The sections that need the reader's attention. Each entry is one or more whole lines.
type Troubles { failed: List<Text> = [], problems: List<Text>, left_open: Text = "" }

fn Troubles.new(sheet: Sheet, assessed: Assessment) -> Troubles {
  var troubles = Troubles {
    problems: assessed.problem_cells.map(cell => explain.write(sheet, cell, :this_pipe).text),
  }

  for made in assessed.verdicts.unpassed { troubles.add_check(sheet, made) }
  for it in assessed.bill.omissions {
    troubles.add_fault(sheet, it.pipe, "material \"{it.written_name}\"", it.formula, it.fault)
  }

  for line in assessed.bill.lines {
    if line.quantity is none {
      troubles.problems.push("{line.product.label}: the total is too large, beyond 10^15\n")
    }
  }

  troubles
}

fn Troubles.add_check(edit self, sheet: Sheet, made: Check) {
  match made.verdict {
    :passed => {}
    :failed => {
      shown = workings.of_formula(sheet, made.pipe, made.formula)
      @failed.push("{sheet.field.pipe_name(made.pipe)}: {made.title}\n{shown}")
    }
    :undecided(fault) => @add_fault(sheet, made.pipe, "check \"{made.title}\"", made.formula, fault)
  }
}

fn Troubles.add_fault(
  edit self,
  sheet: Sheet,
  pipe: Size,
  what: Str,
  formula: Formula,
  fault: Fault,
) {
  name = sheet.field.pipe_name(pipe)
  match fault {
    :problem(reason) =>
      @problems.push("{name}, {what}: {reason}\n{workings.of_formula(sheet, pipe, formula)}")
    :blocked(cause) => @left_open.add("{name}, {what}: depends on {sheet.field.cell_name(cause)}\n")
  }
}

fn pipe_table(sheet: Sheet) -> Text {
  field = sheet.field
  columns = field.rules.columns
  var rows: List<List<Text>> = [layout_columns + columns.map(column => column.name)]
  for pipe, into in field.plan.tree.below {
    target = if into is some(next) { field.pipe_name(next) } else { "(outlet)" }
    start: List<Text> = [field.pipe_name(pipe), field.kind(pipe).name, target]
    rows.push(start + columns.map(column => table_entry(sheet, pipe, column)))
  }

  alignments = layout_columns.map(_ => unicode.Align.left) + columns.map(_ => unicode.Align.right)
  "PIPES\n{unicode.format_table(rows, alignments)}"
}

fn table_entry(sheet: Sheet, pipe: Size, column: Column) -> Text {
  claim if sheet.field.find_cell(pipe, column.name) is some(found)
      and sheet.outcome(found) is :unknown(_) {
    result == "?"
  }

  cell = sheet.field.find_cell(pipe, column.name) else return "-"
  :known(known) = sheet.outcome(cell) else return "?"
  match known {
    :number(figure) => if column.places is some(places) {
      figure.fixed(places)
    } else {
      figure.brief()
    }
    :text(_) | :truth(_) => known.plain()
  }
}

fn materials_table(bill: Bill) -> Text {
  claim if bill.omissions.size > 0 { result.starts_with("MATERIALS (INCOMPLETE") }

  rows: List<List<Text>> = bill.lines.map(line => {
    [line.product.label, line.quantity.map(it => it.brief()) else "?", line.product.unit]
  })

  body = unicode.format_table(rows, [:left, :right, :left])
  if bill.omissions.is_empty() { return section("MATERIALS", body) }
  "MATERIALS (INCOMPLETE: {bill.omissions.size.with_noun("entry", "entries")} couldn't be counted)\n{body}"
}
