// Lays out the report on a whole field.
import unicode
import ./assessment { Assessment, Problem, Unanswered }
import ./bill { Bill }
import ./checks { Check }
import ./explain
import ./output { Output }
import ./plan { layout_columns }
import ./rules { Column }
import ./sheet { Sheet }
import ./workings

pub fn write(sheet: Sheet) -> Output {
  claim result.is_sound == Assessment.new(sheet).is_sound

  assessed = Assessment.new(sheet)
  failed = assessed.failed_checks().map(made => failed_check_lines(sheet, made))
  problems = assessed.problems().map(problem => problem_lines(sheet, problem))
  left_open = assessed.unanswered().filter_map(it => left_open_line(sheet, it))
  sections: List<Text> = [
    pipe_table(sheet),
    materials_table(assessed.bill),
    section("FAILED CHECKS", failed.join("\n")),
    section("COULDN'T BE WORKED OUT", problems.join("\n")),
    section("LEFT OPEN", left_open.join("")),
    assessed.summary(),
  ]
  Output {
    text: sections.filter(text => not text.is_empty()).join("\n"),
    is_sound: assessed.is_sound,
  }
}

fn section(title: Str, body: Str) -> Text {
  if body.is_empty() { "" } else { "{title}\n{body}" }
}

fn failed_check_lines(sheet: Sheet, made: Check) -> Text {
  shown = workings.of_formula(sheet, made.pipe, made.formula)
  "{sheet.field.pipe_name(made.pipe)}: {made.title}\n{shown}"
}

fn problem_lines(sheet: Sheet, problem: Problem) -> Text {
  match problem {
    :figure(cell) => explain.write(sheet, cell, :this_pipe).text
    :formula(it, reason) =>
      "{describe(sheet, it)}: {reason}\n{workings.of_formula(sheet, it.pipe, it.formula)}"
    :total_too_large(label) => "{label}: the total is too large, beyond 10^15\n"
  }
}

// Returns none if the fault is its own, since it's then listed as a problem.
fn left_open_line(sheet: Sheet, unanswered: Unanswered) -> Text? {
  :blocked(cause) = unanswered.fault else return none
  "{describe(sheet, unanswered)}: depends on {sheet.field.cell_name(cause)}\n"
}

fn describe(sheet: Sheet, unanswered: Unanswered) -> Text {
  pipe = sheet.field.pipe_name(unanswered.pipe)
  match unanswered.subject {
    :check(title) => "{pipe}, check \"{title}\""
    :material(written_name) => "{pipe}, material \"{written_name}\""
  }
}

fn pipe_table(sheet: Sheet) -> Text {
  field = sheet.field
  columns = field.rules.columns
  var rows: List<List<Text>> = [layout_columns + columns.map(column => column.name)]
  for pipe, into in field.plan.tree.below {
    target = if into is some(next) { field.pipe_name(next) } else { "(outlet)" }
    start: List<Text> = [field.pipe_name(pipe), field.kind(pipe).name, target]
    rows.push(start + columns.map(column => table_entry(sheet, pipe, column)))
  }

  alignments = layout_columns.map(_ => unicode.Align.left) + columns.map(_ => unicode.Align.right)
  "PIPES\n{unicode.format_table(rows, alignments)}"
}

fn table_entry(sheet: Sheet, pipe: Size, column: Column) -> Text {
  claim if sheet.field.find_cell(pipe, column.name) is some(found)
      and sheet.outcome(found) is :unknown(_) {
    result == "?"
  }

  cell = sheet.field.find_cell(pipe, column.name) else return "-"
  :known(known) = sheet.outcome(cell) else return "?"
  match known {
    :number(figure) => if column.places is some(places) {
      figure.fixed(places)
    } else {
      figure.brief()
    }
    :text(_) | :truth(_) => known.plain()
  }
}

fn materials_table(bill: Bill) -> Text {
  claim if bill.omissions.size > 0 { result.starts_with("MATERIALS (INCOMPLETE") }

  rows: List<List<Text>> = bill.lines.map(line => {
    [line.product.label, line.quantity.map(it => it.brief()) else "?", line.product.unit]
  })

  body = unicode.format_table(rows, [:left, :right, :left])
  if bill.omissions.is_empty() { return section("MATERIALS", body) }
  "MATERIALS (INCOMPLETE: {bill.omissions.size.with_noun("entry", "entries")} couldn't be counted)\n{body}"
}
