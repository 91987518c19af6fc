// The report on a whole field.
import unicode
import ./bill { Bill }
import ./checks { Check }
import ./explain
import ./formula { Formula }
import ./materials
import ./outcome { Fault }
import ./output { Output }
import ./rules { Column }
import ./sheet { Sheet }
import ./workings

// What a report has to say about a field, before it's laid out.
pub type Assessment {
  pub readonly bill: Bill,
  pub readonly last_line: Text,
  pub readonly is_sound: Bool,
  findings: Findings,
}

// What needs the reader's attention. Each entry is one or more whole lines.
type Findings {
  passed_count: Int = 0,
  undecided_count: Int = 0,
  failed: List<Text> = [],
  problems: List<Text> = [],  // where trouble starts
  held_up: List<Text> = [],   // what is left open by those problems
}

pub fn write(sheet: Sheet) -> Output {
  claim result.is_sound == assess(sheet).is_sound

  assessed = assess(sheet)
  sections: List<Text> = [
    pipe_table(sheet),
    materials_table(assessed.bill),
    section("FAILED CHECKS", assessed.findings.failed.join("\n")),
    section("COULDN'T BE WORKED OUT", assessed.findings.problems.join("\n")),
    section("LEFT OPEN", assessed.findings.held_up.join("")),
    assessed.last_line,
  ]
  Output {
    text: sections.filter(text => not text.is_empty()).join("\n"),
    is_sound: assessed.is_sound,
  }
}

pub fn assess(sheet: Sheet) -> Assessment {
  claim identical(result.bill, materials.add_up(sheet))

  // A report is never sound while a figure is unknown, a check hasn't passed or the bill is short.
  claim if result.is_sound {
    every cell in 0..sheet.field.cell_count() { sheet.outcome(cell) is :known(_) }
  }

  claim if result.is_sound {
    every pipe in 0..sheet.field.pipe_count() {
      every made in checks.at_pipe(sheet, pipe) { made.verdict is :passed }
    }
  }

  claim if result.is_sound { materials.add_up(sheet).is_complete() }

  // And it's sound whenever none of that is so.
  claim if not result.is_sound {
    (any cell in 0..sheet.field.cell_count() { sheet.outcome(cell) is :unknown(_) })
      or (any pipe in 0..sheet.field.pipe_count() {
        any made in checks.at_pipe(sheet, pipe) { made.verdict is not :passed }
      })
      or not materials.add_up(sheet).is_complete()
  }

  var findings = Findings { problems: list_problems(sheet) }
  for pipe in 0..sheet.field.pipe_count() {
    invariant if findings.is_empty() {
      every done in 0..pipe {
        checks.at_pipe(sheet, done) returns _
          and every made in checks.at_pipe(sheet, done) { made.verdict is :passed }
      }
    }

    invariant if not findings.is_empty() {
      (any cell in 0..sheet.field.cell_count() { sheet.outcome(cell) is :unknown(_) })
        or any done in 0..pipe {
          checks.at_pipe(sheet, done) returns _
            and any made in checks.at_pipe(sheet, done) { made.verdict is not :passed }
        }
    }

    findings.add_checks(sheet, checks.at_pipe(sheet, pipe))
  }

  bill = materials.add_up(sheet)
  findings.add_bill(sheet, bill)

  Assessment {
    bill,
    last_line: findings.summary(sheet.field.pipe_count()),
    is_sound: findings.is_empty()
      and every cell in 0..sheet.field.cell_count() { sheet.outcome(cell) is :known(_) },
    findings,
  }
}

fn section(title: Str, body: Str) -> Text {
  if body.is_empty() { "" } else { "{title}\n{body}" }
}

fn Findings.is_empty(self) -> Bool {
  @failed.is_empty() and @problems.is_empty() and @held_up.is_empty()
}

fn Findings.add_checks(edit self, sheet: Sheet, all_made: [Check]) {
  claim @is_empty()
    == ((old self).is_empty() and every made in all_made { made.verdict is :passed })

  for made in all_made { @add_check(sheet, made) }
}

fn Findings.add_check(edit self, sheet: Sheet, made: Check) {
  claim @is_empty() == ((old self).is_empty() and made.verdict is :passed)

  match made.verdict {
    :passed => @passed_count += 1
    :failed => {
      shown = workings.of_formula(sheet, made.pipe, made.formula)
      @failed.push("{sheet.field.pipe_name(made.pipe)}: {made.title}\n{shown}")
    }
    :undecided(fault) => {
      @undecided_count += 1
      @add_fault(sheet, made.pipe, "check \"{made.title}\"", made.formula, fault)
    }
  }
}

fn Findings.add_bill(edit self, sheet: Sheet, bill: Bill) {
  claim @is_empty() == ((old self).is_empty() and bill.is_complete())

  for it in bill.omissions {
    @add_fault(sheet, it.pipe, "material \"{it.written_name}\"", it.formula, it.fault)
  }

  for line in bill.lines {
    if line.quantity is none {
      @problems.push("{line.product.label}: the total is too large, beyond 10^15\n")
    }
  }
}

fn Findings.add_fault(
  edit self,
  sheet: Sheet,
  pipe: Size,
  what: Str,
  formula: Formula,
  fault: Fault,
) {
  subject = "{sheet.field.pipe_name(pipe)}, {what}"
  match fault {
    :problem(reason) =>
      @problems.push("{subject}: {reason}\n{workings.of_formula(sheet, pipe, formula)}")
    :blocked(cause) => @held_up.push("{subject}: depends on {sheet.field.cell_name(cause)}\n")
  }
}

fn Findings.summary(self, pipe_count: Size) -> Text {
  var text =
    "{pipe_count.with_noun("pipe", "pipes")}. Checks: {@passed_count.with_commas()} passed, "
  text.add("{@failed.size.with_commas()} failed")
  if @undecided_count > 0 { text.add(", {@undecided_count.with_commas()} undecided") }
  if not @problems.is_empty() {
    text.add(". {@problems.size.with_noun("figure", "figures")} couldn't be worked out")
  }

  "{text}.\n"
}

fn pipe_table(sheet: Sheet) -> Text {
  field = sheet.field
  columns = field.rules.columns
  layout: List<Text> = ["pipe", "kind", "into"]
  var rows: List<List<Text>> = [layout + columns.map(column => column.name)]
  for pipe, into in field.plan.tree.below {
    target = if into is some(next) { field.pipe_name(next) } else { "(outlet)" }
    start: List<Text> = [field.pipe_name(pipe), field.kind(pipe).name, target]
    rows.push(start + columns.map(column => table_entry(sheet, pipe, column)))
  }

  alignments = layout.map(_ => unicode.Align.left) + columns.map(_ => unicode.Align.right)
  "PIPES\n{unicode.format_table(rows, alignments)}"
}

fn table_entry(sheet: Sheet, pipe: Size, column: Column) -> Text {
  claim if sheet.field.find_cell(pipe, column.name) is some(found)
      and sheet.outcome(found) is :unknown(_) {
    result == "?"
  }

  cell = sheet.field.find_cell(pipe, column.name) else return "-"
  :known(known) = sheet.outcome(cell) else return "?"
  match known {
    :number(figure) => if column.places is some(places) {
      figure.fixed(places)
    } else {
      figure.brief()
    }
    :text(_) | :truth(_) => known.plain()
  }
}

fn materials_table(bill: Bill) -> Text {
  claim if bill.omissions.size > 0 { result.starts_with("MATERIALS (INCOMPLETE") }

  rows: List<List<Text>> = bill.lines.map(line => {
    [line.product.label, line.quantity.map(it => it.brief()) else "?", line.product.unit]
  })

  body = unicode.format_table(rows, [:left, :right, :left])
  if bill.omissions.is_empty() { return section("MATERIALS", body) }
  "MATERIALS (INCOMPLETE: {bill.omissions.size.with_noun("entry", "entries")} couldn't be counted)\n{body}"
}

// Lists only the cells where trouble starts, and not those that depend on them.
fn list_problems(sheet: Sheet) -> List<Text> {
  claim result.is_empty()
    or any cell in 0..sheet.field.cell_count() { sheet.outcome(cell) is :unknown(_) }

  var problems = List<Text>()
  for cell in 0..sheet.field.cell_count() {
    if sheet.outcome(cell) is :unknown(:problem(_)) {
      problems.push(explain.write(sheet, cell, :this_pipe).text)
    }
  }

  problems
}
