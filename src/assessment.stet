// Judges a field that has been worked out: its figures, its checks and its materials.
import ./bill { Bill }
import ./checks { Check }
import ./field { Cell }
import ./formula { Formula }
import ./materials
import ./outcome { Fault }
import ./sheet { Sheet }

pub type Assessment {
  pub readonly bill: Bill,
  pub readonly is_sound: Bool,
  pipe_count: Size,
  problem_cells: List<Cell>,
  verdicts: Verdicts,
}

// Only the checks that didn't pass are kept.
type Verdicts { passed_count: Int = 0, unpassed: List<Check> = [] }

// A check or a material of one pipe, and the formula of it that has no answer.
pub data Unanswered { pipe: Size, subject: Subject, formula: read Formula, fault: read Fault }

pub type Subject = check(title: Str) | material(written_name: Str)

// A place where trouble starts. What only depends on one isn't another.
pub type Problem = figure(Cell) | formula(Unanswered, reason: Str) | total_too_large(label: Str)

pub fn Assessment.new(sheet: Sheet) -> Assessment {
  claim identical(result.bill, materials.add_up(sheet))
  claim result.is_sound
    == (knows_every_figure(sheet)
      and passes_every_check(sheet, sheet.field.pipe_count())
      and materials.add_up(sheet).is_complete())

  verdicts = make_checks(sheet)
  bill = materials.add_up(sheet)
  Assessment {
    is_sound: verdicts.unpassed.is_empty()
      and bill.omissions.is_empty()
      and bill.lines.all(line => line.quantity is not none)
      and every cell in 0..sheet.field.cell_count() { sheet.outcome(cell) is :known(_) },
    bill,
    pipe_count: sheet.field.pipe_count(),
    problem_cells: find_problem_cells(sheet),
    verdicts,
  }
}

spec fn knows_every_figure(sheet: Sheet) -> Bool {
  not any cell in 0..sheet.field.cell_count() { sheet.outcome(cell) is :unknown(_) }
}

// This is about the first `pipe_count` pipes.
spec fn passes_every_check(sheet: Sheet, pipe_count: Size) -> Bool {
  every pipe in 0..pipe_count {
    checks.at_pipe(sheet, pipe) returns _
      and every made in checks.at_pipe(sheet, pipe) { made.verdict is :passed }
  }
}

fn make_checks(sheet: Sheet) -> Verdicts {
  claim result.unpassed.is_empty() == passes_every_check(sheet, sheet.field.pipe_count())

  var verdicts = Verdicts {}
  for pipe in 0..sheet.field.pipe_count() {
    invariant verdicts.unpassed.is_empty() == passes_every_check(sheet, pipe)

    verdicts.add(checks.at_pipe(sheet, pipe))
  }

  verdicts
}

fn Verdicts.add(edit self, take all_made: List<Check>) {
  claim @unpassed.is_empty()
    == ((old @unpassed).is_empty() and every made in old all_made { made.verdict is :passed })

  for made in take all_made {
    if made.verdict is :passed { @passed_count += 1 } else { @unpassed.push(made) }
  }
}

fn find_problem_cells(sheet: Sheet) -> List<Cell> {
  var cells = List<Cell>()
  for cell in 0..sheet.field.cell_count() {
    if sheet.outcome(cell) is :unknown(:problem(_)) { cells.push(cell) }
  }

  cells
}

pub fn Assessment.failed_checks(self) -> List<Check> {
  @verdicts.unpassed.filter(made => made.verdict is :failed)
}

pub fn Assessment.unanswered(self) -> List<Unanswered> {
  var found = List<Unanswered>()
  for made in @verdicts.unpassed {
    :undecided(fault) = made.verdict else continue
    found.push(Unanswered {
      pipe: made.pipe,
      subject: :check(made.title),
      formula: made.formula,
      fault,
    })
  }

  for it in @bill.omissions {
    subject = Subject.material(it.written_name)
    found.push(Unanswered { pipe: it.pipe, subject, formula: it.formula, fault: it.fault })
  }

  found
}

pub fn Assessment.problems(self) -> List<Problem> {
  var found = @problem_cells.map(cell => Problem.figure(cell))
  for it in @unanswered() {
    if it.fault is :problem(reason) { found.push(:formula(it, reason)) }
  }

  for line in @bill.lines {
    if line.quantity is none { found.push(:total_too_large(line.product.label)) }
  }

  found
}

// The last line of a report or a plain quote.
pub fn Assessment.summary(self) -> Text {
  failed_count = @verdicts.unpassed.count(made => made.verdict is :failed)
  undecided_count = @verdicts.unpassed.size - failed_count
  problem_count = @problems().size
  var text = "{@pipe_count.with_noun("pipe", "pipes")}. Checks: "
  text.add("{@verdicts.passed_count.with_commas()} passed, {failed_count.with_commas()} failed")
  if undecided_count > 0 { text.add(", {undecided_count.with_commas()} undecided") }
  if problem_count > 0 {
    text.add(". {problem_count.with_noun("figure", "figures")} couldn't be worked out")
  }

  "{text}.\n"
}
