// Judges a field that has been worked out: its figures, its checks and its materials.
import ./bill { Bill }
import ./checks { Check }
import ./field { Cell }
import ./materials
import ./sheet { Sheet }

pub type Assessment {
  pub readonly problem_cells: List<Cell>,  // where trouble starts, and not what depends on those
  pub readonly verdicts: Verdicts,
  pub readonly bill: Bill,
  pub readonly is_sound: Bool,
  pipe_count: Size,
}

// Only the checks that failed or are undecided are kept.
pub data Verdicts { passed_count: Int = 0, unpassed: List<Check> = [] }

pub fn Assessment.new(sheet: Sheet) -> Assessment {
  claim identical(result.bill, materials.add_up(sheet))
  claim result.is_sound
    == (knows_every_figure(sheet)
      and passes_every_check(sheet)
      and materials.add_up(sheet).is_complete())

  verdicts = make_checks(sheet)
  bill = materials.add_up(sheet)
  Assessment {
    is_sound: verdicts.unpassed.is_empty()
      and bill.omissions.is_empty()
      and bill.lines.all(line => line.quantity is not none)
      and every cell in 0..sheet.field.cell_count() { sheet.outcome(cell) is :known(_) },
    bill,
    pipe_count: sheet.field.pipe_count(),
    problem_cells: find_problem_cells(sheet),
    verdicts,
  }
}

spec fn knows_every_figure(sheet: Sheet) -> Bool {
  not any cell in 0..sheet.field.cell_count() { sheet.outcome(cell) is :unknown(_) }
}

spec fn passes_every_check(sheet: Sheet) -> Bool {
  every pipe in 0..sheet.field.pipe_count() {
    checks.at_pipe(sheet, pipe) returns _
      and every made in checks.at_pipe(sheet, pipe) { made.verdict is :passed }
  }
}

fn make_checks(sheet: Sheet) -> Verdicts {
  claim result.unpassed.is_empty() == passes_every_check(sheet)

  var verdicts = Verdicts {}
  for pipe in 0..sheet.field.pipe_count() { verdicts.add(checks.at_pipe(sheet, pipe)) }

  verdicts
}

fn Verdicts.add(edit self, take all_made: List<Check>) {
  claim @unpassed.is_empty()
    == ((old @unpassed).is_empty() and every made in old all_made { made.verdict is :passed })

  passed_count = all_made.count(made => made.verdict is :passed)
  @passed_count += passed_count
  if passed_count == all_made.size { return }

  all_made.retain(made => made.verdict is not :passed)
  @unpassed.append(all_made)
}

fn find_problem_cells(sheet: Sheet) -> List<Cell> {
  var cells = List<Cell>()
  for cell in 0..sheet.field.cell_count() {
    if sheet.outcome(cell) is :unknown(:problem(_)) { cells.push(cell) }
  }

  cells
}

// Counts the figures, checks, materials and totals where trouble starts.
fn Assessment.problem_count(self) -> Int {
  @problem_cells.size
    + @verdicts.unpassed.count(made => made.verdict is :undecided(:problem(_)))
    + @bill.omissions.count(omission => omission.fault is :problem(_))
    + @bill.lines.count(line => line.quantity is none)
}

// The last line of a report or a plain quote.
pub fn Assessment.summary(self) -> Text {
  failed_count = @verdicts.unpassed.count(made => made.verdict is :failed)
  undecided_count = @verdicts.unpassed.size - failed_count
  problem_count = @problem_count()
  var text = "{@pipe_count.with_noun("pipe", "pipes")}. Checks: "
  text.add("{@verdicts.passed_count.with_commas()} passed, {failed_count.with_commas()} failed")
  if undecided_count > 0 { text.add(", {undecided_count.with_commas()} undecided") }
  if problem_count > 0 {
    text.add(". {problem_count.with_noun("figure", "figures")} couldn't be worked out")
  }

  "{text}.\n"
}
