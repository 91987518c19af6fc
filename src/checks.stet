// Makes each kind's checks at each of its pipes.
import ./formula { Formula }
import ./outcome { Fault, Outcome }
import ./sheet { Sheet }

pub type Verdict = passed | failed | undecided(Fault)

pub data Check { pipe: Size, title: Str, formula: read Formula, verdict: Verdict }

pub fn at_pipe(sheet: Sheet, pipe: Size) -> List<Check> {
  claim result.size == sheet.field.kind(pipe).checks.size
  claim every at, check in sheet.field.kind(pipe).checks.entry_list() {
    result[at].pipe == pipe
      and result[at].title == check.key
      and result[at].verdict == judge(sheet.scope(pipe).outcome(check.value.expr))
  }

  var made = List<Check>()
  for title, formula in sheet.field.kind(pipe).checks {
    verdict = judge(sheet.scope(pipe).outcome(formula.expr))
    made.push(Check { pipe, title, formula, verdict })
  }

  made
}

fn judge(outcome: Outcome) -> Verdict {
  // Only a plain yes passes, and only a plain no fails.
  claim (result is :passed) == (outcome is :known(:truth(true)))
  claim (result is :failed) == (outcome is :known(:truth(false)))

  is_yes = outcome.truth() catch fault { return :undecided(fault) }
  if is_yes { :passed } else { :failed }
}
