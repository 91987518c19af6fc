// Reports on formulas of every form, most of which make no sense. There's no model of their
// answers, so this only looks for a panic, or a report that's at odds with itself.
import ./explain
import ./report
import ./samples { field_of }
import ./sheet { Sheet }

// Formulas that parse, of every form, with no regard for their types.
type Sample = atom(u8) | one(u8, Sample) | two(u8, Sample, Sample) | choice(Sample, Sample, Sample)

const atoms: List<Text> = [
  "0", "2", "own", "yes", "no", "kind", "below.own", "above.own", "pe.flow", "rate", "branches",
]

const wrappers: List<Text> = [
  "(-@)",
  "(not @)",
  "sqrt(@)",
  "ceil(@)",
  "sum(@)",
  "any(@)",
  "highest(above.own, @)",
  "half(@)",
  "lowest(above.own + @)",
  "(smallest pe where @)",
  "(smallest pe where pe.flow > @)",
  "pe[@].flow",
]

const operators: List<Text> = ["+", "-", "*", "/", "^", "<", ">=", "==", "and", "or"]

fn Sample.text(self) -> Text {
  match self {
    :atom(n) => atoms[n % atoms.size]
    :one(n, inner) => wrappers[n % wrappers.size].replace("@", inner.text())
    :two(n, left, right) => "({left.text()} {operators[n % operators.size]} {right.text()})"
    :choice(test, yes, no) => "(if {test.text()} then {yes.text()} else {no.text()})"
  }
}

test "any formula can be reported on, and a sound report has no gaps" (sample: Sample) {
  formula = sample.text()
  laid = field_of("""
    let rate = 3
    let half(n) = n / 2
    catalog pe
      size flow
      2 1
      4 9
    kind tile
      input own
      x = {formula}
      check "it": x == x
      material "it" = if {formula} == x then 1 else 0
    """) catch mistake {
    expect mistake.line == 9  // Only x may be refused, as for an `above` that nothing gathers.
    return
  }

  worked = Sheet.new(laid)
  written = report.write(worked)
  expect written.is_sound == not written.text.contains("?")
  expect written.is_sound == written.text.ends_with("5 passed, 0 failed.\n")
  expect written.is_sound == written.text.contains("MATERIALS\nit  5")
  for cell in 0..laid.cell_count() { _ = explain.write(worked, cell, :whole_field) }
}
