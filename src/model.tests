// Compares whole fields with a slow model that follows each formula by plain recursion.
import ./report
import ./samples { field_of }
import ./schedule { Circle }
import ./sheet { Sheet }

type Name = a | b | c
type Term = here(Name) | below(Name) | above(Name)

// Each attribute is the pipe's number plus its terms. Pipe 0 is the outlet, and each other pipe
// drains into an earlier one.
type World { terms: [(Term?, Term?); 3], joins: Joins }
type Joins = List<u8> where it.size <= 4

fn World.pipe_count(self) -> Int { @joins.size + 1 }

fn World.below(self, pipe: Int) -> Int? {
  if pipe == 0 { none } else { @joins[pipe - 1] % pipe }
}

fn World.terms_of(self, name: Name) -> List<Term> {
  (first, second) = @terms[Int(name)]
  [first, second].filter_map(term => term)
}

fn World.rules_text(self) -> Text {
  var text = "kind tile\n  input own"
  for name in Name.all {
    text.add("\n  {name.name} = own")
    for term in @terms_of(name) {
      text.add(match term {
        :here(other) => " + {other.name}"
        :below(other) => " + (if at_outlet then 0 else below.{other.name})"
        :above(other) => " + sum(above.{other.name})"
      })
    }
  }

  text
}

fn World.plan_text(self) -> Text {
  var text = "pipe,kind,into,own"
  for pipe in 0..@pipe_count() {
    text.add("\n{pipe},tile,{@below(pipe).map(into => "{into}") else ""},{pipe + 1}")
  }

  text
}

fn World.reads(self, pipe: Int, name: Name) -> List<(Int, Name)> {
  var found = List<(Int, Name)>()
  for term in @terms_of(name) {
    for other in 0..@pipe_count() {
      match term {
        :here(named) => if other == pipe { found.push((other, named)) }
        :below(named) => if @below(pipe) == other { found.push((other, named)) }
        :above(named) => if @below(other) == pipe { found.push((other, named)) }
      }
    }
  }

  found
}

// Returns none if it goes deeper than there are attributes, since it's then going round.
fn World.value(self, pipe: Int, name: Name, depth: Int = 0) -> Int? {
  if depth > 3 * @pipe_count() { return none }
  var total = pipe + 1
  for (other, named) in @reads(pipe, name) { total += try @value(other, named, depth + 1) }
  total
}

fn compare(world: World) {
  laid = field_of(world.rules_text(), world.plan_text())
  worked = Sheet.new(laid) catch Circle { cells } {
    steps = cells.map(cell => {
      (Int(laid.owner(cell)), Name.from_name(laid.attribute(cell).name) else panic("an input"))
    })

    for at, (pipe, name) in steps {
      expect world.reads(pipe, name).has(steps[(at + 1) % steps.size])
    }

    return
  }

  for pipe in 0..world.pipe_count() {
    for name in Name.all {
      expected = world.value(pipe, name) else panic("a circle was missed")
      cell = laid.find_cell(pipe, name.name) else panic("every pipe has it")
      expect worked.outcome(cell) is :known(known) and known.written() == "{expected}"
      expect report.explain(worked, cell, :whole_field).text
        .starts_with("{pipe}.{name.name} = {expected}\n")
    }
  }
}

test "a field has the model's figures, or else a real circle" (world: World) { compare(world) }

// Random formulas are often circular, so this tries every set that has one term each.
test "so does a forked field, for all the simplest formulas" {
  choices: List<Term> = Name.all.flat_map(name => [Term.here(name), :below(name), :above(name)])
  for first in choices {
    for second in choices {
      for third in choices {
        compare(World { terms: [(first, none), (second, none), (third, none)], joins: [0, 1, 1] })
      }
    }
  }
}

// Formulas that parse, of every form, with no regard for their types.
type Sample = atom(u8) | one(u8, Sample) | two(u8, Sample, Sample) | choice(Sample, Sample, Sample)

const atoms: List<Text> = [
  "0", "2", "own", "yes", "no", "kind", "below.own", "above.own", "pe.flow", "rate", "branches",
]

const wrappers: List<Text> = [
  "(-@)",
  "(not @)",
  "sqrt(@)",
  "ceil(@)",
  "sum(@)",
  "any(@)",
  "highest(above.own, @)",
  "half(@)",
  "lowest(above.own + @)",
  "(smallest pe where @)",
  "(smallest pe where pe.flow > @)",
  "pe[@].flow",
]

const operators: List<Text> = ["+", "-", "*", "/", "^", "<", ">=", "==", "and", "or"]

fn Sample.text(self) -> Text {
  match self {
    :atom(n) => atoms[n % atoms.size]
    :one(n, inner) => wrappers[n % wrappers.size].replace("@", inner.text())
    :two(n, left, right) => "({left.text()} {operators[n % operators.size]} {right.text()})"
    :choice(test, yes, no) => "(if {test.text()} then {yes.text()} else {no.text()})"
  }
}

test "any formula can be reported on, and a sound report has no gaps" (sample: Sample) {
  formula = sample.text()
  laid = field_of("""
    let rate = 3
    let half(n) = n / 2
    catalog pe
      size flow
      2 1
      4 9
    kind tile
      input own
      x = {formula}
      check "it": x == x
      material "it" = if {formula} == x then 1 else 0
    """) catch mistake {
    expect mistake.line == 9  // Only x may be refused, as for an `above` that nothing gathers.
    return
  }

  worked = Sheet.new(laid)
  written = report.write(worked)
  expect written.is_sound == not written.text.contains("?")
  expect written.is_sound == written.text.ends_with("5 passed, 0 failed.\n")
  expect written.is_sound == written.text.contains("MATERIALS\nit  5")
  for cell in 0..laid.cell_count() { _ = report.explain(worked, cell, :whole_field) }
}
