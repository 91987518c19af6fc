// Tries the order of evaluation, against a slow model that follows each formula by plain recursion.
//
// reference.tests has a model of the whole language, but can only sample its fields. Here every
// formula is a sum, so all the simplest sets of them can be tried, and a field that fails shrinks
// to a few addends.
import ./explain
import ./samples { field_of }
import ./schedule { Circle }
import ./sheet { Sheet }

type Name = a | b | c
type Addend = here(Name) | below(Name) | above(Name)

// Each attribute is the pipe's number plus its addends. Pipe 0 is the outlet, and each other pipe
// drains into an earlier one.
type SumField { addends: [(Addend?, Addend?); 3], joins: Joins }
type Joins = List<u8> where it.size <= 4

fn SumField.pipe_count(self) -> Int { @joins.size + 1 }

fn SumField.below(self, pipe: Int) -> Int? {
  if pipe == 0 { none } else { @joins[pipe - 1] % pipe }
}

fn SumField.addends_of(self, name: Name) -> List<Addend> {
  (first, second) = @addends[Int(name)]
  [first, second].filter_map(addend => addend)
}

fn SumField.rules_text(self) -> Text {
  var text = "kind tile\n  input own"
  for name in Name.all {
    text.add("\n  {name.name} = own")
    for addend in @addends_of(name) {
      text.add(match addend {
        :here(other) => " + {other.name}"
        :below(other) => " + (if at_outlet then 0 else below.{other.name})"
        :above(other) => " + sum(above.{other.name})"
      })
    }
  }

  text
}

fn SumField.plan_text(self) -> Text {
  var text = "pipe,kind,into,own"
  for pipe in 0..@pipe_count() {
    text.add("\n{pipe},tile,{@below(pipe).map(into => "{into}") else ""},{pipe + 1}")
  }

  text
}

fn SumField.reads(self, pipe: Int, name: Name) -> List<(Int, Name)> {
  var found = List<(Int, Name)>()
  for addend in @addends_of(name) {
    for other in 0..@pipe_count() {
      match addend {
        :here(named) => if other == pipe { found.push((other, named)) }
        :below(named) => if @below(pipe) == other { found.push((other, named)) }
        :above(named) => if @below(other) == pipe { found.push((other, named)) }
      }
    }
  }

  found
}

// Returns none if it goes deeper than there are attributes, since it's then going round.
fn SumField.value(self, pipe: Int, name: Name, depth: Int = 0) -> Int? {
  if depth > 3 * @pipe_count() { return none }
  var total = pipe + 1
  for (other, named) in @reads(pipe, name) { total += try @value(other, named, depth + 1) }
  total
}

fn compare(model: SumField) {
  laid = field_of(model.rules_text(), model.plan_text())
  worked = Sheet.new(laid) catch Circle { cells } {
    steps = cells.map(cell => {
      (Int(laid.owner(cell)), Name.from_name(laid.attribute(cell).name) else panic("an input"))
    })

    for at, (pipe, name) in steps {
      expect model.reads(pipe, name).has(steps[(at + 1) % steps.size])
    }

    return
  }

  for pipe in 0..model.pipe_count() {
    for name in Name.all {
      expected = model.value(pipe, name) else panic("a circle was missed")
      cell = laid.find_cell(pipe, name.name) else panic("every pipe has it")
      expect worked.outcome(cell) is :known(known) and known.written() == "{expected}"
      expect explain.write(worked, cell, :whole_field).text
        .starts_with("{pipe}.{name.name} = {expected}\n")
    }
  }
}

test "a field has the model's figures, or else a real circle" (model: SumField) { compare(model) }

// Random formulas are often circular, so this tries every set that has one addend each.
test "so does a forked field, for all the simplest formulas" {
  choices: List<Addend> = Name.all.flat_map(name => [Addend.here(name), :below(name), :above(name)])
  for first in choices {
    for second in choices {
      for third in choices {
        compare(SumField {
          addends: [(first, none), (second, none), (third, none)],
          joins: [0, 1, 1],
        })
      }
    }
  }
}
