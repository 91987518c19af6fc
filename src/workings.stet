// Shows how a figure came about, as it would be set out by hand.
//
// Attributes are read from the sheet. Only the arithmetic inside the formulas that are shown is
// done again, to show its parts.
import ./evaluate { Scope }
import ./field { Cell }
import ./formula { Expr, Formula }
import ./lookup
import ./outcome { Outcome }
import ./sheet { Sheet }
import ./value { Value }

// How far to follow what a formula reads.
pub type Reach = this_pipe | whole_field

const line_width = 100
const max_opened_calls = 3  // one inside another

// Where a formula stands in the workings.
type Position {
  indent: Size = 2,
  opened_calls: Size = 0,  // how many it's inside
  is_size_tried: Bool = false,
}

fn Position.for_call(self) -> Position {
  Position { indent: @indent + 2, opened_calls: @opened_calls + 1 }
}

fn Position.for_size(self) -> Position {
  Position { ..self, indent: @indent + 2, is_size_tried: true }
}

pub fn of_cell(sheet: Sheet, cell: Cell, reach: Reach) -> Text {
  trace_back(sheet, sheet.field.owner(cell), [cell], reach)
}

// For a formula that isn't an attribute's, such as a check.
pub fn of_formula(sheet: Sheet, pipe: Size, formula: Formula) -> Text {
  scope = sheet.scope(pipe)
  set_out(scope, Position {}, "", formula.expr, scope.outcome(formula.expr))
    + trace_back(sheet, pipe, sheet.field.cells_read(pipe, formula), :this_pipe)
}

// Sets out these cells, and then those that they read, nearest first and each once.
fn trace_back(sheet: Sheet, pipe: Size, starts: [Cell], reach: Reach) -> Text {
  field = sheet.field
  var text = "", from_plan = List<Text>(), from_others = List<Text>()
  var seen = Set.of(starts), waiting = Deque<Cell>()
  for cell in seen { waiting.push_back(cell) }
  while waiting.pop_front() is some(cell) {
    owner = field.owner(cell)
    name: Text = if owner == pipe { field.attribute(cell).name } else { field.cell_name(cell) }
    outcome = sheet.outcome(cell)
    if owner != pipe and reach == :this_pipe {
      from_others.push("{name} = {figure(outcome)}")
    } else if field.formula(cell) is some(formula) {
      text.add(set_out(sheet.scope(owner), Position {}, "{name} = ", formula.expr, outcome))
      for needed in field.cells_read(owner, formula) {
        if not seen.has(needed) { waiting.push_back(needed) }
        seen.add(needed)
      }
    } else {
      from_plan.push("{name} = {figure(outcome)}")
    }
  }

  text + listing("from the plan", from_plan) + listing("from other pipes", from_others)
}

fn listing(title: Str, items: [Text]) -> Text {
  if items.is_empty() { "" } else { "  {title}: {items.join(", ")}\n" }
}

// Writes the formula, the same with figures, and the result, with its calls and lookups under it.
fn set_out(scope: Scope, at: Position, heading: Str, expr: Expr, outcome: Outcome) -> Text {
  var details = ""
  steps = [expr.written()] + steps_of(scope, at, expr, edit details) + [figure(outcome)]
  lay_out(at, heading, steps, link: if is_comparison(expr) { "->" } else { "=" }) + details
}

// The steps take a line each if they don't fit on one.
fn lay_out(at: Position, heading: Str, take steps: List<Text>, link: Str) -> Text {
  steps.dedup()
  lead = " ".repeat(at.indent) + heading
  one_line = "{lead}{steps.join(" {link} ")}"
  if one_line.char_count() <= line_width { return "{one_line}\n" }
  indent = " ".repeat(max(lead.char_count() - 2, 4))
  "{lead}{steps.join("\n{indent}{link} ")}\n"
}

// Returns the formula with its figures put in, and then with each side of a comparison worked out.
// Its opened calls, and the sizes that its lookups tried, are added to `details`.
fn steps_of(scope: Scope, at: Position, expr: Expr, edit details: Text) -> List<Text> {
  var steps: List<Text> = [with_figures(scope, at, expr, edit details)]
  if is_comparison(expr) {
    steps.push(expr.written_with(part => if is_comparison(part) {
      none
    } else {
      figure(scope.outcome(part))
    }))
  }

  steps
}

fn is_comparison(expr: Expr) -> Bool {
  match expr {
    :chain(_, links) => links[0].operator.binding is :either | :both | :comparing
    :group(inner) | :opposite(inner) => is_comparison(inner)
    else => false
  }
}

fn with_figures(scope: Scope, at: Position, expr: Expr, edit details: Text) -> Text {
  expr.written_with(part => match part {
    :attribute(_) | :fact(_, _) | :candidate(_) | :setting(_) | :parameter(_, _) =>
      operand(scope.outcome(part))
    :call(name, arguments) => {
      shown = arguments.map(argument => with_figures(scope, at, argument, edit details))
      if open_call(scope, at, name, arguments) is some(opened) {
        details.add(set_out_call(scope, at.for_call(), name, opened))
      }

      "{name}({shown.join(", ")})"
    }
    :listed(_, size) => {
      _ = with_figures(scope, at, size, edit details)
      operand(scope.outcome(part))
    }
    :lookup(catalog, condition) => {
      details.add(sizes_tried(scope, at.for_size(), catalog, condition))
      operand(scope.outcome(part))
    }
    :gather(gathering, term, extra) => {
      var terms = scope.branches().map(branch => {
        "{scope.field.pipe_name(branch)}: {figure(Scope { ..scope, branch }.outcome(term))}"
      })

      if terms.is_empty() { terms.push("no branches") }
      if extra is some(more) { terms.push(with_figures(scope, at, more, edit details)) }
      "{gathering.name}({terms.join(", ")})"
    }
    :choice(condition, chosen, otherwise) => {
      :known(:truth(is_chosen)) = scope.outcome(condition) else return none
      start = "if {with_figures(scope, at, condition, edit details)} then"
      taken = with_figures(scope, at, if is_chosen { chosen } else { otherwise }, edit details)
      if is_chosen { "{start} {taken} else ..." } else { "{start} ... else {taken}" }
    }
    else => none
  })
}

// A call's unrounded arguments, and what the function's formula comes to with them.
type Opened { values: List<Value>, outcome: Outcome }

// Returns none if a call that stands at `at` stays shut.
fn open_call(scope: Scope, at: Position, name: Text, arguments: List<Expr>) -> Opened? {
  // An opened call has the very answer that it has in its formula, or none if it has none there.
  claim if result is some(opened) {
    if scope.value(:call(name, arguments)) returns answer {
      opened.outcome is :known(known) and known == answer
    }
  }

  claim if result is some(opened) {
    if scope.value(:call(name, arguments)) fails _ { opened.outcome is :unknown(_) }
  }

  // No figure is rounded, or made up for an argument that has no answer.
  claim if result is some(opened) {
    opened.values.size == arguments.size and every index, argument in arguments {
      scope.value(argument) returns found and opened.values[index] == found
    }
  }

  if at.opened_calls >= max_opened_calls { return none }
  values = arguments.map(argument => scope.value(argument)) catch _ { return none }
  outcome = Scope { ..scope, arguments: values }.outcome(scope.body(name))
  if at.is_size_tried and outcome is :known(:number(_)) { return none }
  Opened { values, outcome }
}

fn set_out_call(scope: Scope, at: Position, name: Str, opened: Opened) -> Text {
  heading = "{name}({opened.values.map(it => it.written()).join(", ")}): "
  inside = Scope { ..scope, arguments: opened.values }
  set_out(inside, at, heading, scope.body(name), opened.outcome)
}

// Shows the sizes from the smallest up, as far as the first that isn't ruled out.
fn sizes_tried(scope: Scope, at: Position, catalog: Str, condition: Expr) -> Text {
  var text = ""
  for row in scope.catalog(catalog).rows.sorted_by(it => it.size.units) {
    trial = Scope { ..scope, candidate: row }
    outcome = trial.outcome(condition)
    var details = ""
    steps = steps_of(trial, at, condition, edit details) + [figure(outcome)]
    text.add(lay_out(at, "{catalog} {row.size.trimmed()}: ", steps, link: "->") + details)
    if not lookup.rules_out(outcome) { break }
  }

  text
}

fn figure(outcome: Outcome) -> Text {
  if outcome is :known(known) { known.written() } else { "?" }
}

// A negative figure gets brackets, or a square of it would read as -2 ^ 2.
fn operand(outcome: Outcome) -> Text {
  text = figure(outcome)
  if text.starts_with("-") { "({text})" } else { text }
}
