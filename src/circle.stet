// Shows a circular definition as a path through the field.
import unicode
import ./field { Cell, Field }
import ./schedule { Circle }

pub fn describe(field: Field, circle: Circle) -> Text {
  cells = circle.cells
  var rows = List<List<Text>>()
  for at, cell in cells {
    next = cells[(at + 1) % cells.size]
    formula = field.formula(cell) else panic("only a formula needs other cells")
    rows.push([
      "  {field.cell_name(cell)}",
      "needs {field.cell_name(next)}{direction(field, cell, next)}",
      "line {formula.line}: {field.attribute(cell).name} = {formula.expr.written()}",
    ])
  }

  var pipes = (cells + [cells[0]]).map(cell => field.pipe_name(field.owner(cell)))
  pipes.dedup()
  route = if pipes.size == 1 { "at {pipes[0]}" } else { "through {pipes.join(" -> ")}" }
  "the formulas go round in a circle, {route}\n{unicode.format_table(rows, []).trim_end()}"
}

fn direction(field: Field, cell: Cell, next: Cell) -> Str {
  (pipe, other) = (field.owner(cell), field.owner(next))
  if pipe == other { return "" }
  if field.plan.tree.below[pipe] == other { ", below it" } else { ", above it" }
}
