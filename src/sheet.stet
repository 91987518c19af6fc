// A field with every attribute of every pipe worked out.
import ./evaluate { Outcome, Scope }
import ./field { Cell, Field }
import ./schedule

pub type Sheet { pub readonly field: read Field, outcomes: List<Outcome?> }

// Fails with a `schedule.Circle` if the formulas have no order.
pub fn Sheet.new(field: Field) -> Sheet {
  outcomes = schedule.work_out<Outcome>(field.needs(), (cell, done) => compute(field, cell, done))
  Sheet { field, outcomes }
}

fn compute(field: Field, cell: Cell, outcomes: [Outcome?]) -> Outcome {
  if field.given(cell) is some(given) { return :known(given) }
  formula = field.formula(cell) else panic("a plan gives each input that has no formula")
  Scope { field, outcomes, pipe: field.owner(cell) }.outcome(formula.expr)
}

pub fn Sheet.outcome(self, cell: Cell) -> read Outcome {
  @outcomes[cell] else panic("every cell is computed")
}

pub fn Sheet.scope(self, pipe: Size) -> Scope { Scope { field: @field, outcomes: @outcomes, pipe } }
