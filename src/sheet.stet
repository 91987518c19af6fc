// A field with every attribute of every pipe worked out.
import ./evaluate { Scope, Settings, is_computed }
import ./field { Cell, Field }
import ./outcome { Outcome }
import ./schedule
import ./totals

pub type Sheet { pub readonly field: read Field, settings: Settings, outcomes: List<Outcome?> }
  claim @outcomes.size == @field.cell_count()
  claim every cell, outcome in @outcomes {
    outcome is some(computed) and follows(@field, @settings, @outcomes, cell, computed)
  }

// If the cell's formula is a plain total, its outcome agrees with the other cells.
spec fn follows(
  field: Field,
  settings: Settings,
  outcomes: [Outcome?],
  cell: Cell,
  outcome: Outcome,
) -> Bool {
  if cell < field.cell_count()
      and outcome is :known(known)
      and field.formula(cell) is some(formula) {
    totals.adds_up(
      Scope { field, settings, outcomes, pipe: field.owner(cell) },
      formula.expr,
      known,
    )
  }
}

proof fn still_follows(
  field: Field,
  settings: Settings,
  earlier: [Outcome?],
  later: [Outcome?],
  cell: Cell,
  outcome: Outcome,
) {
  about follows(field, settings, earlier, cell, outcome), schedule.grows_into(earlier, later)
  claim if schedule.grows_into(earlier, later)
      and follows(field, settings, earlier, cell, outcome) {
    follows(field, settings, later, cell, outcome)
  }
}

// Fails with a `schedule.Circle` if the formulas have no order.
pub fn Sheet.new(field: Field) -> Sheet {
  // No formula reads a cell before it's computed, and no cell is computed twice.
  claim before evaluate.recall(outcomes, cell) { is_computed(field, outcomes, cell) }
  claim before compute(_, _, cell, outcomes) { not is_computed(field, outcomes, cell) }

  // In a circle, each cell's own formula names the next, and the last one's names the first.
  claim if fails circle {
    circle.cells.size > 0 and every at, cell in circle.cells {
      field.depends_on(cell, circle.cells[(at + 1) % circle.cells.size])
    }
  }

  settings = work_out_settings(field)
  outcomes =
    schedule.work_out<Outcome>(field.needs(), (cell, done) => compute(field, settings, cell, done))
  Sheet { field, settings, outcomes }
}

// A setting only uses those above it, and reads nothing of a pipe, so any pipe will do for it.
fn work_out_settings(field: Field) -> Settings {
  claim before evaluate.recall(outcomes, cell) { is_computed(field, outcomes, cell) }

  var settings: Settings = Map()
  for name, definition in field.rules.library.definitions {
    if definition.parameter_count > 0 { continue }
    outcome = Scope { field, settings, outcomes: [], pipe: 0 }.outcome(definition.body.expr)
    settings[name] = blame_setting(name, outcome)
  }

  settings
}

// A setting's problem is reported at each formula that uses it, so it says where it started.
fn blame_setting(name: Str, take outcome: Outcome) -> Outcome {
  lead = "in the setting"
  :unknown(:problem(reason)) = outcome else return outcome
  if reason.starts_with(lead) { outcome } else { :unknown(:problem("{lead} {name}, {reason}")) }
}

fn compute(field: Field, settings: Settings, cell: Cell, outcomes: [Outcome?]) -> Outcome {
  claim before evaluate.recall(source, wanted) {
    is_computed(field, source, wanted) or any other: Cell {
      field.depends_on(cell, other) and not is_computed(field, outcomes, other)
    }
  }

  claim follows(field, settings, outcomes, cell, result)

  // A cell has the plan's value, or else what its own formula comes to at its own pipe.
  claim if field.given(cell) is some(surveyed) {
    result is :known(known) and known == surveyed
  } else {
    field.attribute(cell).formula is some(own)
      and result == Scope { field, settings, outcomes, pipe: field.owner(cell) }.outcome(own.expr)
  }

  if field.given(cell) is some(given) { return :known(given) }
  formula = field.formula(cell) else panic("a plan gives each input that has no formula")
  Scope { field, settings, outcomes, pipe: field.owner(cell) }.outcome(formula.expr)
}

pub spec fn Sheet.figure(self, pipe: Int, name: Str) -> Int? {
  totals.figure(@field, @outcomes, pipe, name)
}

pub fn Sheet.outcome(self, cell: Cell) -> read Outcome {
  @outcomes[cell] else panic("every cell is computed")
}

pub fn Sheet.scope(self, pipe: Size) -> Scope {
  // Checks and materials are worked out at their own pipe, from this sheet's figures.
  claim result.pipe == pipe and identical(result.field, @field)
  claim identical(result.settings, @settings) and result.outcomes == @outcomes

  Scope { field: @field, settings: @settings, outcomes: @outcomes, pipe }
}
