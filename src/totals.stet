// Why a downstream total has every pipe's share once. There's only proof in this file.
import ./evaluate { Outcome }
import ./field { Field }

// The attribute's number at that pipe, if it has been computed and is one.
pub spec fn figure(field: Field, outcomes: [Outcome?], pipe: Int, name: Str) -> Int? {
  if outcomes.get(try field.cell_of(pipe, name)) is some(some(:known(:number(it)))) {
    it.units
  } else {
    none
  }
}

pub spec fn sum_above(field: Field, outcomes: [Outcome?], pipe: Int, name: Str) -> Int? {
  branches = try field.plan.tree.above.get(pipe)
  if any branch in branches { figure(field, outcomes, branch, name) is none } { return none }
  branches.sum(branch => figure(field, outcomes, branch, name) else 0)
}
