// Why a downstream total has every pipe's share once. There's only proof in this file.
import ./evaluate { Scope }
import ./field { Field }
import ./formula { Expr, Link, Reference }
import ./operations { units_of }
import ./outcome { Outcome }
import ./sheet { Sheet }
import ./tree
import ./value { Value }

// The attribute's number at that pipe, if it has been computed and is one.
pub spec fn figure(field: Field, outcomes: [Outcome?], pipe: Int, name: Str) -> Int? {
  if outcomes.get(try field.cell_of(pipe, name)) is some(some(:known(:number(it)))) {
    it.units
  } else {
    none
  }
}

pub spec fn sum_above(field: Field, outcomes: [Outcome?], pipe: Int, name: Str) -> Int? {
  branches = try field.plan.tree.above.get(pipe)
  if any branch in branches { figure(field, outcomes, branch, name) is none } { return none }
  branches.sum(branch => figure(field, outcomes, branch, name) else 0)
}

// If these are the parts of `SHARE + sum(above.TOTAL)`, returns the two names.
pub spec fn share_and_total(first: Expr, links: [Link]) -> (Text, Text)? {
  :attribute(Reference { place: :here, name: share }) = first else return none
  [Link { operator: :plus, operand: :gather(:sum, :attribute(term), none) }] =
    links else return none
  if term.place == :above { (share, term.name) } else { none }
}

// What such a formula, and each of its parts, has to come to.
pub spec fn adds_up(scope: Scope, expr: Expr, answer: Value) -> Bool {
  match expr {
    :attribute(Reference { place: :here, name }) => answer is not :number(_)
      or figure(scope.field, scope.outcomes, scope.pipe, name) == units_of(answer)
    :attribute(Reference { place: :above, name }) => answer is not :number(_)
      or (scope.branch is some(branch)
        and figure(scope.field, scope.outcomes, branch, name) == units_of(answer))
    :gather(:sum, :attribute(Reference { place: :above, name }), none) =>
      sum_above(scope.field, scope.outcomes, scope.pipe, name) == units_of(answer)
    :chain(first, links) => adds_share(scope, first, links, answer)
    else => true
  }
}

pub spec fn adds_share(scope: Scope, first: Expr, links: [Link], answer: Value) -> Bool {
  (share, total) = share_and_total(first, links) else return true
  figure(scope.field, scope.outcomes, scope.pipe, share) is some(own)
    and sum_above(scope.field, scope.outcomes, scope.pipe, total) is some(received)
    and units_of(answer) == own + received
}

// Whether this pipe's `total` comes from the formula `share + sum(above.total)`.
pub spec fn gathers(field: Field, pipe: Int, share: Str, total: Str) -> Bool {
  field.cell_of(pipe, total) is some(cell)
    and 0 <= cell < field.cell_count()
    and field.formula(Size(cell)) is some(formula)
    and formula.expr is :chain(first, links)
    and share_and_total(first, links) is some(names)
    and names.0 == share
    and names.1 == total
}

// If every pipe has that formula, then a figure at the outlet is the sum of all the shares, and
// none of them is unknown.
pub proof fn outlet_has_each_pipe_once(sheet: Sheet, share: Str, total: Str) {
  require every pipe in 0..sheet.field.pipe_count() { gathers(sheet.field, pipe, share, total) }
  require sheet.figure(sheet.field.plan.tree.outlet, total) is not none

  claim every pipe in 0..sheet.field.pipe_count() { sheet.figure(pipe, share) is not none }
  claim sheet.figure(sheet.field.plan.tree.outlet, total)
    == range_list(0, sheet.field.pipe_count()).sum(pipe => sheet.figure(pipe, share) else 0)

  count = sheet.field.pipe_count()
  prove every pipe in 0..count { is_balanced(sheet, pipe, share, total) } by {
    known_upstream(sheet, share, total, pipe, count)
    balances(sheet, pipe, share, total)
  }

  shares = range_list(0, count).map(pipe => sheet.figure(pipe, share) else 0)
  totals = range_list(0, count).map(pipe => sheet.figure(pipe, total) else 0)
  above = sheet.field.plan.tree.above
  prove every pipe in 0..count {
    above[pipe].sum(branch => totals[branch])
      == above[pipe].sum(branch => sheet.figure(branch, total) else 0)
  }

  tree.outlet_gets_each_share_once(sheet.field.plan.tree, shares, totals)
}

spec fn is_balanced(sheet: Sheet, pipe: Int, share: Str, total: Str) -> Bool {
  branches = sheet.field.plan.tree.above.get(pipe) else return false
  own = sheet.figure(pipe, share) else return false
  (every branch in branches { sheet.figure(branch, total) is not none })
    and sheet.figure(pipe, total)
      == own + branches.sum(branch => sheet.figure(branch, total) else 0)
}

proof fn balances(sheet: Sheet, pipe: Int, share: Str, total: Str) {
  require gathers(sheet.field, pipe, share, total), sheet.figure(pipe, total) is not none
  claim is_balanced(sheet, pipe, share, total)
}

// A total is only known if the totals of all the pipes upstream are.
proof fn known_upstream(sheet: Sheet, share: Str, total: Str, pipe: Int, steps: Int) {
  require every other in 0..sheet.field.pipe_count() { gathers(sheet.field, other, share, total) }
  require steps >= 0,
    sheet.figure(tree.flows_to(sheet.field.plan.tree.below, pipe, steps), total) is not none
  claim sheet.figure(pipe, total) is not none
  decreases steps

  if steps > 0 and sheet.field.plan.tree.below.get(pipe) is some(some(next)) {
    known_upstream(sheet, share, total, next, steps - 1)
    balances(sheet, next, share, total)
    prove sheet.field.plan.tree.above[next].has(Size(pipe))
  }
}
