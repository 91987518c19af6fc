// Works out one formula at one pipe. Attributes and settings are only looked up here, and never
// computed.
import ./catalog { Catalog, Row }
import ./field { Cell, Field }
import ./formula { CatalogColumn, Expr, Fact, Gathering, Link, Place, Reference }
import ./lookup { pick_size }
import ./number { Number }
import ./operations { apply, apply_builtin, can_gather, combine, is_fair, is_gathered, units_of }
import ./outcome { Fault, Outcome, as_number, as_truth }
import ./totals { adds_share, adds_up, sum_above }
import ./tree
import ./value { Value }

pub type Settings = Map<Text, Outcome>

pub data Scope {
  field: read Field,
  settings: read Settings,
  outcomes: [Outcome?],
  pipe: Size,
  branch: Size? = none,         // what `above` stands for
  candidate: read Row? = none,  // the row that a lookup is trying
  arguments: [Value] = [],      // those of the `let` that is being worked out
}

pub spec fn is_computed(field: Field, outcomes: [Outcome?], cell: Int) -> Bool {
  cell < field.cell_count() and outcomes.get(cell) is some(some(_))
}

// Whether all that the formula names has been computed. Each function here that recurses claims
// that this is enough: it then reads no cell too early.
pub spec fn Scope.is_ready(self, expr: Expr) -> Bool {
  (if @branch is some(branch) { @field.is_at(@pipe, :above, branch) })
    and every reference: Reference {
      if expr.names(reference) { @can_read(reference) }
    }
}

spec fn Scope.can_read(self, reference: Reference) -> Bool {
  every cell: Cell {
    if @field.refers_to(@pipe, reference, cell) { is_computed(@field, @outcomes, cell) }
  }
}

// The value that a name stands for here, if there's such a cell and it's known.
spec fn Scope.named(self, reference: Reference) -> Value? {
  pipe = match reference.place {
    :here => @pipe
    :below => try try @field.plan.tree.below.get(@pipe)
    :above => try @branch
  }

  outcome = @outcomes.get(try @field.cell_of(pipe, reference.name))
  if outcome is some(some(:known(known))) { known } else { none }
}

pub fn Scope.outcome(self, expr: Expr) -> Outcome {
  claim before recall(outcomes, cell) { is_computed(@field, outcomes, cell) or not @is_ready(expr) }
  claim if result is :known(known) { adds_up(self, expr, known) }
  claim match result {
    :known(known) => @value(expr) == known
    :unknown(fault) => @value(expr) fails cause and cause == fault
  }

  :known(@value(expr)) catch fault { :unknown(fault) }
}

pub fn Scope.value(self, expr: Expr) -> Value fails Fault {
  claim before recall(outcomes, cell) { is_computed(@field, outcomes, cell) or not @is_ready(expr) }
  claim if expr is :gather(gathering, term, extra) {
    if succeeds {
      result == @gather(gathering, term, extra)
    } else {
      @gather(gathering, term, extra) fails _
    }
  }

  claim if expr is :lookup(name, condition) {
    if succeeds {
      result == :number(@lookup(@catalog(name), condition))
    } else {
      @lookup(@catalog(name), condition) fails _
    }
  }

  claim if expr is :candidate(column) {
    succeeds
      and @candidate is some(row)
      and row.cells.get(column.position) is some(cell)
      and result == cell
  }

  // `below.depth` is the depth of the pipe below, and has no answer unless that's known.
  claim if expr is :attribute(reference) {
    if @named(reference) is some(known) { succeeds and result == known } else { fails }
  }

  claim if expr is :listed(column, size) and succeeds {
    @number(size) returns wanted
      and @field.rules.library.catalogs.get(column.catalog) is some(listing)
      and any row in listing.rows {
        row.size.is_same(wanted) and row.cells.get(column.position) is some(cell) and result == cell
      }
  }

  // A call comes to what the function's formula does, for the values of its arguments.
  claim if expr is :call(name, arguments) {
    every values: List<Value> {
      if values.size == arguments.size and every at, argument in arguments {
        @value(argument) returns found and values[at] == found
      } {
        if succeeds {
          Scope { ..self, arguments: values }.value(@body(name)) returns answer and result == answer
        } else {
          Scope { ..self, arguments: values }.value(@body(name)) fails _
        }
      }
    }
  }

  claim if expr is :chain(first, links) and succeeds { result == @chain(first, links) }
  claim if succeeds { adds_up(self, expr, result) }

  match expr {
    :literal(literal, _) => literal
    :attribute(reference) => @attribute(reference)
    :fact(place, fact) => @fact(@pipe_at(place), fact)
    :group(inner) => @value(inner)
    :negative(inner) => :number(@number(inner).negated())
    :opposite(inner) => :truth(not @truth(inner))
    :chain(first, links) => @chain(first, links)
    :choice(condition, chosen, otherwise) => if @truth(condition) {
      @value(chosen)
    } else {
      @value(otherwise)
    }
    :builtin(builtin, arguments) =>
      :number(apply_builtin(builtin, arguments.map(it => @number(it))))
    :setting(name) => @setting(name)
    :call(name, arguments) => {
      values = arguments.map(it => @value(it))
      Scope { ..self, arguments: values }.value(@body(name))
    }
    :parameter(_, position) => @arguments[position]
    :gather(gathering, term, extra) => @gather(gathering, term, extra)
    :lookup(name, condition) => :number(@lookup(@catalog(name), condition))
    :candidate(column) =>
      (@candidate else panic("the parser only allows this in a lookup")).cells[column.position]
    :listed(column, size) => @listed(column, @number(size))
  } catch number.Undefined(undefined) {
    fail Fault.problem(undefined.message)
  }
}

pub fn Scope.number(self, expr: Expr) -> Number {
  claim before recall(outcomes, cell) { is_computed(@field, outcomes, cell) or not @is_ready(expr) }

  claim if succeeds {
    @value(expr) == :number(result)
  } else if @value(expr) returns other {
    other is not :number(_)
  }

  as_number(@value(expr))
}

pub fn Scope.truth(self, expr: Expr) -> Bool {
  claim before recall(outcomes, cell) { is_computed(@field, outcomes, cell) or not @is_ready(expr) }

  as_truth(@value(expr))
}

pub fn Scope.branches(self) -> [Size] {
  claim tree.lists_branches(result, @field.plan.tree.below, @pipe)

  @field.plan.tree.above[@pipe]
}

pub fn Scope.catalog(self, name: Str) -> read Catalog { @field.rules.library.catalog(name) }

pub fn Scope.body(self, name: Str) -> read Expr { @field.rules.library.definition(name).body.expr }

fn Scope.pipe_at(self, place: Place) -> Size {
  match place {
    :here => @pipe
    :below =>
      @field.plan.tree.below[@pipe] else fail Fault.problem("there's no pipe below the outlet")
    :above => @branch else panic("the parser only allows `above` in a gathering")
  }
}

fn Scope.attribute(self, reference: Reference) -> Value {
  pipe = @pipe_at(reference.place)
  cell = @field.find_cell(pipe, reference.name) else fail Fault.problem(
    "{@field.pipe_name(pipe)} is of the kind {@field.kind(pipe).name}, which has no {reference.name}"
  )
  recall(@outcomes, cell)
}

// This is the only place where a formula reads a cell.
fn recall(outcomes: [Outcome?], cell: Cell) -> Value {
  // A figure that couldn't be worked out is never read as one that could.
  claim succeeds == (outcomes.get(cell) is some(some(:known(_))))
  claim if succeeds { outcomes[cell] is some(:known(known)) and result == known }

  match outcomes[cell] else panic("a cell is computed before those that read it") {
    :known(known) => known
    :unknown(:problem(_)) => fail Fault.blocked(cell)
    :unknown(:blocked(cause)) => fail Fault.blocked(cause)
  }
}

fn Scope.setting(self, name: Str) -> Value {
  match @settings.get(name) else panic("a setting is worked out before all that can use it") {
    :known(known) => known
    :unknown(fault) => fail fault
  }
}

fn Scope.fact(self, pipe: Size, fact: Fact) -> Value {
  match fact {
    :pipe => :text(@field.pipe_name(pipe))
    :kind => :text(@field.kind(pipe).name)
    :branches => :number(number.whole(@field.plan.tree.above[pipe].size))
    :at_outlet => :truth(pipe == @field.plan.tree.outlet)
  }
}

fn Scope.gather(self, gathering: Gathering, term: Expr, extra: Expr?) -> Value {
  claim before recall(outcomes, cell) {
    is_computed(@field, outcomes, cell)
      or not (@is_ready(term) and if extra is some(more) { @is_ready(more) })
  }

  // No branch is passed over because its term has no answer.
  claim if succeeds {
    (every branch in @branches() { Scope { ..self, branch }.value(term) returns _ })
      and if extra is some(more) { @value(more) returns _ }
  }

  // It goes by one term for each branch, worked out for that branch, and then just the extra one.
  claim every terms: List<Value> {
    if terms.size == @branches().size + (if extra is none { 0 } else { 1 })
        and (every at, branch in @branches() {
          Scope { ..self, branch }.value(term) returns found and terms[at] == found
        })
        and (if extra is some(more) {
          @value(more) returns last and terms[terms.size - 1] == last
        }) {
      if succeeds {
        is_gathered(result, gathering, terms)
      } else {
        not can_gather(gathering, terms)
      }
    }
  }

  claim if succeeds
      and gathering == :sum
      and extra is none
      and term is :attribute(Reference { place: :above, name }) {
    sum_above(@field, @outcomes, @pipe, name) == units_of(result)
  }

  var terms = @branches().map(branch => Scope { ..self, branch }.value(term))
  if extra is some(more) { terms.push(@value(more)) }
  combine(gathering, terms)
}

fn Scope.lookup(self, listing: Catalog, condition: Expr) -> Number {
  claim before recall(outcomes, cell) {
    is_computed(@field, outcomes, cell) or not @is_ready(condition)
  }

  // The size is that of a row at which the condition is yes, and at every smaller one it's no.
  claim if succeeds {
    (any row in listing.rows {
      row.size == result
        and Scope { ..self, candidate: row }.outcome(condition) is :known(:truth(true))
    })
      and every row in listing.rows {
        if row.size.units < result.units {
          Scope { ..self, candidate: row }.outcome(condition) is :known(:truth(false))
        }
      }
  }

  // If the condition is yes or no at every row, it fails just when they're all no.
  claim if every row in listing.rows {
    Scope { ..self, candidate: row }.outcome(condition) is :known(:truth(_))
  } {
    fails == every row in listing.rows {
      Scope { ..self, candidate: row }.outcome(condition) is :known(:truth(false))
    }
  }

  pick_size(listing, listing.rows.map(row => Scope { ..self, candidate: row }.outcome(condition)))
}

fn Scope.listed(self, column: CatalogColumn, size: Number) -> Value {
  row = @catalog(column.catalog).row_of_size(size)
    else fail Fault.problem("{column.catalog} doesn't list the size {size.trimmed()}")
  row.cells[column.position]
}

// `and` and `or` stop as soon as their answer is settled, so the left side can guard the right.
fn Scope.chain(self, first: Expr, links: [Link]) -> Value {
  claim before recall(outcomes, cell) {
    is_computed(@field, outcomes, cell)
      or not (@is_ready(first) and every link in links { @is_ready(link.operand) })
  }

  claim if succeeds { adds_share(self, first, links, result) }
  claim if succeeds and links is [link] and link.operator.binding == :comparing {
    @value(first) returns left
      and @value(link.operand) returns right
      and is_fair(link.operator, left, right, result)
  }

  var so_far = @value(first)
  for at, link in links {
    invariant if at == 0 {
      adds_up(self, first, so_far)
    } else {
      adds_share(self, first, links, so_far)
    }

    invariant if at == 0 { @value(first) returns left and so_far == left }
    invariant if at == 1 and links[0].operator.binding == :comparing {
      @value(first) returns left
        and @value(links[0].operand) returns right
        and is_fair(links[0].operator, left, right, so_far)
    }

    if link.operator == :either and as_truth(so_far) { return so_far }
    if link.operator == :both and not as_truth(so_far) { return so_far }
    so_far = apply(link.operator, so_far, @value(link.operand))
  }

  so_far
}
