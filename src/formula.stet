// A formula as a tree, and how to write it out again.
import ./value { Value }

pub type Formula {
  pub readonly expr: Expr,
  pub readonly reads: List<Reference>,
  pub readonly line: Int,
}
  claim every reference: Reference { @reads.has(reference) == @expr.names(reference) }

pub fn Formula.new(take expr: Expr, line: Int) -> Formula {
  var reads = List<Reference>()
  expr.list_reads(edit reads)
  Formula { expr, reads, line }
}

pub data Reference { place: Place, name: Text }

// Which pipe a name belongs to. Inside a gathering, `above` is each branch in turn.
pub table Place | prefix: Str {
  here          | ""
  below         | "below."
  above         | "above."
}

pub type Expr =
  | literal(Value, spelling: Text)
  | attribute(Reference)
  | fact(Place, Fact)
  | group(Expr)
  | negative(Expr)
  | opposite(Expr)
  | chain(Expr, List<Link>)  // Its operators bind equally, and apply from left to right.
  | choice(condition: Expr, chosen: Expr, otherwise: Expr)
  | builtin(Builtin, List<Expr>)
  | setting(name: Text)           // a `let` with no parameters
  | call(name: Text, List<Expr>)  // any other `let`, with its arguments
  | parameter(name: Text, position: Size)
  | gather(Gathering, term: Expr, extra: Expr?)
  | lookup(catalog: Text, condition: Expr)  // smallest tile where …
  | candidate(CatalogColumn)                // tile.bore, of the row that a lookup is trying
  | listed(CatalogColumn, size: Expr)       // tile[size].bore

pub data CatalogColumn { catalog: Text, name: Text, position: Size }

pub data Link { operator: Operator, operand: Expr }

// What every pipe knows about itself from the plan.
pub type Fact = pipe | kind | branches | at_outlet

// From the loosest to the tightest.
pub type Binding = either | both | comparing | adding | multiplying | raising

pub table Operator | symbol: Str | binding: Binding {
  either           | "or"        | :either
  both             | "and"       | :both
  equal            | "=="        | :comparing
  unequal          | "!="        | :comparing
  less             | "<"         | :comparing
  at_most          | "<="        | :comparing
  greater          | ">"         | :comparing
  at_least         | ">="        | :comparing
  plus             | "+"         | :adding
  minus            | "-"         | :adding
  times            | "*"         | :multiplying
  divide           | "/"         | :multiplying
  power            | "^"         | :raising
}

pub type Builtin = min | max | abs | sqrt | round | floor | ceil

// The ways to combine one term from each branch above.
pub type Gathering = sum | count | highest | lowest | any | all

// Whether the attribute stands anywhere in the formula, whichever way its `if`s go.
pub spec fn Expr.names(self, reference: Reference) -> Bool {
  match self {
    :attribute(named) => named == reference
    :literal(_, _) | :fact(_, _) | :setting(_) | :parameter(_, _) | :candidate(_) => false
    :group(inner) | :negative(inner) | :opposite(inner) | :lookup(_, inner) | :listed(_, inner) =>
      inner.names(reference)
    :chain(first, links) => first.names(reference)
      or any link in links { link.operand.names(reference) }
    :choice(condition, chosen, otherwise) =>
      condition.names(reference) or chosen.names(reference) or otherwise.names(reference)
    :builtin(_, arguments) | :call(_, arguments) => any argument in arguments {
      argument.names(reference)
    }
    :gather(_, term, extra) =>
      term.names(reference) or (extra is some(more) and more.names(reference))
  }
}

fn Expr.list_reads(self, edit reads: List<Reference>) {
  claim every reference: Reference {
    reads.has(reference) == ((old reads).has(reference) or @names(reference))
  }

  if self is :attribute(reference) { reads.push_unique(reference) }
  parts = @parts()
  spec before = reads
  for at, part in parts {
    invariant every reference: Reference {
      reads.has(reference)
        == (before.has(reference) or any done in 0..at { parts[done].names(reference) })
    }

    part.list_reads(edit reads)
  }
}

// The formulas that stand directly inside this one.
pub fn Expr.parts(self) -> List<read Expr> {
  claim every reference: Reference {
    @names(reference)
      == ((self is :attribute(named) and named == reference)
        or any part in result { part.names(reference) })
  }

  match self {
    :literal(_, _)
      | :attribute(_)
      | :fact(_, _)
      | :setting(_)
      | :parameter(_, _)
      | :candidate(_) => []
    :group(inner) | :negative(inner) | :opposite(inner) | :lookup(_, inner) | :listed(_, inner) => [
      inner,
    ]
    :chain(first, links) => {
      var parts: List<read Expr> = [first]
      for link in links { parts.push(link.operand) }
      parts
    }
    :choice(condition, chosen, otherwise) => [condition, chosen, otherwise]
    :builtin(_, arguments) | :call(_, arguments) => {
      var parts = List<read Expr>()
      for argument in arguments { parts.push(argument) }
      parts
    }
    :gather(_, term, extra) => if extra is some(more) { [term, more] } else { [term] }
  }
}

pub fn Reference.written(self) -> Text { "{@place.prefix}{@name}" }

pub fn Expr.written(self) -> Text { @written_with(_ => none) }

// Writes the formula out, with any part that `substitute` has a text for replaced by that.
pub fn Expr.written_with(self, substitute: fn(Expr) -> Text?) -> Text {
  if substitute(self) is some(text) { return text }

  match self {
    :literal(_, spelling) => spelling
    :attribute(reference) => reference.written()
    :fact(place, fact) => "{place.prefix}{fact.name}"
    :group(inner) => "({inner.written_with(substitute)})"
    :negative(inner) => "-{inner.written_with(substitute)}"
    :opposite(inner) => "not {inner.written_with(substitute)}"
    :chain(first, links) => {
      var text = first.written_with(substitute)
      for link in links {
        text.add(" {link.operator.symbol} {link.operand.written_with(substitute)}")
      }

      text
    }
    :choice(condition, chosen, otherwise) => {
      start = "if {condition.written_with(substitute)} then {chosen.written_with(substitute)}"
      "{start} else {otherwise.written_with(substitute)}"
    }
    :builtin(builtin, arguments) => written_call(builtin.name, arguments, substitute)
    :call(name, arguments) => written_call(name, arguments, substitute)
    :setting(name) | :parameter(name, _) => name
    :gather(gathering, term, extra) => {
      rest = if extra is some(more) { ", {more.written_with(substitute)}" } else { "" }
      "{gathering.name}({term.written_with(substitute)}{rest})"
    }
    :lookup(catalog, condition) => "smallest {catalog} where {condition.written_with(substitute)}"
    :candidate(column) => "{column.catalog}.{column.name}"
    :listed(column, size) => "{column.catalog}[{size.written_with(substitute)}].{column.name}"
  }
}

fn written_call(name: Str, arguments: [Expr], substitute: fn(Expr) -> Text?) -> Text {
  "{name}({arguments.map(argument => argument.written_with(substitute)).join(", ")})"
}
