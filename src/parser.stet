// Reads one formula, by recursive descent.
import ./formula {
  Binding, Builtin, CatalogColumn, Expr, Fact, Formula, Gathering, Link, Operator, Place, Reference,
}
import ./library { Definition, Library }
import ./mistake { Mistake }
import ./number
import ./source { Statement }
import ./value { Value }

const keywords: List<Text> = [
  "if", "then", "else", "and", "or", "not", "yes", "no", "above", "below", "smallest", "where",
]

pub fn is_reserved(name: Str) -> Bool { keywords.has(name) or Fact.from_name(name) is not none }

pub fn is_function(name: Str) -> Bool {
  Builtin.from_name(name) is not none or Gathering.from_name(name) is not none
}

// Where the parser stands with respect to a gathering, such as `sum(…)`.
type Gathered = outside | term_lacks_branch | term_has_branch

type Parser {
  input: Statement,
  library: read Library,
  parameters: [Text]?,  // none unless this is a `let`
  gathered: Gathered = :outside,
  searched: Text? = none,  // the catalog, while reading a lookup's condition
}

// Reads the rest of a statement as a formula. Pass `parameters` if it's for a `let`.
pub fn parse(take input: Statement, library: Library, parameters: [Text]? = none) -> Formula {
  line = input.first_line()
  var parser = Parser { input, library, parameters }
  expr = parser.expression() catch TooDeep {} {
    fail Mistake { line, message: "this formula is nested too deeply" }
  }

  parser.input.need_end()
  Formula.new(expr, line)
}

fn Parser.expression(edit self) -> Expr { @bound_by(:either) }

// Reads a formula whose operators bind at least this tightly. All nesting comes through here.
fn Parser.bound_by(edit self, binding: Binding) -> Expr {
  max_depth 1000

  if binding == :comparing and @input.eat("not") { return :opposite(@bound_by(:comparing)) }
  if binding == :raising and @input.eat("-") { return :negative(@bound_by(:raising)) }

  first = @operand(binding)
  var links = List<Link>()
  while Operator.all.first_where(it => it.binding == binding and @input.sees(it.symbol))
      is some(operator) {
    @input.need(operator.symbol)
    if binding == :comparing and not links.is_empty() {
      fail @input.mistake("two comparisons have to be joined by `and`")
    }

    // Powers group from the right, as on paper.
    operand = if binding == :raising { @bound_by(:raising) } else { @operand(binding) }
    links.push(Link { operator, operand })
  }

  if @input.sees("=") { fail @input.mistake("write `==` to compare two things") }
  if links.is_empty() { first } else { :chain(first, links) }
}

fn Parser.operand(edit self, binding: Binding) -> Expr {
  if Binding.all.get(Int(binding) + 1) is some(tighter) { @bound_by(tighter) } else { @primary() }
}

fn Parser.primary(edit self) -> Expr {
  if @input.eat_kind(:number) is some(digits) { return @number_literal(digits) }
  if @input.eat_kind(:quoted) is some(text) { return text_literal(text) }
  if @input.eat("yes") { return :literal(:truth(true), "yes") }
  if @input.eat("no") { return :literal(:truth(false), "no") }
  if @input.eat("if") { return @choice() }
  if @input.eat("smallest") { return @lookup() }
  if @input.eat("below") { return @neighbor(:below) }
  if @input.eat("above") { return @neighbor(:above) }
  if @input.eat("(") {
    inner = @expression()
    @input.need(")")
    return :group(inner)
  }

  if keywords.any(keyword => @input.sees(keyword)) { fail @input.expected("a value") }
  name = @input.need_word("a value")
  if @parameters is some(names) and names.find(name) is some(position) {
    return :parameter(name, position)
  }

  if @library.definitions.get(name) is some(definition) { return @use_definition(name, definition) }
  if @library.catalogs.has(name) { return @catalog_entry(name) }
  if @input.eat("(") { @call(name) } else { @reference(:here, name) }
}

fn Parser.number_literal(self, digits: Str) -> Expr {
  if @input.thousands_ahead() is some(rest) {
    fail @input.mistake(
      "{digits}{rest} could be one number or two, so leave out the comma, or put a space after it"
    )
  }

  figure = number.read(digits) else fail @input.mistake("{digits} is too large")
  :literal(:number(figure), digits)
}

fn text_literal(text: Str) -> Expr {
  literal = Value.text(text)
  :literal(literal, literal.written())
}

fn Parser.choice(edit self) -> Expr {
  condition = @expression()
  @input.need("then")
  chosen = @expression()
  @input.need("else")
  :choice(condition, chosen, @expression())
}

fn Parser.neighbor(edit self, place: Place) -> Expr {
  @input.need(".")
  name = @input.need_word("an attribute's name")
  if place == :above {
    if @gathered == :outside {
      fail @input.mistake(
        "a pipe may have several branches, so gather them, as in sum(above.{name})"
      )
    }

    @gathered = :term_has_branch
  }

  @reference(place, name)
}

fn Parser.reference(edit self, place: Place, name: Str) -> Expr {
  if @parameters is not none {
    fail @input.mistake(
      "a `let` only knows its parameters and the `let`s above it, and not {place.prefix}{name}"
    )
  }

  if Fact.from_name(name) is some(fact) { return :fact(place, fact) }
  :attribute(Reference { place, name })
}

fn Parser.call(edit self, name: Str) -> Expr {
  if Gathering.from_name(name) is some(gathering) { return @gather(gathering) }
  builtin = Builtin.from_name(name) else fail @input.mistake("there's no function called {name}")
  arguments = @arguments()
  if builtin is :min | :max {
    if arguments.size < 2 { fail @input.mistake("{name} takes two or more values") }
  } else if arguments.size != 1 {
    fail @input.mistake("{name} takes 1 value")
  }

  :builtin(builtin, arguments)
}

fn Parser.use_definition(edit self, name: Str, definition: Definition) -> Expr {
  arguments: List<Expr> = if @input.eat("(") { @arguments() } else { [] }
  if arguments.size != definition.parameter_count {
    fail @input.mistake("{name} takes {definition.parameter_count.with_noun("value", "values")}")
  }

  if arguments.is_empty() { :setting(name) } else { :call(name, arguments) }
}

fn Parser.arguments(edit self) -> List<Expr> {
  var arguments: List<Expr> = [@expression()]
  while @input.eat(",") { arguments.push(@expression()) }
  @input.need(")")
  arguments
}

// A gathering inside another would count each branch once for every branch, so it's refused.
fn Parser.gather(edit self, gathering: Gathering) -> Expr {
  if @gathered != :outside {
    fail @input.mistake(
      "{gathering.name}(…) is inside another gathering, so give it a name of its own"
    )
  }

  @gathered = :term_lacks_branch
  term = @expression()
  if @gathered == :term_lacks_branch {
    fail @input.mistake("{gathering.name}(…) gathers from the branches, so it needs an above.NAME")
  }

  @gathered = :outside
  extra: Expr? = if gathering is :highest | :lowest and @input.eat(",") {
    @expression()
  } else {
    none
  }

  @input.need(")")
  :gather(gathering, term, extra)
}

fn Parser.lookup(edit self) -> Expr {
  if @searched is not none {
    fail @input.mistake("this lookup is inside another, so give it a name of its own")
  }

  name = @input.need_word("a catalog's name")
  if not @library.catalogs.has(name) { fail @input.mistake("there's no catalog called {name}") }
  @input.need("where")
  @searched = name
  condition = @expression()
  @searched = none
  :lookup(name, condition)
}

fn Parser.catalog_entry(edit self, catalog: Str) -> Expr {
  if @input.eat("[") {
    size = @expression()
    @input.need("]")
    return :listed(@column(catalog), size)
  }

  if @searched is some(name) and name == catalog { return :candidate(@column(catalog)) }
  fail @input.mistake("outside of `smallest {catalog}`, say which size, as in {catalog}[size]")
}

fn Parser.column(edit self, catalog: Str) -> CatalogColumn {
  @input.need(".")
  name = @input.need_word("a column's name")
  position = @library.catalog(catalog).columns.find(name)
    else fail @input.mistake("{catalog} has no column called {name}")
  CatalogColumn { catalog, name, position }
}
