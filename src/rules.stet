// The contractor's rules file: the kinds of pipe, and the formulas for each.
import ./catalog
import ./characters { trim_spaces }
import ./effort { Effort }
import ./formula { Formula }
import ./library { Definition, Library }
import ./mistake { Mistake }
import ./number { Places }
import ./parser
import ./source { Block, Statement }

pub data Rules { library: Library, kinds: List<Kind> = [], columns: List<Column> = [] }

pub data Kind {
  name: Text,
  attributes: List<Attribute> = [],
  slots: Map<Text, Size> = Map(),      // where each name is in `attributes`
  checks: Map<Text, Formula> = Map(),  // by title
  materials: Map<MaterialKey, Material> = Map(),
}

// An attribute comes from the plan, from a formula, or from a formula if the plan leaves it blank.
pub data Attribute { name: Text, input: InputType?, formula: Formula? }
  where input is not none or formula is not none

pub type InputType = number | text

// A `material` line. Its name is like "{size} mm tile", and its label is what that comes to at one
// pipe, such as "100 mm tile".
pub data Material {
  name: Text,           // without the spaces that don't count
  written_name: Text,   // with them, for messages
  pieces: List<Piece>,  // the name, split at the formulas in its braces
  unit: Text,
  quantity: Formula,
  rank: Size = 0,  // for the order of the bill, which is set once all the kinds are read
}

// A kind has one material for each name and unit.
pub data MaterialKey { name: Text, unit: Text }

fn Material.key(self) -> MaterialKey { MaterialKey { name: @name, unit: @unit } }

pub type Piece = words(Text) | formula(Formula)

// A column of the printed table.
pub data Column { name: Text, places: Places? = none }

pub fn read(text: Str) -> Rules {
  blocks = source.blocks(text)
  var rules = Rules { library: read_library(blocks) }, parents = Set<Text>()
  for block in blocks {
    if block.keyword() == "kind" { rules.add_kind(block, edit parents) }
  }

  if rules.kinds.is_empty() {
    fail Mistake { line: 1, message: "no kind of pipe is defined" }
  }

  rules.rank_materials()
  for kind in rules.kinds { rules.check_names(kind, parents.has(kind.name)) }
  for block in blocks {
    if block.keyword() == "show" { rules.add_columns(block.joined()) }
  }

  if rules.columns.is_empty() {
    names = Set.of(rules.kinds.flat_map(kind => kind.slots.keys()))
    rules.columns = names.keys().map(name => Column { name })
  }

  rules
}

fn read_library(blocks: [Block]) -> Library {
  var known = Library {}
  for block in blocks {
    var heading = block.heading()
    if heading.eat("catalog") {
      name = read_library_name(edit heading, known)
      known.catalogs[name] = catalog.read(block)
    } else if block.keyword() is not "kind" | "let" | "show" {
      fail heading.expected("`kind`, `catalog`, `let` or `show`")
    }
  }

  for block in blocks {
    if block.keyword() == "let" { add_definition(edit known, block.joined()) }
  }

  known
}

// let NAME [(PARAMETER, …)] = FORMULA
fn add_definition(edit known: Library, take statement: Statement) {
  statement.need("let")
  name = read_library_name(edit statement, known)
  var parameters = List<Text>()
  if statement.eat("(") {
    while parameters.is_empty() or statement.eat(",") {
      parameter = read_new_name(edit statement, known)
      if parameters.has(parameter) { fail statement.mistake("{parameter} is named twice") }
      parameters.push(parameter)
    }

    statement.need(")")
  }

  statement.need("=")
  body = parser.parse(statement, known, parameters)
  per_call: Effort? = if parameters.is_empty() {
    none
  } else {
    effort.of(body.expr, known) catch excess {
      fail Mistake {
        line: body.line,
        message: "{name} {excess.message}, with the functions that it calls",
      }
    }
  }

  known.definitions[name] = Definition { parameter_count: parameters.size, body, effort: per_call }
}

fn read_library_name(edit statement: Statement, known: Library) -> Text {
  name = read_new_name(edit statement, known)
  if parser.is_function(name) { fail statement.mistake("{name} is a built-in function") }
  name
}

pub fn Rules.find_kind(self, name: Str) -> Size? { @kinds.find_where(kind => kind.name == name) }

pub fn Kind.attribute(self, name: Str) -> read Attribute? { @attributes[try @slots.get(name)] }

fn Kind.formulas(self) -> List<read Formula> {
  var formulas = List<read Formula>()
  for attribute in @attributes {
    if attribute.formula is some(formula) { formulas.push(formula) }
  }

  for _, formula in @checks { formulas.push(formula) }
  for _, material in @materials {
    formulas.push(material.quantity)
    for piece in material.pieces {
      if piece is :formula(formula) { formulas.push(formula) }
    }
  }

  formulas
}

// Finds a name that the kind's formulas read from their own pipe, but that it doesn't define.
pub fn Kind.gap(self) -> Mistake? {
  for formula in @formulas() {
    for reference in formula.reads {
      if reference.place == :here and not @slots.has(reference.name) {
        return Mistake { line: formula.line, message: "the kind {@name} has no {reference.name}" }
      }
    }
  }

  none
}

// Numbers the materials' names in the order that they first come.
fn Rules.rank_materials(edit self) {
  var ranks = Map<Text, Size>()
  for edit kind in @kinds {
    for _, edit material in kind.materials {
      material.rank = ranks.get_or_insert(material.name, ranks.size)
    }
  }
}

// A kind that others are like may leave gaps for them to fill.
fn Rules.check_names(self, kind: Kind, is_parent: Bool) {
  if not is_parent and kind.gap() is some(gap) { fail gap }
  for formula in kind.formulas() {
    for reference in formula.reads { @need_attribute(reference.name, formula.line) }
  }
}

fn Rules.need_attribute(self, name: Str, line: Int) {
  if not @kinds.any(kind => kind.slots.has(name)) {
    fail Mistake { line, message: "no kind of pipe has an attribute called {name}" }
  }
}

// kind NAME [like PARENT]
fn Rules.add_kind(edit self, block: Block, edit parents: Set<Text>) {
  var heading = block.heading()
  heading.need("kind")
  var kind = Kind { name: heading.need_word("a name for the kind") }
  if @find_kind(kind.name) is not none { fail heading.mistake("{kind.name} is defined twice") }
  if heading.eat("like") {
    parent = heading.need_word("another kind")
    at = @find_kind(parent) else fail heading.mistake("no kind called {parent} is defined above")
    kind = Kind { ..@kinds[at], name: kind.name }
    parents.add(parent)
  }

  heading.need_end()

  var defined = Set<MemberKey>()
  for statement in block.members() {
    member = kind.add_member(statement, @library)
    if defined.has(member.key) {
      fail statement.mistake("{member.description} is defined twice in {kind.name}")
    }

    defined.add(member.key)
  }

  @kinds.push(kind)
}

// Something that a kind defines, and what a message calls it.
type Member { key: MemberKey, description: Text }
type MemberKey = attribute(Text) | check(Text) | material(MaterialKey)

// Returns what the statement defines, which replaces anything of that name from the kind's parent.
fn Kind.add_member(edit self, take statement: Statement, known: Library) -> Member {
  if statement.eat("check") { return @add_check(statement, known) }
  if statement.eat("material") { return @add_material(statement, known) }
  @add_attribute(read_attribute(statement, known))
}

// check "TITLE": FORMULA
fn Kind.add_check(edit self, take statement: Statement, known: Library) -> Member {
  title = statement.eat_kind(:quoted) else fail statement.expected("the check's title, in quotes")
  statement.need(":")
  @checks[title] = parser.parse(statement, known)
  Member { key: :check(title), description: "the check \"{title}\"" }
}

// material "NAME" [in UNIT] = FORMULA
fn Kind.add_material(edit self, take statement: Statement, known: Library) -> Member {
  written_name =
    statement.eat_kind(:quoted) else fail statement.expected("the material's name, in quotes")
  (name, pieces) = read_material_name(written_name, statement.first_line(), known)
  unit: Text = if statement.eat("in") { statement.need_word("a unit") } else { "" }
  statement.need("=")
  description = "the material \"{written_name}\"{if unit.is_empty() { "" } else { " in {unit}" }}"
  material = Material { name, written_name, pieces, unit, quantity: parser.parse(statement, known) }
  key = material.key()
  @materials[key] = material
  Member { key: :material(key), description }
}

// Returns the name, which has no spaces at its ends or just inside a brace, and its pieces.
fn read_material_name(written_name: Str, line: Int, known: Library) -> (Text, List<Piece>) {
  var name = "", pieces = List<Piece>(), rest = trim_spaces(written_name)
  loop {
    (words, opened) = rest.cut('{')
    name.add(words)
    pieces.push(:words(words))
    (inside, closed) = (opened else return (name, pieces)).cut('}')
    rest = closed else fail Mistake { line, message: "a brace isn't closed" }
    written = trim_spaces(inside)
    statement = source.fragment(written, line)
      else fail Mistake { line, message: "these braces are empty" }
    name.add("\{{written}}")
    pieces.push(:formula(parser.parse(statement, known)))
  }
}

fn Kind.add_attribute(edit self, take attribute: Attribute) -> Member {
  name = attribute.name
  if @slots.get(name) is some(slot) {
    @attributes[slot] = attribute
  } else {
    @slots[name] = @attributes.size
    @attributes.push(attribute)
  }

  Member { key: :attribute(name), description: name }
}

// NAME = FORMULA, or input NAME [as text] [= FORMULA]
fn read_attribute(take statement: Statement, known: Library) -> Attribute {
  is_input = statement.eat("input")
  name = read_new_name(edit statement, known)
  var input: InputType? = if is_input { :number } else { none }
  if is_input and statement.eat("as") {
    statement.need("text")
    input = :text
  }

  if is_input and statement.is_at_end() { return Attribute { name, input, formula: none } }
  statement.need("=")
  Attribute { name, input, formula: parser.parse(statement, known) }
}

fn read_new_name(edit statement: Statement, known: Library) -> Text {
  name = statement.need_word("a name")
  if parser.is_reserved(name)
      or known.has(name)
      or name is "input" | "check" | "material" | "into" {
    fail statement.mistake("`{name}` already has a meaning, so choose another name")
  }

  name
}

// show NAME [to PLACES], …
fn Rules.add_columns(edit self, take statement: Statement) {
  statement.need("show")
  loop {
    name = statement.need_word("an attribute's name")
    @need_attribute(name, statement.first_line())
    places: Places? = if statement.eat("to") { read_places(edit statement) } else { none }
    @columns.push(Column { name, places })
    if not statement.eat(",") { return statement.need_end() }
  }
}

fn read_places(edit statement: Statement) -> Places {
  if statement.eat_kind(:number) is some(digits) and digits.to_int() is some(count) {
    if Places.of(count) is some(places) { return places }
  }

  fail statement.mistake("expected a number of decimal places, from 0 to 9")
}
