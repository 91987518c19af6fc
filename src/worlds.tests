// Makes up rules and plans for reference.tests, as data and as the text of the two files.
import random { Rng }
import ./samples { draw_spaces, pick }

pub type Term =
  | word(Text)  // a literal, a setting, a parameter or a column of the row that's being tried
  | read(prefix: Text, name: Text)  // an attribute or a fact
  | binary(Text, Term, Term)
  | unary(Text, Term)
  | choice(Term, Term, Term)
  | gather(Text, Term, Term?)
  | lookup(Term)

pub data Kind {
  parent: Int?,
  attributes: Map<Text, Term> = Map(),
  checks: Map<Text, Term> = Map(),
  materials: Map<Material, Term> = Map(),
}

// Its label is "tile", after the figure of an attribute if it's `sized_by` one. Its title has
// `padding` at each end and inside its braces, which makes no other label and no other material.
pub data Material { sized_by: Text?, unit: Text, padding: List<Text> }

pub fn Material.title(self) -> Text {
  size: Text = if @sized_by is some(name) { "\{{@padding[1]}{name}{@padding[2]}} " } else { "" }
  "{@padding[0]}{size}tile{@padding[3]}"
}

fn Kind.set_material(edit self, material: Material, term: Term) {
  @materials.retain(
    (other, _) => other.sized_by != material.sized_by or other.unit != material.unit
  )
  @materials[material] = term
}

pub data Pipe { kind: Int, into: Int?, given: Map<Text, Text> }

// Kinds are called K0, K1…, and pipes P0, P1…. `sizes` has each size and its flow.
pub data World { sizes: List<(Int, Int)>, kinds: List<Kind> = [], pipes: List<Pipe> = [] }

// A kind may lack `spare`, so only neighbors read it.
pub const names: List<Text> = ["own", "spare", "a", "b", "c"]
const numerals: List<Text> = ["0", "1", "2", "3", "7", "0.5", "0.1", "2.25"]

pub data Function { parameters: List<Text>, body: Term }

// Every world has these `let`s. Each of the last three calls another, so they go four deep.
pub const functions = make_functions()

fn make_functions() -> Map<Text, Function> {
  (n, flow) = (Term.word("n"), Term.word("pe.flow"))
  var made = Map<Text, Function>()
  made["mix"] = Function {
    parameters: ["first", "second"],
    body: :binary("-", :word("first"), :binary("*", :word("second"), :word("rate"))),
  }

  made["fit"] = of_n(:lookup(:binary(">=", flow, n)))
  made["covers"] = of_n(:binary(">", :binary("/", :binary("mix", n, :word("1")), n), :word("0.5")))
  made["choose"] = of_n(:lookup(:unary("covers", :binary("mix", flow, n))))
  made["refit"] = of_n(:choice(:unary("covers", n), :unary("choose", :unary("fit", n)), n))
  made
}

fn of_n(take body: Term) -> Function { Function { parameters: ["n"], body } }

fn one_in(edit rng: Rng, count: Int) -> Bool { rng.below(count) == 0 }

// Where a term stands. It mostly reads the names before `rank`, and that name itself only from one
// side, so that few fields are circular.
data Spot {
  rank: Int,
  side: Text,
  depth: Int = 3,
  in_gathering: Bool = false,
  in_lookup: Bool = false,
}

fn Spot.reading(self, edit rng: Rng, prefix: Str) -> Term {
  reach = if one_in(edit rng, 40) {
    names.size
  } else if prefix == @side {
    @rank + 1
  } else {
    @rank
  }

  name = names[max(rng.below(reach), rng.below(reach))]
  :read(prefix, if prefix == "" and name == "spare" { "own" } else { name })
}

fn Spot.number(self, edit rng: Rng) -> Term {
  inner = Spot { ..self, depth: @depth - 1 }
  if one_in(edit rng, 80) { return :word(pick(edit rng, ["yes", "broken", `"clay"`])) }
  match rng.below(if @depth > 0 { 14 } else { 6 }) {
    0 => :word(pick(edit rng, numerals + ["rate"]))
    1 => if @in_lookup { :word("pe.flow") } else { :read("", "branches") }
    2 => @reading(edit rng, if @in_gathering { "above." } else { "" })
    3 | 4 => {
      prefix = if one_in(edit rng, 20) { "below." } else { "" }
      @reading(edit rng, prefix)
    }
    5 => :choice(:read("", "at_outlet"), :word("2"), @reading(edit rng, "below."))
    6..=8 => :binary(
      pick(edit rng, ["+", "+", "-", "*", "/", "min", "max", "mix"]),
      inner.number(edit rng),
      inner.number(edit rng),
    )
    9 => :unary(
      pick(edit rng, ["-", "abs", "round", "floor", "ceil", "fit", "choose", "refit"]),
      inner.number(edit rng),
    )
    10 => :choice(inner.truth(edit rng), inner.number(edit rng), inner.number(edit rng))
    11 if not @in_lookup => inner.lookup(edit rng)
    _ if not @in_gathering => inner.gathering(edit rng)
    else => @reading(edit rng, "above.")
  }
}

fn Spot.lookup(self, edit rng: Rng) -> Term {
  inside = Spot { ..self, in_lookup: true }
  enough = Term.binary(">=", :word("pe.flow"), inside.number(edit rng))
  match rng.below(6) {
    0 => :lookup(inside.truth(edit rng))
    1 => :lookup(
      :binary(
        ">",
        :binary("/", :word("1"), :binary("-", :word("pe.flow"), :read("", "own"))),
        :word("0"),
      )
    )
    2 => :unary("flow_of", if one_in(edit rng, 4) { @number(edit rng) } else { :lookup(enough) })
    else => :lookup(enough)
  }
}

fn Spot.branch_term(self, edit rng: Rng, operator: Str) -> Term {
  :binary(
    operator,
    @reading(edit rng, "above."),
    Spot { ..self, in_gathering: true }.number(edit rng),
  )
}

fn Spot.gathering(self, edit rng: Rng) -> Term {
  match rng.below(5) {
    0 => :gather("sum", @reading(edit rng, "above."), none)
    1 => :gather("sum", @branch_term(edit rng, "+"), none)
    2 => :gather("count", @branch_term(edit rng, ">"), none)
    else => :gather(
      pick(edit rng, ["highest", "lowest"]),
      @branch_term(edit rng, "-"),
      if one_in(edit rng, 8) { none } else { @number(edit rng) },
    )
  }
}

fn Spot.truth(self, edit rng: Rng) -> Term {
  inner = Spot { ..self, depth: @depth - 1 }
  if one_in(edit rng, 40) { return :word("1") }
  match rng.below(if @depth > 0 { 8 } else { 4 }) {
    0 => :binary("==", :read(if @in_gathering { "above." } else { "" }, "kind"), :word(`"K1"`))
    4 => :binary(pick(edit rng, ["and", "or"]), inner.truth(edit rng), inner.truth(edit rng))
    5 => :unary("not", inner.truth(edit rng))
    6 if not @in_gathering =>
      :gather(pick(edit rng, ["any", "all"]), inner.branch_term(edit rng, "<="), none)
    7 => :unary("covers", inner.number(edit rng))
    else => :binary(
      pick(edit rng, ["<", "<=", ">", ">=", "==", "!="]),
      inner.number(edit rng),
      inner.number(edit rng),
    )
  }
}

fn make_kind(edit rng: Rng, index: Int) -> Kind {
  var kind = Kind {
    parent: if index == 0 or one_in(edit rng, 3) { none } else { rng.below(index) },
  }

  var ranks = [1, 2, 3, 4]
  rng.shuffle(edit ranks)
  for rank in ranks {
    may_skip = kind.parent is not none or (index > 0 and names[rank] == "spare")
    if may_skip and one_in(edit rng, 2) { continue }
    kind.attributes[names[rank]] =
      Spot { rank, side: pick(edit rng, ["above.", "below."]) }.number(edit rng)
  }

  last = Spot { rank: names.size, side: "none", depth: 1 }
  for _ in 0..rng.below(3) {
    kind.checks[pick(edit rng, ["deep", "wide"])] = last.truth(edit rng)
  }

  for _ in 0..rng.below(3) {
    sized_by: Text? = if one_in(edit rng, 3) { none } else { pick(edit rng, ["own", "b"]) }
    var spacing = random.new(u64(rng.below(65536)))  // One draw, however many spaces there are.
    padding = List.filled_by(4, _ => draw_spaces(edit spacing))
    material = Material { sized_by, unit: pick(edit rng, ["m", "rolls"]), padding }
    kind.set_material(material, last.number(edit rng))
  }

  kind
}

// Each pipe drains into one that was laid before it, and they're listed in any order.
fn World.lay_pipes(edit self, edit rng: Rng) {
  var order = List.filled_by(1 + rng.below(16), pipe => pipe)
  rng.shuffle(edit order)
  for pipe in 0..order.size {
    turn = order.find(pipe) else panic("the order has every pipe")
    kind = rng.below(@kinds.size)
    var given = Map.of_pairs([(Text("own"), pick(edit rng, numerals + ["-1.5"]))])
    for name, _ in @whole_kind(kind).attributes {
      if one_in(edit rng, 6) { given[name] = pick(edit rng, numerals) }
    }

    @pipes.push(Pipe { kind, into: if turn == 0 { none } else { order[rng.below(turn)] }, given })
  }
}

pub fn World.new(seed: u64) -> World {
  var rng = random.new(seed), sizes: List<Int> = [1, 2, 3, 10, 25]
  rng.shuffle(edit sizes)
  var world = World { sizes: sizes[..4].map(size => (size, rng.below(3 * size + 2))) }
  for index in 0..3 { world.kinds.push(make_kind(edit rng, index)) }
  world.lay_pipes(edit rng)
  world
}

// Returns the kind with all that it takes from the one that it's like.
pub fn World.whole_kind(self, index: Int) -> Kind {
  own = @kinds[index]
  var whole = @whole_kind(own.parent else return own)
  for name, term in own.attributes { whole.attributes[name] = term }
  for title, term in own.checks { whole.checks[title] = term }
  for material, term in own.materials { whole.set_material(material, term) }
  whole
}

pub fn Term.text(self) -> Text {
  match self {
    :word(word) => word
    :read(prefix, name) => "{prefix}{name}"
    :binary(name, left, right) if name is "min" | "max" | "mix" =>
      "{name}({left.text()}, {right.text()})"
    :binary(operator, left, right) => "({left.text()} {operator} {right.text()})"
    :unary("flow_of", size) => "pe[{size.text()}].flow"
    :unary(name, inner) => "({name}({inner.text()}))"
    :choice(condition, yes, no) => "(if {condition.text()} then {yes.text()} else {no.text()})"
    :gather(name, term, none) => "{name}({term.text()})"
    :gather(name, term, some(extra)) => "{name}({term.text()}, {extra.text()})"
    :lookup(condition) => "(smallest pe where {condition.text()})"
  }
}

pub fn World.rules_text(self) -> Text {
  var text = """
    let half = 1 / 2
    let rate = half + half + half
    let broken = rate / 0
    show {names.map(name => "{name} to 9").join(", ")}
    catalog pe
      size flow
    """
  for (size, flow) in @sizes { text.add("\n  {size} {flow}") }
  for name, function in functions {
    text.add("\nlet {name}({function.parameters.join(", ")}) = {function.body.text()}")
  }

  for index, kind in @kinds {
    text.add("\nkind K{index}")
    text.add(if kind.parent is some(parent) { " like K{parent}" } else { "\n  input own" })
    for name, term in kind.attributes { text.add("\n  input {name} = {term.text()}") }
    for title, term in kind.checks { text.add("\n  check \"{title}\": {term.text()}") }
    for material, term in kind.materials {
      text.add("\n  material \"{material.title()}\" in {material.unit} = {term.text()}")
    }
  }

  text
}

pub fn World.plan_text(self) -> Text {
  var text = "pipe,kind,into,{names.join(",")}"
  for index, pipe in @pipes {
    text.add("\nP{index},K{pipe.kind},{pipe.into.map(into => "P{into}") else ""}")
    for name in names { text.add(",{pipe.given.get(name) else ""}") }
  }

  text
}
