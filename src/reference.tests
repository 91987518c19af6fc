// Compares reports with a slow version of the whole language, which shares no code with the
// program. Its fields come from worlds.tests. sums.tests has a much smaller model, which tries the
// order of evaluation more closely.
import decimal
import ./explain
import ./report
import ./samples { field_of }
import ./schedule { Circle }
import ./sheet { Sheet }
import ./worlds { Material, Term, World, functions, names }

const one: i128 = 1_000_000_000_000_000_000

type Figure = number(i128) | text(Text) | truth(Bool)
type Trouble = own | from(pipe: Int, name: Text)
type Answer = known(Figure) | unknown(Trouble)
type Answers = Map<(Int, Text), Answer>

fn number_of(units: i128?) -> Figure fails Trouble {
  if units is some(it) and it.abs() <= one * 10.pow(15) { :number(it) } else { fail Trouble.own }
}

// A world's numerals have two places at most.
fn numeral(text: Str) -> Figure {
  hundredths = text.to_float().map(it => (it * 100.0).round().to_int_clamped(-999, 999))
  :number(one / 100 * (hundredths else panic("{text} is a numeral")))
}

fn Figure.units(self) -> i128 {
  if self is :number(units) { units } else { fail Trouble.own }
}

fn Figure.is_yes(self) -> Bool {
  if self is :truth(truth) { truth } else { fail Trouble.own }
}

fn nearest(units: i128, step: i128) -> i128 {
  if units < 0 { -nearest(-units, step) } else { (units + step / 2) / step }
}

const billion: i128 = 1_000_000_000
fn billionths(units: i128) -> i128 { nearest(units, billion) }

fn Figure.printed(self) -> Text {
  match self {
    :number(units) => decimal.text(billionths(units), 9)
    :text(text) => text
    :truth(truth) => if truth { "yes" } else { "no" }
  }
}

fn operate(operator: Str, left: Figure, right: Figure) -> Figure fails Trouble {
  if operator is "==" | "!=" and (left, right) is (:text(_), :text(_)) | (:truth(_), :truth(_)) {
    return :truth((left == right) == (operator == "=="))
  }

  (a, b) = (left.units(), right.units())
  gap = billionths(a) - billionths(b)
  match operator {
    "+" => number_of(a + b)
    "-" => number_of(a - b)
    "*" => number_of(a.mul_div(b, one, :half_even))
    "/" => number_of(if billionths(b) == 0 { none } else { a.mul_div(one, b, :half_even) })
    "min" | "lowest" => :number(min(a, b))
    "max" | "highest" => :number(max(a, b))
    "mix" => operate("-", left, operate("*", right, numeral("1.5")))
    "<" => :truth(gap < 0)
    "<=" => :truth(gap <= 0)
    ">" => :truth(gap > 0)
    ">=" => :truth(gap >= 0)
    else => :truth((gap == 0) == (operator == "=="))
  }
}

data View {
  world: read World,
  answers: read Answers,
  pipe: Int,
  branch: Int? = none,
  flow: Int = 0,
  arguments: Map<Text, Figure> = Map(),
}

fn branches_of(world: World, pipe: Int) -> List<Int> {
  List
    .filled_by(world.pipes.size, other => Int(other))
    .filter(other => world.pipes[other].into == pipe)
}

fn View.figure(self, term: Term) -> Figure fails Trouble {
  match term {
    :word("yes") => :truth(true)
    :word("rate") => numeral("1.5")
    :word("broken") => fail Trouble.own
    :word("pe.flow") => :number(one * @flow)
    :word(word) if @arguments.has(word) => @arguments[word]
    :word(word) => if word.starts_with(`"`) { :text(word.replace(`"`, "")) } else { numeral(word) }
    :read("above.", name) => @read(@branch else panic("it's in a gathering"), name)
    :read("below.", name) => @read(@world.pipes[@pipe].into else fail Trouble.own, name)
    :read(_, name) => @read(@pipe, name)
    :binary("and", left, right) => :truth(@figure(left).is_yes() and @figure(right).is_yes())
    :binary("or", left, right) => :truth(@figure(left).is_yes() or @figure(right).is_yes())
    :binary(name, left, right) if name is "min" | "max" =>
      operate(name, :number(@figure(left).units()), @figure(right))
    :binary(operator, left, right) => operate(operator, @figure(left), @figure(right))
    :unary("not", inner) => :truth(not @figure(inner).is_yes())
    :unary(name, inner) if name is "covers" | "choose" | "refit" =>
      @inside(name, [inner]).figure(functions[name].body)
    :unary(name, inner) => @apply(name, @figure(inner).units())
    :choice(condition, yes, no) => @figure(if @figure(condition).is_yes() { yes } else { no })
    :gather(name, each_term, extra) => @gather(name, each_term, extra)
    :lookup(condition) => {
      for (size, flow) in @world.sizes.sorted() {
        if View { ..self, flow }.figure(condition).is_yes() { return :number(one * size) }
      }

      fail Trouble.own
    }
  }
}

fn View.inside(self, name: Str, terms: [Term]) -> View fails Trouble {
  var arguments = Map<Text, Figure>()
  for at, parameter in functions[name].parameters { arguments[parameter] = @figure(terms[at]) }
  View { ..self, arguments }
}

fn View.read(self, pipe: Int, name: Str) -> Figure {
  match name {
    "kind" => :text("K{@world.pipes[pipe].kind}")
    "branches" => :number(one * branches_of(@world, pipe).size)
    "at_outlet" => :truth(@world.pipes[pipe].into is none)
    else => match @answers.get((pipe, name)) else fail Trouble.own {
      :known(figure) => figure
      :unknown(:own) => fail Trouble.from(pipe, name)
      :unknown(further) => fail further
    }
  }
}

fn View.apply(self, name: Str, units: i128) -> Figure {
  seen = billionths(units)
  toward_zero = seen / billion
  match name {
    "-" => :number(-units)
    "abs" => :number(units.abs())
    "round" => :number(one * nearest(seen, billion))
    "floor" => :number(one * if seen % billion < 0 { toward_zero - 1 } else { toward_zero })
    "ceil" => :number(one * if seen % billion > 0 { toward_zero + 1 } else { toward_zero })
    "fit" =>
      number_of(@world.sizes.filter(row => billion * row.1 >= seen).map(row => one * row.0).min())
    else =>
      number_of(@world.sizes.first_where(row => billion * row.0 == seen).map(row => one * row.1))
  }
}

fn View.gather(self, name: Str, term: Term, extra: Term?) -> Figure {
  var figures = branches_of(@world, @pipe).map(branch => View { ..self, branch }.figure(term))
  if extra is some(more) { figures.push(@figure(more)) }
  if name is "count" | "any" | "all" {
    truths = figures.map(figure => figure.is_yes())
    if name == "count" { return :number(one * truths.count(truth => truth)) }
    return :truth(if name == "any" { truths.has(true) } else { not truths.has(false) })
  }

  var so_far = if name == "sum" { numeral("0") } else { figures.first() else fail Trouble.own }
  for figure in figures {
    so_far = operate(if name == "sum" { "+" } else { name }, so_far, figure)
  }

  so_far
}

// Lists the cells that a cell's formula names, going by the words of its text.
fn needs(world: World, cell: (Int, Text)) -> List<(Int, Text)> {
  pipe = world.pipes[cell.0]
  if pipe.given.has(cell.1) { return [] }
  text = world.whole_kind(pipe.kind).attributes[cell.1].text()
  var found = List<(Int, Text)>()
  for word in text.split_in(punctuation) {
    if word.strip_prefix("above.") is some(name) {
      for branch in branches_of(world, cell.0) { found.push((branch, name)) }
    } else if word.strip_prefix("below.") is some(name) {
      if pipe.into is some(into) { found.push((into, name)) }
    } else {
      found.push((cell.0, word))
    }
  }

  found
}

const punctuation = ascii_set(" ,()[]")

// Keeps working out any cell that waits for no other. Returns none if that leaves some undone.
fn solve(world: World) -> Answers? {
  var waiting = Map<(Int, Text), List<(Int, Text)>>(), answers: Answers = Map()
  for index, pipe in world.pipes {
    for name in world.whole_kind(pipe.kind).attributes.keys() + ["own"] {
      waiting[(index, name)] = needs(world, (index, name))
    }
  }

  while waiting.keys().first_where(cell => not waiting[cell].any(other => waiting.has(other)))
      is some((index, name)) {
    pipe = world.pipes[index]
    term = if pipe.given.get(name) is some(given) {
      Term.word(given)
    } else {
      world.whole_kind(pipe.kind).attributes[name]
    }

    answer = Answer.known(View { world, answers, pipe: index }.figure(term)) catch trouble {
      :unknown(trouble)
    }

    answers[(index, name)] = answer
    _ = waiting.swap_remove((index, name))
  }

  if waiting.is_empty() { answers } else { none }
}

fn table_rows(world: World, answers: Answers) -> List<Text> {
  var rows: List<Text> = ["pipe kind into {names.join(" ")}"]
  for index, pipe in world.pipes {
    entries: List<Text> = names.map(name => match answers.get((index, name)) {
      some(:known(figure)) => figure.printed()
      some(:unknown(_)) => "?"
      none => "-"
    })

    rows.push(
      "P{index} K{pipe.kind} {pipe.into.map(into => "P{into}") else "(outlet)"} {entries.join(" ")}"
    )
  }

  rows
}

// The lines of each section that follows the table.
data Findings {
  totals: Map<(Text, Text), i128> = Map(),
  omitted: Int = 0,
  passed: Int = 0,
  undecided: Int = 0,
  failed: List<Text> = [],
  problems: List<Text> = [],
  left_open: List<Text> = [],
}

fn Findings.note(edit self, subject: Str, trouble: Trouble) {
  match trouble {
    :own => @problems.push(subject)
    :from(pipe, name) => @left_open.push("{subject}: depends on P{pipe}.{name}")
  }
}

fn Findings.check(edit self, view: View, title: Str, term: Term) {
  is_passed = view.figure(term).is_yes() catch trouble {
    @undecided += 1
    return @note("P{view.pipe}, check \"{title}\"", trouble)
  }

  if is_passed { @passed += 1 } else { @failed.push("P{view.pipe}: {title}") }
}

fn Findings.measure(edit self, view: View, material: Material, term: Term) {
  quantity = view.figure(term).units()
  if billionths(quantity) == 0 { return }
  size = if material.sized_by is some(name) {
    "{view.read(view.pipe, name).printed().without_trailing_zeros()} "
  } else {
    ""
  }

  @totals.get_or_insert(("{size}tile", material.unit), 0) += quantity
}

fn findings_of(world: World, answers: Answers) -> Findings {
  var found = Findings {}
  for (pipe, name), answer in answers {
    if answer is :unknown(:own) { found.problems.push("P{pipe}.{name}") }
  }

  for index, pipe in world.pipes {
    (view, kind) = (View { world, answers, pipe: index }, world.whole_kind(pipe.kind))
    for title, term in kind.checks { found.check(view, title, term) }
    for material, term in kind.materials {
      found.measure(view, material, term) catch trouble {
        found.omitted += 1
        found.note(singly_spaced("P{index}, material \"{material.title()}\""), trouble)
      }
    }
  }

  found
}

// Three places, or enough for three digits.
fn briefly(units: i128) -> Text {
  places = (12 - "{billionths(units).abs()}".size).clamp(3, 9)
  decimal.text(nearest(billionths(units), 10.pow(9 - places)), places).without_trailing_zeros()
}

const problems_heading = "COULDN'T BE WORKED OUT"

fn Findings.sections(self) -> Map<Text, List<Text>> {
  warning = if @omitted == 0 {
    ""
  } else {
    " (INCOMPLETE: {@omitted.with_noun("entry", "entries")} couldn't be counted)"
  }

  var sections = Map<Text, List<Text>>()
  sections["MATERIALS{warning}"] =
    @totals.map((item, units) => "{item.0} {briefly(units)} {item.1}").sorted()
  sections["FAILED CHECKS"] = @failed.sorted()
  sections[problems_heading] = @problems.sorted()
  sections["LEFT OPEN"] = @left_open.sorted()
  sections.retain((heading, lines) => not lines.is_empty() or heading.contains("INCOMPLETE"))
  sections
}

fn Findings.summary(self, pipe_count: Int) -> Text {
  var text =
    "{pipe_count.with_noun("pipe", "pipes")}. Checks: {@passed} passed, {@failed.size} failed"
  if @undecided > 0 { text.add(", {@undecided} undecided") }
  if @problems.size > 0 {
    text.add(". {@problems.size.with_noun("figure", "figures")} couldn't be worked out")
  }

  "\n{text}.\n"
}

fn singly_spaced(line: Str) -> Text { line.words().list().join(" ") }

// Returns the lines under each heading, sorted and singly spaced, without workings or reasons.
fn outline(text: Str) -> Map<Text, List<Text>> {
  var sections = Map<Text, List<Text>>(), heading = ""
  for line in text.lines() {
    if line.is_empty() or line.starts_with(" ") { continue }
    if line.cut(' ').0 is "PIPES" | "MATERIALS" | "FAILED" | "COULDN'T" | "LEFT" {
      heading = line
      sections[heading] = []
    } else {
      kept = if heading == problems_heading { line.cut(':').0 } else { line }
      sections[heading].push(singly_spaced(kept))
      sections[heading].sort()
    }
  }

  sections
}

// Returns the report, or "circle".
fn compare(world: World) -> Text {
  laid = field_of(world.rules_text(), world.plan_text())
  worked = Sheet.new(laid) catch Circle { cells } {
    path = cells.map(cell => (Int(laid.owner(cell)), laid.attribute(cell).name))
    for at, cell in path { expect needs(world, cell).has(path[(at + 1) % path.size]) }
    return "circle"
  }

  answers = solve(world) else panic("a circle was missed")
  written = report.write(worked)
  found = findings_of(world, answers)
  var sections = found.sections()
  sections["PIPES"] = table_rows(world, answers).sorted()
  summary = found.summary(world.pipes.size)
  expect written.text.ends_with(summary)
  expect outline(written.text.trim_suffix(summary)) == sections
  expect written.is_sound == (found.failed.is_empty() and found.problems.is_empty())
  written.text
}

test "a made-up field has the slow version's report, or a real circle" (seed: u64) {
  _ = compare(World.new(seed))
}

// This would notice if the worlds became too broken, or too tame, to show anything.
test "the made-up fields between them have every kind of ending" {
  reports = List.filled_by(200, seed => compare(World.new(u64(seed))))
  expect 10 <= reports.count(text => text == "circle") <= 100
  expect reports.count(text => text != "circle" and not text.contains("?")) >= 10
  for words in [
    "no size of pe", "divides by zero", "which has no spare", "isn't a number", "no branch above",
    "no pipe below", "doesn't list", "FAILED CHECKS", "LEFT OPEN", "INCOMPLETE", "MATERIALS\n",
    " 0 failed.\n",
  ] {
    expect reports.any(text => text.contains(words))
  }
}

fn View.answer(self, term: Term) -> Text {
  match @figure(term) catch _ { return "?" } {
    :text(text) => "\"{text}\""
    other => other.printed().without_trailing_zeros()
  }
}

type Holder = call | size

// Lists the opened calls and the sizes tried under a term, each as its heading and its answer.
// `holders` has those that the term is inside, from the outermost.
fn View.details(self, term: Term, holders: List<Holder>) -> List<Text> {
  match term {
    :word(_) | :read(_, _) | :gather(_, _, none) => []
    :gather(_, _, some(extra)) => @details(extra, holders)
    :unary(name, inner) => @details(inner, holders) + @opened(term, name, [inner], holders)
    :binary(name, left, right) => @details(left, holders)
      + @details(right, holders)
      + @opened(term, name, [left, right], holders)
    :choice(condition, yes, no) => @details(condition, holders) + match @answer(condition) {
      "yes" => @details(yes, holders)
      "no" => @details(no, holders)
      else => @details(yes, holders) + @details(no, holders)
    }
    :lookup(condition) => {
      var lines = List<Text>()
      for (size, flow) in @world.sizes.sorted() {
        trial = View { ..self, flow }
        lines.push("{"  ".repeat(holders.size)}pe {size}: {trial.answer(condition)}")
        lines.append(trial.details(condition, holders + [:size]))
        if trial.answer(condition) != "no" { break }
      }

      lines
    }
  }
}

fn View.opened(self, call: Term, name: Str, terms: [Term], holders: List<Holder>) -> List<Text> {
  function = functions.get(name) else return []
  inside = @inside(name, terms) catch _ { return [] }
  is_number = (@figure(call) is :number(_)) catch _ { false }
  if holders.last() is some(:size) and is_number { return [] }
  if holders.count(holder => holder == :call) == 3 { return [] }

  values = terms.map(term => @answer(term)).join(", ")
  ["{"  ".repeat(holders.size)}{name}({values}): {@answer(call)}"]
    + inside.details(function.body, holders + [:call])
}

// Reads the same from under the first formula of an explanation.
fn details_in(explanation: Str) -> List<Text> {
  var whole_lines = List<Text>()
  for line in explanation.lines() {
    if line.words().first() is some("=" | "->") {
      whole_lines[whole_lines.size - 1].add(line)
    } else {
      whole_lines.push(line)
    }
  }

  var found = List<Text>()
  for line in whole_lines[2..] {
    detail = line.strip_prefix("    ") else break
    found.push("{detail.cut(':').0}: {detail.words().last() else panic("it has an answer")}")
  }

  found
}

// Returns the details of every formula in the field.
fn compare_details(world: World) -> List<Text> {
  answers = solve(world) else return []
  laid = field_of(world.rules_text(), world.plan_text())
  worked = Sheet.new(laid)
  var all_found = List<Text>()
  for (pipe, name), _ in answers {
    if world.pipes[pipe].given.has(name) { continue }
    cell = laid.find_cell(pipe, name) else panic("the pipe has it")
    found = details_in(explain.write(worked, cell, :this_pipe).text)
    term = world.whole_kind(world.pipes[pipe].kind).attributes[name]
    expect found == View { world, answers, pipe }.details(term, [])
    all_found.append(found)
  }

  all_found
}

test "workings open the slow version's calls, in its order and with its answers" (seed: u64) {
  _ = compare_details(World.new(seed))
}

test "the made-up fields between them open calls in every way" {
  lines = List.filled_by(100, seed => u64(seed)).flat_map(seed => compare_details(World.new(seed)))
  for start in ["mix(", "  fit(", "    mix(", "    pe ", "      covers("] {
    expect lines.any(line => line.starts_with(start))
  }

  expect lines.any(line => line.starts_with("    covers(") and line.ends_with("?"))
}
