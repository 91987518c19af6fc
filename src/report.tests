import ./samples { field_of, five_pipes }

fn reported(rules_text: Str, plan_text: Str = five_pipes) -> Output {
  write(Sheet.new(field_of(rules_text, plan_text)))
}

// Returns all that follows the table of pipes.
fn Output.findings(self) -> Text { (@text.cut_text("\n\n").1 else "").trim_end() }

test "a failed check is shown with its workings" {
  written = reported("""
    kind tile
      input own
      area = own + sum(above.area)
      check "not overloaded": area <= 30
    """)
  expect not written.is_sound
  expect written.findings() == """
    FAILED CHECKS
    A: not overloaded
      area <= 30 -> 31 <= 30 -> no
      area = own + sum(above.area) = 16 + sum(B: 11, L3: 4) = 31
      from the plan: own = 16
      from other pipes: B.area = 11, L3.area = 4

    5 pipes. Checks: 4 passed, 1 failed.
    """
}

test "a kind keeps its parent's checks, apart from those with the same title" {
  written = reported("""
    kind base
      input own
      check "first": own > 0
      check "second": no
    kind tile like base
      check "second": own / 3 * 3 == own
    """)
  expect written.is_sound and written.findings() == "5 pipes. Checks: 10 passed, 0 failed."
}

test "a check neither passes nor fails on what isn't known" {
  rules_text = """
    kind tile
      x = 1 / 0
      check "blocked": x > 0
      check "opposite": not (x > 0)
      check "a number": 1
    """
  written = reported(rules_text, "pipe,kind,into\nA,tile,")
  expect not written.is_sound
  expect written.findings() == """
    COULDN'T BE WORKED OUT
    A.x: it divides by zero
      x = 1 / 0 = ?

    A, check "a number": 1 isn't yes or no
      1

    LEFT OPEN
    A, check "blocked": depends on A.x
    A, check "opposite": depends on A.x

    1 pipe. Checks: 0 passed, 0 failed, 3 undecided. 2 figures couldn't be worked out.
    """
}

test "materials are added up by label and unit, with the smaller sizes first" {
  written = reported("""
    kind tile
      input own
      material "\{if own > 4 then 75 else 100} mm \{kind}" in m = own / 10
      material "tee for \{highest(above.own)}" = branches
      material "100 mm tile" in rolls = if at_outlet then 1 else 0
    """)
  expect written.is_sound
  expect written.findings() == """
    MATERIALS
    75 mm tile   2.4  m
    100 mm tile  0.7  m
    tee for 2      2
    tee for 8      2
    100 mm tile    1  rolls

    5 pipes. Checks: 0 passed, 0 failed.
    """
}

test "spaces at either end of a finished label don't count, but those inside it do" {
  space = each(" ", "  ", "\u{a0}", "\u{202f} \u{2007}", "\u{200b}", "\u{feff} \u{200b}")
  written = reported("""
    kind tile
      input own
      gap = "{space}"
      material "end cap" = 1
      material "{space}end \{""cap""}" = 10
      material "end cap\{gap}" = 100
      material "\{gap} end  cap \{gap}" = 2
      material "end cap{space}" in bags = 3
    """)
  expect written.findings().starts_with("""
    MATERIALS
    end cap   555
    end cap    15  bags
    end  cap   10

    """)
}

test "a material only replaces its parent's if the unit is the same too" {
  written = reported("""
    kind base
      input own
      material "tile" in m = own
      material "sock" in m = own
    kind tile like base
      material "tile" in rolls = 1
      material "sock" in m = 2
    """)
  expect written.findings().starts_with("MATERIALS\ntile  31  m\ntile   5  rolls\nsock  10  m\n\n")
}

test "a material's sizes are listed together, however its name is spaced" {
  rules_text = """
    kind main
      size = 150
      material "\{size} mm tile " = 1
      material "guard" = 1
    kind lateral
      size = 75
      material "\{ size } mm tile" = 1
    """
  written = reported(rules_text, "pipe,kind,into\nM,main,\nL,lateral,M")
  expect written.findings().starts_with("MATERIALS\n75 mm tile   1\n150 mm tile  1\nguard  ")
}

test "a list of materials says when it's short" {
  written = reported("""
    kind tile
      input own
      size = 8 / (own - 4)
      material "tile" in m = if own == 1 then "none" else own
      material "\{size > 0} cap" = 1
    """)
  expect not written.is_sound
  expect written.findings().starts_with("""
    MATERIALS (INCOMPLETE: 2 entries couldn't be counted)
    tile     30  m
    no cap    2
    yes cap   2
    """)
  expect written.text.contains(`L1, material "tile": "none" isn't a number`)
  expect written.text.contains(`L3, material "{size > 0} cap": depends on L3.size`)
}

test "a total that's too large isn't given" {
  written = reported("kind tile\n  input own\n  material \"tile\" = 10 ^ 15")
  expect not written.is_sound and written.findings().starts_with("MATERIALS\ntile  ?\n")
}

test "a setting with no answer is named as the cause" {
  written =
    reported("let n = 0\nlet k = 1 / n\nlet rate = k + 1\nkind tile\n  input own\n  x = rate * 2")
  expect written.text.contains("A.x: in the setting k, it divides by zero\n")
}
