import csv
import random { Rng }
import ./field { Field }
import ./samples { field_of, pick }

// Names are made of these, which are what a CSV writer or a spreadsheet might trip on.
const scraps: List<Text> = [
  "a",
  "4",
  ",",
  "\"",
  "'",
  "x y",
  "=",
  "-",
  "#",
  ";",
  "\\.",
  "\u{e9}",
  "\u{feff}",
]

fn make_name(edit rng: Rng) -> Text {
  var name = ""
  for _ in 0..=rng.below(4) { name.add(pick(edit rng, scraps)) }
  name
}

// Makes up a job, in which a few materials have no price or need nothing.
fn make_job(seed: u64) -> (Field, Prices) {
  var rng = random.new(seed), rules_text = "kind tile\n  input own"
  var list = csv.Writer.for_programs(',')
  list.write_row(["material", "unit", "pack", "holds", "price"])
  for material in 0..rng.below(5) {
    (label, unit) = ("{make_name(edit rng)}{material}", pick(edit rng, ["", "m"]))
    rules_text.add("\n  material \"{label.replace("\"", "\"\"")}\"")
    if not unit.is_empty() { rules_text.add(" in {unit}") }
    rules_text.add(" = own * {rng.below(50) - 5}")
    for pack in 0..rng.below(6) {
      holds = 1 + rng.below(400)
      price = "{holds * 9 + rng.below(20)}.{rng.below(100)}"
      list.write_row([label, unit, "{make_name(edit rng)}{pack}", "{holds}", price])
    }
  }

  (field_of(rules_text), prices.read(list.take_text()))
}

// Reads each pack's material, unit, name and figures from the printed lines of a plain quote.
fn packs_in(plain: Str) -> List<List<Text>> {
  var found = List<List<Text>>(), material = List<Text>()
  for line in plain.lines() {
    if line.cut_text(": need ") is (label, some(need)) {
      material = [label, need.cut(',').0.cut(' ').1 else ""]
    } else if line.strip_prefix("  ") is some(lot) {
      (count, some(named)) = lot.cut_text(" x ") else panic("a pack has a count")
      (name, some(priced)) = named.cut_text(" at ") else panic("a pack has a price")
      (price, some(cost)) = priced.cut_text(" = ") else panic("a pack has a cost")
      cells: List<Text> = [name, count, price, cost]
      found.push(material + cells)
    }
  }

  found
}

test "the rows read back as the plain quote's packs, and say if it has no total" (seed: u64) {
  (laid, listed) = make_job(seed)
  sheet = Sheet.new(laid)
  (plain, written) = (write(sheet, listed, :plain), write(sheet, listed, :csv))
  var expected: List<List<Text>> = [["material", "unit", "pack", "count", "price", "cost"]]
  expected.append(packs_in(plain.text))
  if plain.text.contains("\nNO TOTAL") {
    expected.push(["INCOMPLETE (run without --csv to see why)", "", "", "", "", "#N/A"])
  }

  expect csv.rows(written.text, ',') == expected
  expect written.is_sound == plain.is_sound
}
