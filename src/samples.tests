// Small fields, and what else the other tests share.
import random { Rng }
import ./field { Field }
import ./mistake { Mistake }
import ./plan
import ./rules

// L1 and L2 join B, which joins A at the outlet, as L3 does.
pub const five_pipes = """
  pipe,kind,into,own
  L1,tile,B,1
  A,tile,,16
  L2,tile,B,2
  B,tile,A,8
  L3,tile,A,4
  """

pub const unclosed = "a quote isn't closed on this line, and a cell has to be on one line"

pub fn field_of(rules_text: Str, plan_text: Str = five_pipes) -> Field {
  known = rules.read(rules_text)
  Field.new(known, plan.read(plan_text, known))
}

// Returns the line and the message of the mistake that `reading` finds, or "accepted".
pub fn refusal_of<T>(reading: fn() -> T fails Mistake) -> Text {
  _ = reading() catch mistake { return "{mistake.line}: {mistake.message}" }
  "accepted"
}

// Returns every way to press `length` of these keys.
pub fn every_typing(keys: [Text], length: Int) -> List<Text> {
  if length == 0 { return [""] }
  every_typing(keys, length - 1).flat_map(start => keys.map(key => "{start}{key}"))
}

pub fn pick(edit rng: Rng, choices: [Text]) -> Text { choices[rng.below(choices.size)] }

// Returns up to two spaces, of the sorts that get typed or pasted.
pub fn draw_spaces(edit rng: Rng) -> Text {
  sorts: List<Text> = [" ", "\u{a0}", "\u{202f}", "\u{3000}", "\u{200b}", "\u{feff}"]
  List.filled_by(rng.below(3), _ => pick(edit rng, sorts)).join("")
}
