// Small fields for the other tests.
import ./field { Field }
import ./plan
import ./rules

// L1 and L2 join B, which joins A at the outlet, as L3 does.
pub const five_pipes = """
  pipe,kind,into,own
  L1,tile,B,1
  A,tile,,16
  L2,tile,B,2
  B,tile,A,8
  L3,tile,A,4
  """

pub const unclosed = "a quote isn't closed on this line, and a cell has to be on one line"

pub fn field_of(rules_text: Str, plan_text: Str = five_pipes) -> Field {
  known = rules.read(rules_text)
  Field.new(known, plan.read(plan_text, known))
}
