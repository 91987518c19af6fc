// What a formula comes to, or why it has no answer.
import ./field { Cell }
import ./number { Number }
import ./value { Value }

pub type Outcome = known(Value) | unknown(Fault)

pub type Fault =
  | problem(Text)  // The formula itself has no answer, for this reason.
  | blocked(Cell)  // It depends on this cell, which has a problem.

// For a condition. Fails with the reason if it isn't a plain yes or no.
pub fn Outcome.truth(self) -> Bool {
  match self {
    :known(known) => as_truth(known)
    :unknown(fault) => fail fault
  }
}

pub fn as_number(value: Value) -> Number {
  :number(number) = value else fail Fault.problem("{value.written()} isn't a number")
  number
}

pub fn as_truth(value: Value) -> Bool {
  :truth(truth) = value else fail Fault.problem("{value.written()} isn't yes or no")
  truth
}
