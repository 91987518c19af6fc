// What one call of a `let` function may take.
//
// Functions call those above them, so a few lines can ask for more stack or time than there is.
// That's measured as the rules are read, where it can be reported as a mistake on one line.
import ./formula { Expr }
import ./library { Library }

// A few times this depth would overflow the stack. test/lets.sh tries the deepest that's allowed.
const max_levels = 10_000
const max_steps = 1_000_000

type Levels = Int where 0 <= it <= max_levels
type Steps = Int where 0 <= it <= max_steps

// How deep a formula is, and how many parts it has, once the functions that it calls are written
// out and a lookup's condition is repeated for each size.
pub type Effort { levels: Levels, steps: Steps }

pub table Excess | message: Str {
  too_deep       | "is nested more than 10,000 deep"
  too_long       | "takes more than 1,000,000 steps"
}

pub fn of(expr: Expr, library: Library) -> Effort fails Excess {
  var parts = expr.parts().map(part => of(part, library))
  if expr is :call(name, _) {
    parts.push(library.definition(name).effort else panic("it's a function"))
  }

  repeats = if expr is :lookup(name, _) { library.catalog(name).rows.size } else { 1 }
  Effort {
    levels: Levels.of(1 + (parts.map(part => part.levels).max() else 0)) else fail Excess.too_deep,
    steps: Steps.of(1 + repeats * parts.sum(part => Int(part.steps))) else fail Excess.too_long,
  }
}
