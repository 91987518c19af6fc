// What the operators, the built-in functions and the gatherings do to plain values.
import ./formula { Builtin, Gathering, Operator }
import ./number { Number }
import ./outcome { Fault, as_number, as_truth }
import ./value { Value }

// A comparison of numbers gives the exact answer, except that two which are less than a billionth
// apart may count as equal.
pub spec fn is_fair(operator: Operator, left: Value, right: Value, answer: Value) -> Bool {
  (:number(a), :number(b)) = (left, right) else return true
  :truth(truth) = answer else return false
  gap = a.units - b.units
  truth == holds(operator, gap) or (gap.abs() < 1_000_000_000 and truth == holds(operator, 0))
}

spec fn holds(comparison: Operator, gap: Int) -> Bool {
  if gap < 0 { return comparison is :less | :at_most | :unequal }
  if gap > 0 { return comparison is :greater | :at_least | :unequal }
  comparison is :equal | :at_most | :at_least
}

pub fn apply(operator: Operator, left: Value, right: Value) -> Value {
  claim if succeeds and operator.binding == :comparing { is_fair(operator, left, right, result) }

  match operator {
    :either => :truth(as_truth(left) or as_truth(right))
    :both => :truth(as_truth(left) and as_truth(right))
    :equal => :truth(is_equal(left, right))
    :unequal => :truth(not is_equal(left, right))
    :less => :truth(as_number(left).is_below(as_number(right)))
    :at_most => :truth(not as_number(right).is_below(as_number(left)))
    :greater => :truth(as_number(right).is_below(as_number(left)))
    :at_least => :truth(not as_number(left).is_below(as_number(right)))
    :plus => :number(as_number(left).plus(as_number(right)))
    :minus => :number(as_number(left).minus(as_number(right)))
    :times => :number(as_number(left).times(as_number(right)))
    :divide => :number(as_number(left).divided_by(as_number(right)))
    :power => :number(as_number(left).to_power(as_number(right)))
  }
}

fn is_equal(left: Value, right: Value) -> Bool {
  match (left, right) {
    (:number(a), :number(b)) => a.is_same(b)
    (:text(_), :text(_)) | (:truth(_), :truth(_)) => left == right
    else => fail Fault.problem("{left.written()} can't be compared with {right.written()}")
  }
}

pub fn apply_builtin(builtin: Builtin, arguments: [Number]) -> Number {
  match builtin {
    :min => lowest(arguments)
    :max => highest(arguments)
    :abs => arguments[0].abs()
    :sqrt => arguments[0].sqrt()
    :round => arguments[0].rounded(:half_up)
    :floor => arguments[0].rounded(:floor)
    :ceil => arguments[0].rounded(:ceiling)
  }
}

// Every term is of the right type, so none is passed over, and there's an answer that's in range.
pub spec fn can_gather(gathering: Gathering, terms: [Value]) -> Bool {
  match gathering {
    :sum => (every term in terms { term is :number(_) }) and every n in 0..=terms.size {
      -number.max_units <= terms[..n].sum(term => units_of(term)) <= number.max_units
    }
    :highest | :lowest => terms.size > 0 and every term in terms { term is :number(_) }
    :count | :any | :all => every term in terms { term is :truth(_) }
  }
}

pub spec fn is_gathered(answer: Value, gathering: Gathering, terms: [Value]) -> Bool {
  can_gather(gathering, terms) and match gathering {
    :sum => answer is :number(total) and total.units == terms.sum(term => units_of(term))
    :highest => terms.has(answer) and every term in terms { units_of(term) <= units_of(answer) }
    :lowest => terms.has(answer) and every term in terms { units_of(term) >= units_of(answer) }
    :count => answer is :number(count)
      and count.units == number.one * terms.count(term => term is :truth(true))
    :any => answer is :truth(truth) and truth == any term in terms { term is :truth(true) }
    :all => answer is :truth(truth) and truth == every term in terms { term is :truth(true) }
  }
}

pub spec fn units_of(value: Value) -> Int {
  if value is :number(it) { it.units } else { 0 }
}

pub fn combine(gathering: Gathering, terms: [Value]) -> Value {
  claim if succeeds {
    is_gathered(result, gathering, terms)
  } else {
    not can_gather(gathering, terms)
  }

  match gathering {
    :sum => :number(number.total(as_numbers(terms)))
    :highest => :number(highest(as_numbers(terms)))
    :lowest => :number(lowest(as_numbers(terms)))
    :count => :number(number.whole(count_yes(terms)))
    :any => :truth(count_yes(terms) > 0)
    :all => :truth(count_yes(terms) == terms.size)
  }
}

fn as_numbers(terms: [Value]) -> List<Number> {
  claim succeeds == every term in terms { term is :number(_) }
  claim if succeeds {
    result.size == terms.size and every at, term in terms { term == :number(result[at]) }
  }

  claim if succeeds {
    every n in 0..=terms.size {
      result[..n].sum(it => it.units) == terms[..n].sum(term => units_of(term))
    }
  }

  terms.map(term => as_number(term))
}

fn count_yes(terms: [Value]) -> Int {
  claim succeeds == every term in terms { term is :truth(_) }
  claim if succeeds { result == terms.count(term => term is :truth(true)) }

  var count = 0
  for term in terms {
    if as_truth(term) { count += 1 }
  }

  count
}

fn highest(numbers: [Number]) -> Number {
  numbers.max_by(it => it.units)
    else fail Fault.problem("there's no branch above to be the highest")
}

fn lowest(numbers: [Number]) -> Number {
  numbers.min_by(it => it.units) else fail Fault.problem("there's no branch above to be the lowest")
}
