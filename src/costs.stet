// The least that it costs to make up each amount exactly, from whole packs of one material.
//
// Amounts run to ten million tenths and there may be any number of packs, so it would be too slow
// to try each pack at each amount. The packs are ranked by value for money, and a mix is only built
// in one order, from its worst pack to its best. The best of all is the bulk pack. Sooner or later
// each cheapest mix is just a smaller one with another bulk pack, and the table stops there.
import ./prices { Pack }

pub type Costs {
  ranked: List<Pack>,
  steps: List<Step?>,  // for each amount, or none if no mix holds just that
  pub readonly limit: Size,
}

// What the cheapest mix costs, and the rank of the pack that was added to it last.
data Step { cost: Int, rank: Size }

// Covers the amounts below `limit`.
pub fn Costs.new(packs: [Pack], limit: Size) -> Costs {
  require packs.size > 0

  var ranked = copy packs
  ranked.sort_with(is_better_value)
  Costs { steps: fill(ranked, limit), ranked, limit }
}

// The order only matters for speed. A small bulk pack ends the table sooner.
fn is_better_value(pack: Pack, other: Pack) -> Bool {
  (pack.price * other.holds, pack.holds) < (other.price * pack.holds, other.holds)
}

fn fill(ranked: [Pack], limit: Size) -> List<Step?> {
  bulk = ranked[0]
  var steps: List<Step?> = [Step { cost: 0, rank: ranked.size - 1 }], amount = 0
  while amount < steps.size {
    // Bulk packs are added by looking back, so that they never make the table longer.
    if steps.get(amount - bulk.holds) is some(some(less)) {
      offer(edit steps, amount, Step { cost: less.cost + bulk.price, rank: 0 })
    }

    if steps[amount] is some(step) {
      for rank in 1..step.rank + 1 {
        more = amount + ranked[rank].holds
        if more < limit {
          offer(edit steps, more, Step { cost: step.cost + ranked[rank].price, rank })
        }
      }
    }

    amount += 1
  }

  steps
}

// A tie goes to the better rank, which leaves fewer packs to try from there.
fn offer(edit steps: List<Step?>, amount: Size, step: Step) {
  steps.grow_to(amount + 1, none)
  if steps[amount] is some(held) and (held.cost, held.rank) <= (step.cost, step.rank) { return }
  steps[amount] = step
}

// Returns none if no mix holds exactly this much.
pub fn Costs.least(self, amount: Int) -> Int? {
  require amount < @limit

  bulk = @ranked[0]
  count = if amount < @steps.size { 0 } else { (amount - @steps.size) / bulk.holds + 1 }
  step = try try @steps.get(amount - count * bulk.holds)
  step.cost + count * bulk.price
}
