// The least that it costs to make up each amount exactly, from whole packs of one material.
//
// Amounts run to ten million tenths and there may be any number of packs, so it would be too slow
// to try each pack at each amount. The packs are ranked by value for money, and a mix is only built
// in one order, from its worst pack to its best. The best of all is the bulk pack. Sooner or later
// each cheapest mix is just a smaller one with another bulk pack, and the table stops there.
part proofs/costs

import ./prices { Pack }

pub type Costs {
  pub readonly ranked: List<Pack>,
  steps: List<Step?>,  // for each amount, or none if no mix holds just that
  pub readonly limit: Size,
}
  claim is_filled(@ranked, @steps, @limit, @steps.size)

// What the cheapest mix costs, and the rank of the pack that was added to it last.
data Step { cost: Int, rank: Size }

// Covers the amounts below `limit`.
pub fn Costs.new(packs: [Pack], limit: Size) -> Costs {
  require packs.size > 0
  claim result.limit == limit
  claim every pack in packs { result.ranked.has(pack) }
  claim every pack in result.ranked { packs.has(pack) }

  var ranked = copy packs
  ranked.sort_with(is_better_value)
  Costs { steps: fill(ranked, limit), ranked, limit }
}

// The order only matters for speed. A small bulk pack ends the table sooner.
fn is_better_value(pack: Pack, other: Pack) -> Bool {
  (pack.price * other.holds, pack.holds) < (other.price * pack.holds, other.holds)
}

fn fill(ranked: [Pack], limit: Size) -> List<Step?> {
  require ranked.size > 0
  claim is_filled(ranked, result, limit, result.size)

  bulk = ranked[0]
  var steps: List<Step?> = [Step { cost: 0, rank: ranked.size - 1 }], amount = 0
  while amount < steps.size {
    invariant 0 <= amount <= steps.size and is_filled(ranked, steps, limit, amount)

    // Bulk packs are added by looking back, so that they never make the table longer.
    if steps.get(amount - bulk.holds) is some(some(less)) {
      offer(edit steps, amount, Step { cost: less.cost + bulk.price, rank: 0 })
    }

    if steps[amount] is some(step) {
      for rank in 1..step.rank + 1 {
        invariant amount < steps.size and steps[amount] == step
        invariant is_sound(ranked, steps, amount + 1)
        invariant every done in 0..amount + 1 { has_bulk(ranked, steps, done) }
        invariant every done in 0..amount { is_extended(ranked, steps, limit, done) }
        invariant every tried in 1..rank { has_pack(ranked, steps, limit, amount, tried) }

        more = amount + ranked[rank].holds
        if more < limit {
          offer(edit steps, more, Step { cost: step.cost + ranked[rank].price, rank })
        }
      }
    }

    amount += 1
  }

  steps
}

// A tie goes to the better rank, which leaves fewer packs to try from there.
fn offer(edit steps: List<Step?>, amount: Size, step: Step) {
  steps.grow_to(amount + 1, none)
  if steps[amount] is some(held) and (held.cost, held.rank) <= (step.cost, step.rank) { return }
  steps[amount] = step
}

// Returns none if no mix holds exactly this much.
pub fn Costs.least(self, amount: Int) -> Int? {
  require amount < @limit
  claim result == @at(amount)

  bulk = @ranked[0]
  count = if amount < @steps.size { 0 } else { (amount - @steps.size) / bulk.holds + 1 }
  proof repeats_bulk(bulk, @steps, amount, count)
  step = try try @steps.get(amount - count * bulk.holds)
  step.cost + count * bulk.price
}

// What `least` returns. The lemmas in proofs/costs.stet say what's true of it.
pub spec fn Costs.at(self, amount: Int) -> Int? { continued(@ranked[0], @steps, amount) }
