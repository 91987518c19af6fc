// Why the table has the least cost of each amount, though it tries so few mixes.
part of costs

spec fn cost_in(steps: [Step?], amount: Int) -> Int? {
  if 0 <= amount < steps.size and steps[amount] is some(step) { step.cost } else { none }
}

// The table, carried on past its end by bulk packs.
spec fn continued(bulk: Pack, steps: [Step?], amount: Int) -> Int? {
  decreases max(amount + 1, 0)

  if amount < steps.size { return cost_in(steps, amount) }
  (try continued(bulk, steps, amount - bulk.holds)) + bulk.price
}

// `fill` has dealt with the amounts below `done`.
spec fn is_filled(ranked: [Pack], steps: [Step?], limit: Int, done: Int) -> Bool {
  is_sound(ranked, steps, done)
    and (every amount in 0..done { has_bulk(ranked, steps, amount) })
    and every amount in 0..done { is_extended(ranked, steps, limit, amount) }
}

// Each step but the first adds its pack to the mix for an amount below `done`.
spec fn is_sound(ranked: [Pack], steps: [Step?], done: Int) -> Bool {
  steps.size > 0
    and steps[0] is some(empty)
    and empty.cost == 0
    and empty.rank == ranked.size - 1
    and every amount in 1..steps.size {
      if steps[amount] is some(step) {
        step.rank < ranked.size
          and amount - ranked[step.rank].holds < done
          and cost_in(steps, amount - ranked[step.rank].holds)
            == step.cost - ranked[step.rank].price
      }
    }
}

spec fn has_bulk(ranked: [Pack], steps: [Step?], amount: Int) -> Bool {
  if ranked.size > 0 and cost_in(steps, amount - ranked[0].holds) is some(less) {
    cost_in(steps, amount) is some(cost) and cost <= less + ranked[0].price
  }
}

spec fn is_extended(ranked: [Pack], steps: [Step?], limit: Int, amount: Int) -> Bool {
  if 0 <= amount < steps.size and steps[amount] is some(step) {
    every rank in 1..step.rank + 1 { has_pack(ranked, steps, limit, amount, rank) }
  }
}

spec fn has_pack(ranked: [Pack], steps: [Step?], limit: Int, amount: Int, rank: Int) -> Bool {
  if 0 <= rank < ranked.size
      and amount + ranked[rank].holds < limit
      and cost_in(steps, amount) is some(cost) {
    cost_in(steps, amount + ranked[rank].holds) is some(more) and more <= cost + ranked[rank].price
  }
}

proof fn repeats_bulk(bulk: Pack, steps: [Step?], amount: Int, count: Int) {
  require count == 0 or (count > 0 and amount - (count - 1) * bulk.holds >= steps.size)
  claim if continued(bulk, steps, amount - count * bulk.holds) is some(less) {
    continued(bulk, steps, amount) is some(cost) and cost == less + count * bulk.price
  } else {
    continued(bulk, steps, amount) is none
  }

  decreases count

  if count > 0 { repeats_bulk(bulk, steps, amount - bulk.holds, count - 1) }
}

// Each cost is that of a real mix: nothing, or one pack more than a smaller amount's.
pub proof fn is_made_up(costs: Costs, amount: Int) {
  claim costs.at(0) == 0
  claim if amount != 0 and costs.at(amount) is some(cost) {
    amount > 0 and any pack in costs.ranked { costs.at(amount - pack.holds) == cost - pack.price }
  }
}

spec fn last_rank(steps: [Step?], amount: Int) -> Int {
  if 0 <= amount < steps.size and steps[amount] is some(step) { step.rank } else { 0 }
}

// No cost can be beaten by adding any pack to a smaller amount's mix.
pub proof fn is_unbeaten(costs: Costs, amount: Int, pack: Pack) {
  require costs.ranked.has(pack), amount + pack.holds < costs.limit
  claim if costs.at(amount) is some(cost) {
    costs.at(amount + pack.holds) is some(more) and more <= cost + pack.price
  }

  if costs.ranked.find(pack) is some(rank) { is_unbeaten_by(costs, amount, rank) }
}

// If `fill` didn't try the pack here, it tried the same two last packs in the other order.
proof fn is_unbeaten_by(costs: Costs, amount: Int, rank: Int) {
  require 0 <= rank < costs.ranked.size, amount + costs.ranked[rank].holds < costs.limit
  claim if costs.at(amount) is some(cost) {
    costs.at(amount + costs.ranked[rank].holds) is some(more)
      and more <= cost + costs.ranked[rank].price
  }

  decreases (max(amount + costs.ranked[rank].holds, 0), rank)

  holds = costs.ranked[rank].holds
  last = last_rank(costs.steps, amount)
  if costs.at(amount) is not none and rank > last {
    less = amount - costs.ranked[last].holds
    is_unbeaten_by(costs, less, rank)
    is_unbeaten_by(costs, less + holds, last)
  }
}
