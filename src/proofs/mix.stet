// Why no pile of packs beats the mix that's chosen.
part of mix

// The target is the cheapest amount in `need..end`, and the smallest of those that tie.
spec fn is_best(costs: Costs, need: Int, end: Int, target: Target) -> Bool {
  need <= target.holds < end
    and costs.at(target.holds) == target.cost
    and every holds in need..end {
      if costs.at(holds) is some(cost) {
        cost > target.cost or (cost == target.cost and holds >= target.holds)
      }
    }
}

// Stack a pile a pack at a time. It's within the table up to the pack that makes it hold enough,
// and any more only add to its cost and its spare.
proof fn beats_every_pile(costs: Costs, need: Int, target: Target, pile: [Pack]) {
  require need > 0, is_best(costs, need, costs.limit, target)
  require every pack in pile { costs.ranked.has(pack) and need + pack.holds <= costs.limit }
  claim if pile.sum(pack => pack.holds) >= need {
    is_no_better(pile, target.cost, target.holds)
  } else {
    costs.at(pile.sum(pack => pack.holds)) is some(cost) and cost <= pile.sum(pack => pack.price)
  }

  decreases pile.size

  if pile.last() is some(last) {
    rest = pile[..pile.size - 1]
    beats_every_pile(costs, need, target, rest)
    if rest.sum(pack => pack.holds) < need {
      is_unbeaten(costs, rest.sum(pack => pack.holds), last)
    }
  }
}

// Some mix with this cost for this amount has the pack in it.
spec fn fits(costs: Costs, holds: Int, cost: Int, pack: Pack) -> Bool {
  costs.at(holds - pack.holds) == cost - pack.price
}

// Once as many as will fit are taken of the pack at `at`, neither it nor an earlier one fits the
// rest.
proof fn leaves_none_that_fit(costs: Costs, target: Target, packs: [Pack], at: Int, count: Int) {
  require 0 <= at < packs.size, count >= 0, every pack in packs { costs.ranked.has(pack) }
  require target.holds < costs.limit, costs.at(target.holds) == target.cost
  require every done in 0..at { not fits(costs, target.holds, target.cost, packs[done]) }
  require target.holds < (count + 1) * packs[at].holds
    or costs.at(target.holds - (count + 1) * packs[at].holds)
      != target.cost - (count + 1) * packs[at].price
  claim every done in 0..at + 1 {
    not fits(
      costs,
      target.holds - count * packs[at].holds,
      target.cost - count * packs[at].price,
      packs[done],
    )
  } by {
    if done < at { still_misfits(costs, target, packs[done], packs[at], count) }
  }
}

// A pack that doesn't fit the target doesn't fit what's left of it after some of another either.
proof fn still_misfits(costs: Costs, target: Target, misfit: Pack, taken: Pack, count: Int) {
  require costs.ranked.has(misfit), costs.ranked.has(taken), count >= 0
  require target.holds < costs.limit, costs.at(target.holds) == target.cost
  require not fits(costs, target.holds, target.cost, misfit)
  claim not fits(
    costs,
    target.holds - count * taken.holds,
    target.cost - count * taken.price,
    misfit,
  )

  is_unbeaten_by_many(costs, target.holds - misfit.holds, taken, count)
  is_unbeaten(costs, target.holds - misfit.holds, misfit)
}

proof fn is_unbeaten_by_many(costs: Costs, amount: Int, pack: Pack, count: Int) {
  require costs.ranked.has(pack), amount < costs.limit, count >= 0
  claim if costs.at(amount - count * pack.holds) is some(less) {
    costs.at(amount) is some(cost) and cost <= less + count * pack.price
  }

  decreases count

  if count > 0 {
    is_unbeaten_by_many(costs, amount - pack.holds, pack, count - 1)
    is_unbeaten(costs, amount - pack.holds, pack)
  }
}
