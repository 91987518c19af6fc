// Each pair is what a pack holds and its price.
fn listed(pairs: [(Int, Int)]) -> List<Pack> {
  List.filled_by(pairs.size, at => Pack { name: "{at}", holds: pairs[at].0, price: pairs[at].1 })
}

// Returns how many of each pack are bought.
fn bought(pairs: [(Int, Int)], need: Need) -> List<Int> {
  packs = listed(pairs)
  lots = cheapest(packs, need)
  expect lots.all(lot => lot.count > 0) and lots.map(lot => lot.pack.name).is_sorted()
  packs.map(pack => lots.filter(lot => lot.pack == pack).sum(lot => lot.count))
}

// Lists every mix that has no more of a pack than it takes to cover what the earlier ones leave.
fn all_mixes(pairs: [(Int, Int)], need: Int) -> List<List<Int>> {
  (holds, _) = pairs.first() else return if need > 0 { [] } else { [[]] }
  var mixes = List<List<Int>>()
  for count in 0..=max(need, 0).ceil_div(holds) {
    for rest in all_mixes(pairs[1..], need - count * holds) { mixes.push([count] + rest) }
  }

  mixes
}

// The rule, word for word.
fn slow_bought(pairs: [(Int, Int)], need: Int) -> List<Int> {
  all_mixes(pairs, need).min_by(
    counts => (
      List.filled_by(pairs.size, at => counts[at] * pairs[at].1).sum(),
      List.filled_by(pairs.size, at => counts[at] * pairs[at].0).sum() - need,
      counts.map(count => -count),
    )
  ) else panic("some mix holds enough")
}

test "the cheapest mix needn't have the pack that's the best value" {
  expect bought([(2000, 1600), (1500, 1275), (61, 70)], 3000) == [0, 2, 0]
  expect bought([(750, 190), (9000, 1800)], 7000) == [0, 1]
}

test "a tie goes to the least spare, and then to the packs that are listed first" {
  expect bought([(100, 12), (40, 6)], 70) == [0, 2]
  expect bought([(100, 80), (50, 40)], 250) == [2, 1]
  expect bought([(50, 40), (100, 80)], 250) == [5, 0]
  expect bought([(5, 0), (3, 0)], 11) == [1, 2]
  expect bought([(7, 1), (7, 1)], 15) == [3, 0]
}

test "the least and the greatest needs, with the smallest and the largest packs" {
  expect bought([(100_000, 100_000_000)], 1) == [1]
  expect bought([(1, 100_000_000)], max_need) == [10_000_000]
  expect bought([(1, 0), (100_000, 0)], max_need) == [10_000_000, 0]
  expect bought([(100_000, 100_000), (1, 2)], max_need - 1) == [100, 0]
  expect bought([(100_000, 100_000), (99_999, 99_999)], max_need - 37) == [63, 37]
}

test "every small choice among three packs follows the rule" {
  var choices = List<(Int, Int)>()
  for holds in [1, 2, 3, 5] {
    for price in [0, 2, 3, 5] { choices.push((holds, price)) }
  }

  for first in choices {
    for second in choices {
      for third in choices {
        for need in [1, 4, 7, 11] {
          expect bought([first, second, third], need) == slow_bought([first, second, third], need)
        }
      }
    }
  }
}

type Few = Int where 3 <= it <= 25
type Markup = Int where 0 <= it <= 4
type Offers = List<(Few, Markup)> where 1 <= it.size <= 5
type SmallNeed = Int where 1 <= it <= 50

test "packs of nearly the same value follow the rule" (offers: Offers, need: SmallNeed) {
  rate = each(0, 1, 10)
  pairs: List<(Int, Int)> = offers.map(((holds, markup)) => (holds, holds * rate + markup))
  expect bought(pairs, need) == slow_bought(pairs, need)
}

type Pair = (prices.Holds, prices.Price)
type Large = Int where 1000 <= it <= 100_000

test "a large need follows the rule too" (
  large: Large,
  price: prices.Price,
  other: Pair,
  need: Need,
) {
  // With two packs, the count of one settles the other's.
  var best: (Int, Int, Int, Int)? = none
  for count in 0..=need.ceil_div(large) {
    rest = max(need - count * large, 0).ceil_div(other.0)
    ranking = (count * price + rest * other.1, count * large + rest * other.0, -count, rest)
    best = min(best else ranking, ranking)
  }

  (_, _, fewest, rest) = best else panic("some mix holds enough")
  expect bought([(large, price), other], need) == [-fewest, rest]
}
