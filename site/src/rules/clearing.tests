import random

fn transfer(from: Int, to: Int, tenths: Int) -> Transfer {
  exact = Exact { numerator: Integer.from_int(tenths), denominator: Integer.from_int(10) }
  Transfer { from, to, exact }
}

test "the odd cent goes to the transfer that's nearest to earning it" {
  transfers = [transfer(0, 1, 33), transfer(0, 1, 34), transfer(0, 1, 33)]
  expect clear([10, -10], transfers, 1) == Cleared { amounts: [3, 4, 3], tolerance: 1 }
}

test "a transfer that's a hair over a whole cent may be rounded up, and a whole one may not" {
  huge = Integer.from_int(10).pow(40)
  exact = Exact { numerator: huge.add_int(1), denominator: huge }
  expect clear([2, -2], [Transfer { from: 0, to: 1, exact }], 9)?.tolerance == 1
  expect clear([2, -2], [transfer(0, 1, 10)], 9)?.tolerance == 2
}

// Tries every choice of amounts, and returns the least tolerance and then the least error, in
// tenths of a cent.
fn best_by_trial(balances: [Int], links: [(Int, Int, Int)], max_tolerance: Int) -> (Int, Int)? {
  var found = List<(Int, Int)>()
  for choice in 0..8.pow(links.size) {
    amounts = List.filled_by(links.size, at => choice / 8.pow(at) % 8)
    if score(balances, links, amounts) is some(it) and it.0 <= max_tolerance { found.push(it) }
  }

  found.sorted().first().map(it => it)
}

fn score(balances: [Int], links: [(Int, Int, Int)], amounts: [Int]) -> (Int, Int)? {
  var left = balances.map(it => it), errors = List<Int>()
  for at, (from, to, tenths) in links {
    left[from] -= amounts[at]
    left[to] += amounts[at]
    errors.push((10 * amounts[at] - tenths).abs())
  }

  if left.any(it => it != 0) or amounts.any(it => it < 0) { return none }
  ((errors.max() else 0) / 10 + 1, errors.sum())
}

test "no other amounts clear with less tolerance, or with as much and less error" (seed: u64) {
  set_time_limit(120s)
  var dice = random.new(seed)
  links = List.filled_by(4, _ => (dice.below(3), dice.below(3), dice.below(41)))
  (first, second) = (dice.below(9) - 4, dice.below(9) - 4)
  balances = [first, second, -first - second]
  best = best_by_trial(balances, links, 4)
  match clear(balances, links.map(((from, to, tenths)) => transfer(from, to, tenths)), 4) {
    some(cleared) => {
      expect score(balances, links, cleared.amounts) == best
      expect best?.0 == cleared.tolerance
    }
    none => expect best is none
  }
}
