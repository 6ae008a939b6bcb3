import random
import ./figures { Cost }

fn split_of(cost: Cost, weights: [Int]) -> Split {
  Split(cost, weights.map(weight => Integer.from_int(weight)))
}

fn totals(splits: [Split], teams: Size) -> List<Int> {
  List.filled_by(teams, team => splits.sum(split => split.parts[team]))
}

test "the odd cent of one cost goes to the largest remainder" {
  expect to_nearest(split_of(1, [3, 4, 0, 3])).parts == [0, 1, 0, 0]
  expect to_nearest(split_of(100, [2, 1])).parts == [67, 33]
}

test "three costs that are each split three ways come out even" {
  var splits = List.filled(3, split_of(10_000, [1, 1, 1]))
  even_out(edit splits, 3)
  expect totals(splits, 3) == [10_000, 10_000, 10_000]
}

test "a cent is passed on through a team that's already right" {
  // The exact totals are 1, 2 and 1, and the outer teams share no cost.
  var splits = List.filled(2, split_of(1, [1, 1, 0])) + List.filled(2, split_of(1, [0, 1, 1]))
  expect totals(splits, 3) == [0, 2, 2]
  even_out(edit splits, 3)
  expect totals(splits, 3) == [1, 2, 1]
}

test "every team's total ends less than a cent from exact" (seed: u64) {
  var dice = random.new(seed)
  (teams, whole) = (1 + dice.below(6), 1 + dice.below(12))
  var splits = List<Split>(), exact = List.filled(teams, 0)
  for _ in 0..dice.below(12) {
    var weights = List.filled(teams, 0)
    for _ in 0..whole { weights[dice.below(teams)] += 1 }

    cost = dice.below(50)
    splits.push(split_of(cost, weights))
    for team, weight in weights { exact[team] += cost * weight }
  }

  even_out(edit splits, teams)
  for team, total in totals(splits, teams) { expect (total * whole - exact[team]).abs() < whole }
}
