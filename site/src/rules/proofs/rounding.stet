part of rounding

spec fn are_excesses(splits: [Split], teams: Int, excesses: [List<Integer>]) -> Bool {
  excesses.size == splits.size and every at, row in excesses {
    row.size == teams and every team in 0..teams { row[team].value() == splits[at].error(team) }
  }
}

spec fn has_cent_to_pass(excesses: [List<Integer>], from: Int, to: Int) -> Bool {
  require every row in excesses { 0 <= from < row.size and 0 <= to < row.size }

  any row in excesses { row[from].value() > 0 and row[to].value() < 0 }
}

spec fn can_pass(splits: [Split], from: Int, to: Int) -> Bool {
  any split in splits { split.error(from) > 0 and split.error(to) < 0 }
}

spec fn are_passes(splits: [Split], teams: Int, passes: [List<Int>]) -> Bool {
  passes.size == teams and reach.are_links(passes) and every from in 0..teams {
    every to in 0..teams { passes[from].has(to) == can_pass(splits, from, to) }
  }
}

// The group has everyone that a cent could be passed to from this team, and none of them needs it.
spec fn has_no_taker(
  splits: [Split],
  passes: [List<Int>],
  cent: Int,
  from: Int,
  group: [Bool],
) -> Bool {
  has_no_exit(passes, group)
    and 0 <= from < group.size
    and group[from]
    and every to in 0..group.size {
      if group[to] { total_error(splits, to) >= total_error(splits, from) - cent }
    }
}

// A group that can't pass a cent out isn't overcharged as a whole. If a team were a cent over,
// those that it reaches would be such a group, and overcharged. If it were a cent under, those that
// the overcharged teams reach would be one, and everyone else would be undercharged.
proof fn no_chain_means_even(splits: [Split], teams: Int, passes: [List<Int>], searched: [[Bool]]) {
  require splits.size > 0 and are_alike(splits, teams) and are_passes(splits, teams, passes)

  cent = splits[0].whole.value()

  require searched.size == teams
    and every team, group in searched { has_no_taker(splits, passes, cent, team, group) }

  claim is_even(splits, teams)

  errors = errors_of(splits, teams)
  prove every team in 0..teams { errors[team] < cent } by {
    group_is_not_overcharged(splits, teams, searched[team])
    sum_in_has_its_terms_sign(searched[team], errors)
  }

  downstream = range_list(0, teams).map(to => is_downstream(searched, errors, to))
  rest = downstream.map(it => not it)
  prove every team in 0..teams {
    if errors[team] > 0 { downstream[team] }
  }

  prove every team in 0..teams {
    if downstream[team] { errors[team] > -cent }
  }

  group_is_not_overcharged(splits, teams, downstream)
  sums_in_and_out(downstream, rest, errors)
  sum_in_has_its_terms_sign(rest, errors)
}

spec fn is_downstream(searched: [[Bool]], errors: [Int], to: Int) -> Bool {
  require searched.size == errors.size

  any from in 0..errors.size {
    errors[from] > 0 and 0 <= to < searched[from].size and searched[from][to]
  }
}

spec fn errors_of(splits: [Split], teams: Int) -> [Int] {
  range_list(0, teams).map(team => total_error(splits, team))
}

spec fn sum_in(group: [Bool], numbers: [Int]) -> Int {
  require group.size == numbers.size

  last = group.size - 1
  if last < 0 { return 0 }
  sum_in(group[..last], numbers[..last]) + if group[last] { numbers[last] } else { 0 }
}

// In each split, either no member was rounded up, or nobody else was rounded down.
proof fn group_is_not_overcharged(splits: [Split], teams: Int, group: [Bool]) {
  require group.size == teams and every split in splits { split.parts.size == teams }
  require every from in 0..teams {
    every to in 0..teams {
      if group[from] and can_pass(splits, from, to) { group[to] }
    }
  }

  errors = errors_of(splits, teams)
  claim errors.sum() == 0 and sum_in(group, errors) <= 0

  rest = group.map(it => not it)
  last = splits.size - 1
  if last >= 0 {
    group_is_not_overcharged(splits[..last], teams, group)
    own = range_list(0, teams).map(team => splits[last].error(team))
    errors_cancel(splits[last], own)

    sums_in_and_out(group, rest, own)
    sum_in_has_its_terms_sign(group, own)
    sum_in_has_its_terms_sign(rest, own)
    sums_add(group, errors_of(splits[..last], teams), own, errors)
  }
}

proof fn errors_cancel(split: Split, errors: [Int]) {
  count = errors.size

  require count <= split.parts.size and every at, error in errors { error == split.error(at) }

  claim errors.sum()
    == split.parts[..count].sum() * split.whole.value()
      - split.cost * split.weights[..count].sum(it => it.value())

  if count > 0 { errors_cancel(split, errors[..count - 1]) }
}

proof fn sum_in_has_its_terms_sign(group: [Bool], numbers: [Int]) {
  require group.size == numbers.size

  total = sum_in(group, numbers)
  claim (any at, number in numbers { group[at] and number < 0 })
    or (total >= 0 and every at, number in numbers {
      if group[at] { total >= number }
    })

  claim (any at, number in numbers { group[at] and number > 0 })
    or (total <= 0 and every at, number in numbers {
      if group[at] { total <= number }
    })

  last = group.size - 1
  if last >= 0 { sum_in_has_its_terms_sign(group[..last], numbers[..last]) }
}

proof fn sums_in_and_out(group: [Bool], rest: [Bool], numbers: [Int]) {
  require group.size == rest.size == numbers.size
    and every at in 0..group.size { rest[at] != group[at] }
  claim sum_in(group, numbers) + sum_in(rest, numbers) == numbers.sum()

  last = group.size - 1
  if last >= 0 {
    sums_in_and_out(group[..last], rest[..last], numbers[..last])
  }
}

proof fn sums_add(group: [Bool], left: [Int], right: [Int], both: [Int]) {
  require group.size == left.size == right.size == both.size
  require every at in 0..group.size { both[at] == left[at] + right[at] }
  claim both.sum() == left.sum() + right.sum()
  claim sum_in(group, both) == sum_in(group, left) + sum_in(group, right)

  last = group.size - 1
  if last >= 0 {
    sums_add(group[..last], left[..last], right[..last], both[..last])
  }
}

spec fn is_chain(splits: [Split], teams: Int, chain: [Int]) -> Bool {
  splits.size > 0
    and chain.size > 0
    and (every team in chain { 0 <= team < teams })
    and (every link in 1..chain.size { can_pass(splits, chain[link - 1], chain[link]) })
    and every at in 0..chain.size {
      every earlier in 0..at { chain[earlier] != chain[at] }
    }
}

spec fn would_help(splits: [Split], chain: [Int]) -> Bool {
  splits.size > 0
    and chain.size > 0
    and total_error(splits, chain[chain.size - 1])
      < total_error(splits, chain[0]) - splits[0].whole.value()
}

spec fn has_cent_moved(after: [Split], before: [Split], teams: Int, from: Int, to: Int) -> Bool {
  before.size > 0 and every team in 0..teams {
    total_error(after, team)
      == total_error(before, team) + change_at(team, from, to, before[0].whole.value())
  }
}

spec fn sum_of_squares(numbers: [Int]) -> Int {
  claim result >= 0

  last = numbers.last() else return 0
  sum_of_squares(numbers[..numbers.size - 1]) + last * last
}

proof fn squares_shrink(before: [Int], after: [Int], from: Int, to: Int, cent: Int) {
  require before.size == after.size and 0 <= from < before.size and 0 <= to < before.size
  require every at in 0..before.size { after[at] == before[at] + change_at(at, from, to, cent) }
  require cent > 0 and before[to] < before[from] - cent
  claim sum_of_squares(after) < sum_of_squares(before)

  squares_change(before, after, from, to, cent)
}

proof fn squares_change(before: [Int], after: [Int], from: Int, to: Int, cent: Int) {
  require before.size == after.size and 0 <= from and 0 <= to and from != to
  require every at in 0..before.size { after[at] == before[at] + change_at(at, from, to, cent) }
  claim sum_of_squares(after)
    == sum_of_squares(before)
      + (if from < before.size { cent * (cent - 2 * before[from]) } else { 0 })
      + (if to < before.size { cent * (cent + 2 * before[to]) } else { 0 })

  last = before.size - 1
  if last >= 0 {
    squares_change(before[..last], after[..last], from, to, cent)
  }
}
