part of fairness

import ../rounding

proof fn lowest_terms_keep_shares(sheet: Sheet, team: Int, exact: [Int], whole: Int) {
  require are_exact_shares(sheet.charged_table(), team, exact, whole)
  claim are_exact_shares(Network.of(sheet).usage, team, exact, whole)

  (typed, usage) = (sheet.charged_table(), Network.of(sheet).usage)
  prove every at in 0..usage.size {
    has_no_users(usage[at]) == has_no_users(typed[at])
      and sum_of_products(usage[at], exact) == usage[at].sum() * exact[at]
  } by {
    scale_keeps_average(
      usage[at],
      typed[at],
      max(ratios.divisor_of(typed[at]), 1),
      exact,
      exact[at],
    )
  }
}

proof fn scale_keeps_average(
  row: [Usage],
  scaled: [Usage],
  factor: Int,
  numbers: [Int],
  average: Int,
) {
  require factor > 0 and row.size == scaled.size == numbers.size
  require every at in 0..row.size { row[at] * factor == scaled[at] }
  require sum_of_products(scaled, numbers) == scaled.sum() * average
  claim sum_of_products(row, numbers) == row.sum() * average
  claim has_no_users(row) == has_no_users(scaled)

  sums_scale(row, scaled, factor, numbers)
}

proof fn sums_scale(row: [Usage], scaled: [Usage], factor: Int, numbers: [Int]) {
  require row.size == scaled.size == numbers.size
  require every at in 0..row.size { row[at] * factor == scaled[at] }
  claim sum_of_products(scaled, numbers) == factor * sum_of_products(row, numbers)
  claim scaled.sum() == factor * row.sum()

  last = row.size - 1
  if last >= 0 {
    sums_scale(row[..last], scaled[..last], factor, numbers[..last])
  }
}

proof fn parts_are_near(
  allocated: Allocation,
  usage: [[Usage]],
  bearer: Int,
  exact: [Int],
  whole: Int,
) {
  require allocated.follows(usage)
    and allocated.bearers.has(bearer)
    and are_exact_shares(usage, bearer, exact, whole)
  claim every source, split in allocated.splits {
    is_within_a_cent(allocated.part_of(bearer, source), split.cost * exact[source], whole)
  }

  if allocated.bearers.find(bearer) is some(at) {
    prove every source, split in allocated.splits {
      is_within_a_cent(split.parts[at], split.cost * exact[source], whole)
    } by {
      shares.exact_shares_are_unique(
        usage,
        bearer,
        allocated.shares_at(at),
        split.whole.value(),
        exact,
        whole,
      )
    }
  }
}

proof fn charge_is_near(
  allocated: Allocation,
  usage: [[Usage]],
  bearer: Int,
  exact: [Int],
  whole: Int,
) {
  require allocated.follows(usage) and allocated.bearers.has(bearer)
  require are_exact_shares(usage, bearer, exact, whole)

  due = sum_of_products(allocated.splits.map(split => split.cost), exact)
  claim is_within_a_cent(allocated.charge_of(bearer), due, whole)

  if allocated.bearers.find(bearer) is some(at) {
    (splits, own) = (allocated.splits, allocated.shares_at(at))
    cent = splits[0].whole.value()
    prove every split in splits { split.whole.value() == own[bearer] }
    shares.exact_shares_are_unique(usage, bearer, own, cent, exact, whole)

    errors_add_up(splits, at, cent, exact, whole)
  }
}

proof fn errors_add_up(splits: [Split], at: Int, cent: Int, exact: [Int], whole: Int) {
  require exact.size == splits.size and every source, split in splits {
    0 <= at < split.parts.size
      and split.whole.value() == cent
      and whole * split.weights[at].value() == cent * exact[source]
  }

  claim (splits.sum(split => split.parts[at]) * cent - rounding.total_error(splits, at)) * whole
    == sum_of_products(splits.map(split => split.cost), exact) * cent

  last = splits.size - 1
  if last >= 0 {
    errors_add_up(splits[..last], at, cent, exact[..last], whole)
    prove splits.map(split => split.cost)[..last] == splits[..last].map(split => split.cost)
  }
}

proof fn direct_row_is_as_typed(sheet: Sheet, source: Int) {
  require sheet.has_kind(source, :support)

  usage = direct_usage(Network.of(sheet))
  typed = used_by_teams(sheet, source)
  factor = max(ratios.divisor_of(sheet.charged_table()[source]), 1)
  claim every user in 0..typed.size { usage[source][user] * factor == typed[user] }
  claim typed.sum() == factor * usage[source].sum()
  claim has_no_users(usage[source]) == (typed.sum() == 0)
  claim every user in 0..typed.size {
    if usage[source][user] > 0 { has_no_users(usage[user]) }
  }

  sums_scale(usage[source], typed, factor, typed)
}

// If all of a provider's users keep what they get, then their shares are just their usage.
proof fn one_step_is_enough(allocated: Allocation, usage: [[Usage]], bearer: Int, source: Int) {
  require allocated.follows(usage)
    and allocated.bearers.has(bearer)
    and 0 <= source < usage.size
    and shares.is_square(usage)

  row = usage[source]
  split = allocated.splits[source]

  require row.sum() > 0 and every user in 0..row.size {
    if row[user] > 0 { has_no_users(usage[user]) }
  }

  claim is_within_a_cent(allocated.part_of(bearer, source), split.cost * row[bearer], row.sum())

  if allocated.bearers.find(bearer) is some(at) {
    exact = allocated.shares_at(at)
    prove are_exact_shares(usage, bearer, exact, split.whole.value())
    one_product_counts(row, exact, bearer)
    prove row.sum() * exact[source] == row[bearer] * split.whole.value()
  }
}

proof fn one_product_counts(row: [Usage], numbers: [Int], only: Int) {
  require row.size == numbers.size and 0 <= only
  require every at in 0..row.size { at == only or row[at] == 0 or numbers[at] == 0 }
  claim sum_of_products(row, numbers) == if only < row.size { row[only] * numbers[only] } else { 0 }

  last = row.size - 1
  if last >= 0 { one_product_counts(row[..last], numbers[..last], only) }
}
