part of fairness

proof fn lowest_terms_keep_shares(sheet: Sheet, team: Int, exact: [Int], whole: Int) {
  require are_exact_shares(sheet.charged_table(), team, exact, whole)
  claim are_exact_shares(Network.of(sheet).usage, team, exact, whole)

  (typed, usage) = (sheet.charged_table(), Network.of(sheet).usage)
  prove every at in 0..usage.size {
    has_no_users(usage[at]) == has_no_users(typed[at])
      and sum_of_products(usage[at], exact) == usage[at].sum() * exact[at]
  } by {
    scale_keeps_average(
      usage[at],
      typed[at],
      max(ratios.divisor_of(typed[at]), 1),
      exact,
      exact[at],
    )
  }
}

proof fn scale_keeps_average(
  row: [Usage],
  scaled: [Usage],
  factor: Int,
  numbers: [Int],
  average: Int,
) {
  require factor > 0 and row.size == scaled.size == numbers.size
  require every at in 0..row.size { row[at] * factor == scaled[at] }
  require sum_of_products(scaled, numbers) == scaled.sum() * average
  claim sum_of_products(row, numbers) == row.sum() * average
  claim has_no_users(row) == has_no_users(scaled)

  sums_scale(row, scaled, factor, numbers)
}

proof fn sums_scale(row: [Usage], scaled: [Usage], factor: Int, numbers: [Int]) {
  require row.size == scaled.size == numbers.size
  require every at in 0..row.size { row[at] * factor == scaled[at] }
  claim sum_of_products(scaled, numbers) == factor * sum_of_products(row, numbers)
  claim scaled.sum() == factor * row.sum()

  last = row.size - 1
  if last >= 0 {
    sums_scale(row[..last], scaled[..last], factor, numbers[..last])
  }
}
