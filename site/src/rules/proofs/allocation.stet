part of allocation

spec fn providers_among(count: Int, bearers: [Int]) -> [Int] {
  claim every at in result { 0 <= at < count }

  range_list(0, count).filter(at => not bearers.has(at))
}

spec fn pick(numbers: [Int], positions: [Int]) -> [Int] {
  positions.map(at => numbers.get(at) else 0)
}

spec fn coefficients_for(row: [Usage], provider: Int) -> [Int] {
  range_list(0, row.size)
    .map(user => if user == provider { row.sum() - row[user] } else { -row[user] })
}

spec fn is_equation_for(
  equation: Equation,
  row: [Usage],
  provider: Int,
  providers: [Int],
  bearers: [Int],
) -> Bool {
  equation.coefficients == pick(coefficients_for(row, provider), providers)
    and equation.constants == pick(row, bearers)
}

spec fn are_shares_of(
  shares: [Integer],
  source: Int,
  solution: Solution,
  providers: [Int],
  bearers: [Int],
) -> Bool {
  shares.size == bearers.size and every at, bearer in bearers {
    shares[at].value() == match providers.find(source) {
      some(unknown) => solution.numerator(unknown, at)
      none => if bearer == source { solution.denominator.value() } else { 0 }
    }
  }
}

// An equation has only the providers' terms, and moves the provider's own to the other side. This
// puts them back, for the first `count` users.
proof fn equation_is_an_average(
  row: [Usage],
  shares: [Int],
  bearers: [Int],
  provider: Int,
  bearer: Int,
  count: Int,
) {
  require 0 <= count <= row.size and shares.size == row.size
  require 0 <= provider < row.size and not bearers.has(provider)
  require 0 <= bearer < row.size and bearers.has(bearer)
  require every at in 0..row.size {
    if bearers.has(at) and at != bearer { shares[at] == 0 }
  }

  providers = providers_among(count, bearers)
  coefficients = coefficients_for(row, provider)
  claim sum_of_products(row[..count], shares[..count])
      + sum_of_products(pick(coefficients, providers), pick(shares, providers))
    == (if provider < count { row.sum() * shares[provider] } else { 0 })
      + (if bearer < count { row[bearer] * shares[bearer] } else { 0 })

  if count > 0 {
    last = count - 1
    equation_is_an_average(row, shares, bearers, provider, bearer, last)
    prove sum_of_products(row[..count], shares[..count])
      == sum_of_products(row[..last], shares[..last]) + row[last] * shares[last]
    if bearers.has(last) {
      prove providers == providers_among(last, bearers)
    } else {
      picks_one_more(coefficients, shares, providers_among(last, bearers), last)
      prove coefficients[last] * shares[last] + row[last] * shares[last]
        == if last == provider { row.sum() * shares[provider] } else { 0 }
    }
  }
}

proof fn picks_one_more(left: [Int], right: [Int], positions: [Int], at: Int) {
  require left.size == right.size and 0 <= at < left.size
  claim sum_of_products(pick(left, positions + [at]), pick(right, positions + [at]))
    == sum_of_products(pick(left, positions), pick(right, positions)) + left[at] * right[at]
}

proof fn solution_is_exact(
  usage: [List<Usage>],
  bearers: [Int],
  averages: [Equation],
  solution: Solution,
  found: Solution,
  at: Int,
) {
  providers = providers_among(usage.size, bearers)
  shares = found.answers_to(at, usage.size)

  require is_square(usage) and are_bearers(usage, bearers) and 0 <= at < bearers.size
  require averages.size == providers.size and solution.satisfies(averages)
  require every unknown, provider in providers {
    is_equation_for(averages[unknown], usage[provider], provider, providers, bearers)
  }

  require found.numerators.size == usage.size and every source, row in found.numerators {
    are_shares_of(row, source, solution, providers, bearers)
  }

  claim are_exact_shares(usage, bearers[at], shares, solution.denominator.value())

  prove every unknown, provider in providers { providers.find(provider) == unknown }
  prove every source in 0..usage.size {
    if bearers.has(source) {
      shares[source] == if source == bearers[at] { solution.denominator.value() } else { 0 }
    }
  }

  prove every unknown, provider in providers { shares[provider] == solution.numerator(unknown, at) }
  prove pick(shares, providers) == solution.answers_to(at, providers.size)
  prove every provider in 0..usage.size {
    sum_of_products(usage[provider], shares) == usage[provider].sum() * shares[provider]
  } by {
    if providers.find(provider) is some(unknown) {
      prove sum_of_products(averages[unknown].coefficients, solution.answers_to(at, providers.size))
        == averages[unknown].constants[at] * solution.denominator.value()
      equation_is_an_average(usage[provider], shares, bearers, provider, bearers[at], usage.size)
    } else {
      nothing_is_passed_on(usage[provider], shares)
    }
  }
}

proof fn rows_are_shares(usage: [List<Usage>], bearers: [Int], found: Solution) {
  whole = found.denominator.value()

  require is_square(usage) and has_no_trap(usage) and are_bearers(usage, bearers)
  require found.numerators.size == usage.size
    and every row in found.numerators { row.size == bearers.size }
  require every at, bearer in bearers {
    are_exact_shares(usage, bearer, found.answers_to(at, usage.size), whole)
  }

  claim every row in found.numerators { row.sum(it => it.value()) == whole }
  claim every row in found.numerators {
    every share in row { share.value() >= 0 }
  }

  prove every at in 0..bearers.size {
    every source in 0..usage.size { found.numerators[source][at].value() >= 0 }
  } by {
    shares.exact_shares_are_not_negative(
      usage,
      bearers[at],
      found.answers_to(at, usage.size),
      whole,
    )
  }

  columns = range_list(0, bearers.size).map(at => found.answers_to(at, usage.size))
  shares.exact_shares_add_up(usage, bearers, columns, whole)
  prove every source, row in found.numerators { row.sum(it => it.value()) == whole } by {
    row_is_across_columns(row, columns, source)
  }
}

proof fn row_is_across_columns(row: [Integer], columns: [[Int]], source: Int) {
  require row.size == columns.size and every at, column in columns {
    0 <= source < column.size and column[source] == row[at].value()
  }

  claim row.sum(it => it.value()) == columns.sum(column => column[source])

  last = row.size - 1
  if last >= 0 { row_is_across_columns(row[..last], columns[..last], source) }
}
