// What it means for a share to be the right one. These definitions are only for claims, and share
// no code with the solver.
import ./equations { sum_of_products }
import ./figures { Usage }
import ./sheet { max_departments }

part proofs/shares

pub spec fn is_square(usage: [[Usage]]) -> Bool {
  every row in usage { row.size == usage.size }
}

pub spec fn has_no_users(row: [Usage]) -> Bool { row.all(figure => figure == 0) }

// These are the departments with no users, each listed once.
pub spec fn are_bearers(usage: [[Usage]], bearers: [Int]) -> Bool {
  (every at in bearers { 0 <= at < usage.size })
    and (every at in 0..usage.size { bearers.has(at) == has_no_users(usage[at]) })
    and every at, bearer in bearers { bearers.find(bearer) == at }
}

// Of each cent that a department has, shares[department] / whole ends with `bearer`. A department
// with no users keeps its cent. Any other passes it to its users, in proportion to their usage.
pub spec fn are_exact_shares(usage: [[Usage]], bearer: Int, shares: [Int], whole: Int) -> Bool {
  whole > 0 and are_averages(usage, shares) and every at in 0..usage.size {
    if has_no_users(usage[at]) {
      shares[at] == if at == bearer { whole } else { 0 }
    }
  }
}

// Each provider's number is the average of its users' numbers, weighted by their usage.
pub spec fn are_averages(usage: [[Usage]], numbers: [Int]) -> Bool {
  is_square(usage) and numbers.size == usage.size and every at in 0..usage.size {
    sum_of_products(usage[at], numbers) == usage[at].sum() * numbers[at]
  }
}

// A whole number of cents is less than one from an exact amount, which is numerator / whole.
pub spec fn is_within_a_cent(cents: Int, numerator: Int, whole: Int) -> Bool {
  -whole < cents * whole - numerator < whole
}

// Each member of the group has users, but only inside the group.
pub spec fn is_trap(usage: [[Usage]], group: [Bool]) -> Bool {
  is_square(usage) and group.size == usage.size and every member in 0..usage.size {
    if group[member] {
      not has_no_users(usage[member]) and every user in 0..usage.size {
        if usage[member][user] > 0 { group[user] }
      }
    }
  }
}

pub spec fn has_no_trap(usage: [[Usage]]) -> Bool {
  usage.size <= max_departments and every group: List<Bool> {
    if is_trap(usage, group) { not group.has(true) }
  }
}

// There's only one right answer.
pub proof fn exact_shares_are_unique(
  usage: [[Usage]],
  bearer: Int,
  shares: [Int],
  whole: Int,
  other_shares: [Int],
  other_whole: Int,
) {
  require has_no_trap(usage) and are_exact_shares(usage, bearer, shares, whole)
  require are_exact_shares(usage, bearer, other_shares, other_whole)
  claim every at in 0..usage.size { other_whole * shares[at] == whole * other_shares[at] }

  averages_agree(usage, other_whole, shares, whole, other_shares)
}

pub proof fn exact_shares_are_not_negative(
  usage: [[Usage]],
  bearer: Int,
  shares: [Int],
  whole: Int,
) {
  require has_no_trap(usage) and are_exact_shares(usage, bearer, shares, whole)
  claim every share in shares { share >= 0 }

  averages_are_not_negative(usage, shares)
}

// Nobody outside the group serves a member, so none of their costs ends with one.
pub proof fn outsiders_have_no_share(
  usage: [[Usage]],
  bearer: Int,
  shares: [Int],
  whole: Int,
  group: [Bool],
) {
  require has_no_trap(usage) and are_exact_shares(usage, bearer, shares, whole)
  require group.size == usage.size and group.get(bearer) == true
  require every provider in 0..usage.size {
    every user in 0..usage.size {
      if group[user] and usage[provider][user] > 0 { group[provider] }
    }
  }

  claim every at in 0..usage.size { group[at] or shares[at] == 0 }

  // Without the group's rows, the opposites of the others' shares are averages too.
  rest = range_list(0, usage.size)
    .map(at => usage[at].map(figure => if group[at] { Usage(0) } else { figure }))
  opposites = range_list(0, usage.size).map(at => if group[at] { 0 } else { -shares[at] })
  prove every at in 0..usage.size {
    sum_of_products(rest[at], opposites) == rest[at].sum() * opposites[at]
  } by {
    if group[at] {
      nothing_is_passed_on(rest[at], opposites)
    } else {
      prove rest[at] == usage[at]
      products_turn_round(usage[at], shares, opposites)
    }
  }

  averages_are_not_negative(rest, opposites)
  averages_are_not_negative(usage, shares)
}

// Between them, the bearers get the whole of each cost. There's a column of shares for each.
pub proof fn exact_shares_add_up(usage: [[Usage]], bearers: [Int], columns: [[Int]], whole: Int) {
  require is_square(usage)
    and has_no_trap(usage)
    and are_bearers(usage, bearers)
    and columns.size == bearers.size
  require every at, column in columns { are_exact_shares(usage, bearers[at], column, whole) }
  claim every source in 0..usage.size { columns.sum(column => column[source]) == whole }

  ones = range_list(0, usage.size).map(_ => 1)
  totals = totals_of(columns, usage.size)
  prove every row in usage { sum_of_products(row, ones) == row.sum() }

  totals_are_averages(usage, columns, ones)
  prove every source in 0..usage.size {
    if has_no_users(usage[source]) { totals[source] == whole }
  } by {
    if bearers.find(source) is some(own) { only_one_column_counts(columns, source, own) }
  }

  averages_agree(usage, 1, totals, whole, ones)
}
