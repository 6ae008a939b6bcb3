// What it means for a share to be the right one. These definitions are only for claims, and share
// no code with the solver.
import ./equations { sum_of_products }
import ./figures { Usage }

pub spec fn is_square(usage: [List<Usage>]) -> Bool {
  every row in usage { row.size == usage.size }
}

pub spec fn has_no_users(row: [Usage]) -> Bool { row.all(figure => figure == 0) }

// Of each cent that a department has, shares[department] / whole ends with `bearer`. A department
// with no users keeps its cent. Any other passes it to its users, in proportion to their usage.
pub spec fn are_exact_shares(usage: [List<Usage>], bearer: Int, shares: [Int], whole: Int) -> Bool {
  whole > 0 and are_averages(usage, shares) and every at in 0..usage.size {
    if has_no_users(usage[at]) {
      shares[at] == if at == bearer { whole } else { 0 }
    }
  }
}

// Each provider's number is the average of its users' numbers, weighted by their usage.
pub spec fn are_averages(usage: [List<Usage>], numbers: [Int]) -> Bool {
  is_square(usage) and numbers.size == usage.size and every at in 0..usage.size {
    sum_of_products(usage[at], numbers) == usage[at].sum() * numbers[at]
  }
}
