// Follows each department's cost through a table of usage, to where it comes to rest.
import big { Integer }
import ./equations { Equation, Solution, sum_of_products }
import ./figures { Cost, Usage, max_cost }
import ./rounding
import ./shares {
  are_bearers, are_exact_shares, has_no_trap, has_no_users, is_square, nothing_is_passed_on,
}
import ./sheet { max_departments }
import ./split { Split, rounding_does_no_harm }

part proofs/allocation

pub type Allocation {
  // The positions of the departments that pass nothing on, and so bear the costs in the end.
  pub readonly bearers: List<Int>,
  // Every department's own cost, with a part for each bearer.
  pub readonly splits: List<Split>,
  // What each bearer is finally charged.
  pub readonly charges: List<Int>,
}
  claim @charges.size == @bearers.size
  claim every split in @splits { split.parts.size == @bearers.size }
  // A charge is just the sum of its parts from each original source.
  claim every at in 0..@charges.size { @charges[at] == @splits.sum(split => split.parts[at]) }
  claim @charges.sum() == @splits.sum(split => split.cost)
  // The odd cents don't pile up: each charge is less than a cent from exact too.
  claim rounding.is_even(@splits, @bearers.size)

// The splits' weights are the exact shares that this usage gives, all over the same whole.
pub spec fn Allocation.follows(self, usage: [[Usage]]) -> Bool {
  @splits.size == usage.size
    and has_no_trap(usage)
    and are_bearers(usage, @bearers)
    and every at, bearer in @bearers {
      every split in @splits {
        are_exact_shares(usage, bearer, @shares_at(at), split.whole.value())
      }
    }
}

// Each source's weight for one of the bearers.
pub spec fn Allocation.shares_at(self, at: Int) -> [Int] {
  require 0 <= at < @bearers.size

  @splits.map(split => split.weights[at].value())
}

// A department passes all that it has to its users, and keeps it if it has none. So every chain of
// users has to lead to a department with none.
pub fn allocate(costs: [Cost], usage: [List<Usage>]) -> Allocation {
  require usage.size == costs.size
  proved require is_square(usage) and has_no_trap(usage)
  claim result.follows(usage)
  claim result.splits.map(split => split.cost) == costs
  claim result.charges.sum() == costs.sum()
  claim every at in 0..costs.size {
    result.bearers.has(at) == usage[at].all(figure => figure == 0)
  }

  claim never panics except [equations.zero_pivot, equations.wrong_answer, "deep recursion"]
  claim terminates

  everyone = List.filled_by(costs.size, at => at)
  prove every at in everyone { 0 <= at < usage.size }
  bearers = everyone.filter(at => usage[at].all(figure => figure == 0))
  exact = final_shares(usage, bearers)
  var splits = List<Split>()
  for source, cost in costs {
    invariant splits.size == source
    invariant every at in 0..source {
      splits[at].cost == costs[at] and splits[at].weights == exact.numerators[at]
    }

    splits.push(rounding.to_nearest(Split(cost, exact.numerators[source])))
  }

  rounding.even_out(edit splits, bearers.size)
  charges = add_up(splits, bearers.size)
  prove every at in 0..bearers.size {
    splits.map(split => split.weights[at].value()) == exact.answers_to(at, usage.size)
  }

  prove every split in splits { split.whole.value() == exact.denominator.value() }
  Allocation { bearers, splits, charges }
}

// For each department, the shares of its cost that end with each bearer, over a common denominator.
// A provider's share is the average of its users' shares, weighted by their usage. That's one
// equation for each provider, and solving them together accounts for every trip round every circle.
fn final_shares(usage: [List<Usage>], bearers: [Int]) -> Solution {
  proved require is_square(usage) and has_no_trap(usage) and are_bearers(usage, bearers)
  claim result.numerators.size == usage.size
  claim every shares in result.numerators { shares.size == bearers.size }
  claim every row in result.numerators {
    every share in row { share.value() >= 0 }
  }

  claim every row in result.numerators { row.sum(it => it.value()) == result.denominator.value() }
  claim every at, bearer in bearers {
    are_exact_shares(usage, bearer, result.answers_to(at, usage.size), result.denominator.value())
  }

  claim never panics except [equations.zero_pivot, equations.wrong_answer, "deep recursion"]
  claim terminates

  everyone = List.filled_by(usage.size, at => at)
  prove everyone == range_list(0, usage.size)
  providers = everyone.filter(at => not bearers.has(at))
  prove providers == providers_among(usage.size, bearers)
  averages = providers.map(provider => equation_for(usage[provider], provider, providers, bearers))
  solution = equations.solve(averages)
  numerators = List.filled_by(usage.size, source => shares_of(source, solution, providers, bearers))
  found = Solution { numerators, denominator: copy solution.denominator }
  prove every at, bearer in bearers {
    are_exact_shares(usage, bearer, found.answers_to(at, usage.size), solution.denominator.value())
  } by {
    solution_is_exact(usage, bearers, averages, solution, found, at)
  }

  proof rows_are_shares(usage, bearers, found)
  found
}

fn equation_for(row: [Usage], provider: Int, providers: [Int], bearers: [Int]) -> Equation {
  proved require row.size <= max_departments
  proved require every at in providers { 0 <= at < row.size }
  proved require every at in bearers { 0 <= at < row.size }
  claim is_equation_for(result, row, provider, providers, bearers)
  claim never panics
  claim terminates

  Equation {
    coefficients: providers.map(user => if user == provider {
      row.sum() - row[user]
    } else {
      -row[user]
    }),
    constants: bearers.map(bearer => row[bearer]),
  }
}

fn shares_of(source: Int, solution: Solution, providers: [Int], bearers: [Int]) -> List<Integer> {
  proved require solution.numerators.size == providers.size
  proved require every row in solution.numerators { row.size == bearers.size }
  claim are_shares_of(result, source, solution, providers, bearers)
  claim never panics
  claim terminates

  match providers.find(source) {
    some(unknown) => List.filled_by(bearers.size, at => solution.numerators[unknown][at])
    none =>
      bearers.map(bearer => solution.denominator.mul_int(if bearer == source { 1 } else { 0 }))
  }
}

fn add_up(splits: [Split], bearers: Size) -> List<Int> {
  proved require every split in splits { split.parts.size == bearers }
  proved require splits.size <= max_departments
  claim result.size == bearers
  claim every at in 0..bearers { result[at] == splits.sum(split => split.parts[at]) }
  claim result.sum() == splits.sum(split => split.cost)
  claim never panics
  claim terminates

  var charges = List.filled(bearers, 0)
  for done, split in splits {
    invariant charges.size == bearers and every charge in charges { 0 <= charge <= done * max_cost }

    prove every at, part in split.parts { 0 <= part <= max_cost } by {
      rounding_does_no_harm(split, at)
    }

    charges = add_each(charges, split.parts)
  }

  charges
}

fn add_each(left: [Int], right: [Int]) -> List<Int> {
  proved require left.size == right.size
  proved require every at in 0..left.size { 0 <= left[at] + right[at] <= Int.max_value() }
  claim result.size == left.size and result.sum() == left.sum() + right.sum()
  claim every at in 0..left.size { result[at] == left[at] + right[at] }
  claim never panics
  claim terminates

  var sums = List<Int>()
  for at in 0..left.size { sums.push(left[at] + right[at]) }

  sums
}

// What a department is finally charged, which is nothing if it passes its costs on.
pub fn Allocation.charge_of(self, department: Int) -> Int {
  claim never panics
  claim terminates

  @bearers.find(department).map(at => @charges[at]) else 0
}

// How much of that charge began as the own cost of `source`.
pub fn Allocation.part_of(self, department: Int, source: Int) -> Int {
  require 0 <= source < @splits.size

  @bearers.find(department).map(at => @splits[source].parts[at]) else 0
}

// The charge, without what's left of the department's own cost.
pub fn Allocation.charged_by_others(self, department: Int) -> Int {
  @charge_of(department) - @part_of(department, department)
}

// A department with no users bears all of its own cost.
pub proof fn bearer_keeps_its_cost(allocation: Allocation, usage: [[Usage]], owner: Int) {
  require allocation.follows(usage) and 0 <= owner < usage.size and has_no_users(usage[owner])
  claim every department: Int {
    allocation.part_of(department, owner)
      == if department == owner { allocation.splits[owner].cost } else { 0 }
  }

  split = allocation.splits[owner]
  prove every at, bearer in allocation.bearers {
    split.parts[at] == if bearer == owner { split.cost } else { 0 }
  } by {
    prove allocation.shares_at(at)[owner] == if bearer == owner { split.whole.value() } else { 0 }
  }
}
