// The working, as a textbook would show it. A support department's full cost is its own cost and
// its share of the full costs of those that serve it. The final charges aren't made from these
// figures, so a controller can use them as a check.
import big { Integer }
import ./clearing { Exact }
import ./equations { Equation }
import ./figures { Rate, max_cost, usage_unit }
import ./network { Network }

// An exact number of cents.
pub type FullCost { pub readonly department: Int, numerator: Integer, denominator: Integer }

// Returns one for each support department that isn't idle. The network mustn't have a dead end.
pub fn of(network: Network) -> List<FullCost> {
  supports = network.positions().filter(at => not network.is_team(at) and not network.is_idle(at))
  usage = network.usage

  // The unknowns are the prices of a unit of each service. What a department charges for its own,
  // less what it pays for the others, is its own cost.
  prices = equations.solve(supports.map(user => Equation {
    coefficients: supports.map(provider => if provider == user {
      usage[user].sum()
    } else {
      -usage[provider][user]
    }),
    constants: [network.costs[user]],
  }))

  List.filled_by(supports.size, at => FullCost {
    department: supports[at],
    numerator: prices.numerators[at][0].mul_int(usage[supports[at]].sum()),
    denominator: prices.denominator,
  })
}

// To the nearest cent. A circle with a very thin way out can make this too large for an Int.
pub fn FullCost.cents(self) -> Int? { nearest(@numerator, @denominator) }

pub fn FullCost.is_too_large(self) -> Bool {
  // That's a trillion dollars or more.
  claim result == (@numerator.value() >= 1_000_000_000_000 * 100 * @denominator.value())

  @numerator.compare(@denominator.mul_int(max_cost + 1)) >= 0
}

// The exact charge for `used` out of `total`.
pub fn FullCost.share(self, used: Int, total: Int) -> Exact {
  Exact { numerator: @numerator.mul_int(used), denominator: @denominator.mul_int(total) }
}

// Whether `cents` is less than `tolerance` cents from that share.
pub fn FullCost.is_near(self, used: Int, total: Int, cents: Int, tolerance: Int) -> Bool {
  claim result == @share_is_near(used, total, cents, tolerance)

  Exact { numerator, denominator } = @share(used, total)
  denominator.mul_int(cents).sub(numerator).abs().compare(denominator.mul_int(tolerance)) < 0
}

// The same, for claims.
pub spec fn FullCost.share_is_near(
  self,
  used: Int,
  total: Int,
  cents: Int,
  tolerance: Int,
) -> Bool {
  whole = @denominator.value() * total
  -tolerance * whole < cents * whole - @numerator.value() * used < tolerance * whole
}

// The cost of one hour, desk or square foot. It has the fewest decimals, four at least, at which it
// rounds to four significant digits. It's none if it's too large for an Int.
pub fn FullCost.rate(self, total_usage: Int) -> Rate? {
  require total_usage > 0

  // Only a service that costs nothing has a rate of zero.
  claim if result is some(rate) { (rate.digits == 0) == (@numerator.value() == 0) }

  // Any other is within 0.05% of the exact rate.
  claim if result is some(rate) {
    exact = @numerator.value() * 100 * usage_unit * big.power(10, rate.decimals - 4)
    shown = rate.digits * @denominator.value() * total_usage
    2000 * (shown - exact).abs() <= shown.abs()
  }

  divisor = @denominator.mul_int(total_usage)
  var scaled = @numerator.mul_int(100 * usage_unit), decimals = 4
  loop {
    invariant decimals >= 4
    invariant scaled.value() == @numerator.value() * 100 * usage_unit * big.power(10, decimals - 4)

    digits = try nearest(scaled, divisor)
    if digits >= 1000 or scaled.is_zero() { return Rate { digits, decimals } }
    scaled = scaled.mul_int(10)
    decimals += 1
  }
}

fn nearest(numerator: Integer, denominator: Integer) -> Int? {
  (try numerator.div_rounded(denominator, :half_up)).to_int()
}
