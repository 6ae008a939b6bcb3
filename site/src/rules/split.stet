// One department's cost, cut into whole cents.
import big { Integer }
import ./figures { Cost }

// The exact share of part i is cost × weights[i] / whole.
pub type Split {
  pub readonly cost: Cost,
  pub readonly weights: List<Integer>,
  pub readonly whole: Integer,
  pub readonly parts: List<Int>,
}
  claim @parts.size == @weights.size and @whole.value() > 0
  claim every weight in @weights { weight.value() >= 0 }
  claim @whole.value() == @weights.sum(weight => weight.value())
  // No cent is made or lost.
  claim @parts.sum() == @cost
  // Every part is less than a cent from its exact share.
  claim every at in 0..@parts.size {
    -@whole.value() < @parts[at] * @whole.value() - @cost * @weights[at].value() < @whole.value()
  }

pub fn Split.new(cost: Cost, take weights: List<Integer>) -> Split {
  proved require every weight in weights { weight.value() >= 0 }
  proved require weights.sum(weight => weight.value()) > 0
  claim result.cost == cost and result.weights == old weights
  claim never panics except ["deep recursion"]
  claim terminates

  whole = total_of(weights)
  if weights.any(weight => sign_of(weight) < 0) or sign_of(whole) <= 0 {
    panic("these aren't shares")
  }

  // The fraction of a cent that each part leaves over is carried to the next.
  var parts = List<Int>(), carry = Integer.from_int(0)
  for at, weight in weights {
    invariant parts.size == at and 0 <= carry.value() < whole.value()
    invariant parts.sum() * whole.value() + carry.value()
      == cost * weights[..at].sum(it => it.value())

    prove weight.value() <= whole.value()
    due = weight.mul_int(cost).add(carry).div_rem_floor(whole) else panic("the whole is positive")
    parts.push(due.quotient.to_int() else panic("a part is no more than the cost"))
    carry = due.remainder
  }

  Split { cost, weights, whole, parts }
}

// The two differ at most in where their odd cents went.
pub spec fn Split.has_same_shares(self, other: Split) -> Bool {
  @cost == other.cost and @weights == other.weights and @whole == other.whole
}

pub fn total_of(numbers: [Integer]) -> Integer {
  claim result.value() == numbers.sum(it => it.value())
  claim never panics
  claim terminates

  var total = Integer.from_int(0)
  for number in numbers { total = total.add(number) }

  total
}

// Integer.sign has no claim, and proofs about it are slow.
pub fn sign_of(number: Integer) -> Int {
  claim result == number.value().clamp(-1, 1)
  claim never panics
  claim terminates

  if number.is_zero() { 0 } else if number.negative { -1 } else { 1 }
}

// How far a part is above its exact share, in units of which `whole` make a cent.
pub fn Split.excess(self, at: Int) -> Integer {
  require 0 <= at < @parts.size
  claim result.value() == @parts[at] * @whole.value() - @cost * @weights[at].value()
  claim never panics
  claim terminates

  @whole.mul_int(@parts[at]).sub(@weights[at].mul_int(@cost))
}

pub fn Split.excesses(self) -> List<Integer> {
  claim result.size == @parts.size and every at, excess in result { excess.value() == @error(at) }
  claim never panics
  claim terminates

  List.filled_by(@parts.size, at => @excess(at))
}

// A part's excess, for claims.
pub spec fn Split.error(self, at: Int) -> Int {
  if 0 <= at < @parts.size { @parts[at] * @whole.value() - @cost * @weights[at].value() } else { 0 }
}

pub fn Split.can_move_cent(self, from: Int, to: Int) -> Bool {
  require 0 <= from < @parts.size and 0 <= to < @parts.size
  claim result == (@error(from) > 0 and @error(to) < 0)
  claim never panics
  claim terminates

  sign_of(@excess(from)) > 0 and sign_of(@excess(to)) < 0
}

// Moves a cent from a part that was rounded up to one that was rounded down.
pub fn Split.move_cent(edit self, from: Int, to: Int) {
  require 0 <= from < @parts.size and 0 <= to < @parts.size
  require @can_move_cent(from, to)
  claim @has_same_shares(old self)
  claim every at in 0..@parts.size {
    @error(at) == (old self).error(at) + change_at(at, from, to, @whole.value())
  }

  proof rounding_does_no_harm(self, to)
  @parts[from] -= 1
  @parts[to] += 1
}

// What moving an amount from one position to another does to the one at `at`.
pub spec fn change_at(at: Int, from: Int, to: Int, amount: Int) -> Int {
  (if at == to { amount } else { 0 }) - if at == from { amount } else { 0 }
}

// Rounding never pays anyone, charges more than the whole cost, or charges someone whose share is
// nothing.
pub proof fn rounding_does_no_harm(split: Split, at: Int) {
  require 0 <= at < split.parts.size
  claim 0 <= split.parts[at] <= split.cost
  claim if split.weights[at].value() == 0 { split.parts[at] == 0 }
}
