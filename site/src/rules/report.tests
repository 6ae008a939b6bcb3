import ./helpers { random_sheet }
import ./methods { settle }
import ./network { Network }

test "the lines of the results add up to the original costs, by each method" (seed: u64) {
  sheet = random_sheet(seed)
  :settled(charges) = settle(Network.of(sheet)) else return
  sum = total(final_charges(sheet, charges))
  expect sum.reciprocal == sheet.total_cost() and sum.direct == sheet.total_cost()
}
