import ./helpers { random_sheet }
import ./methods { settle }
import ./network { Network }

test "the lines of the results add up to the original costs, by each method" (seed: u64) {
  sheet = random_sheet(seed)
  :settled(charges) = settle(Network.of(sheet)) else return
  sum = total(final_charges(sheet, charges))
  expect sum.reciprocal == sheet.total_cost() and sum.direct == sheet.total_cost()
}

test "a team's sources add up to its line of the results" (seed: u64) {
  sheet = random_sheet(seed)
  :settled(charges) = settle(Network.of(sheet)) else return
  for at, team in sheet.positions_of(:revenue) {
    (line, sum) = (final_charges(sheet, charges)[at], total(sources(sheet, charges, team)))
    expect sum.reciprocal == line.reciprocal and sum.direct == line.direct
  }
}
