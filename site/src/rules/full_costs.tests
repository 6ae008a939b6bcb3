import ./figures { Cost, Usage, fine_money, max_usage }
import ./helpers { large_sheet, random_sheet, sheet_of, support, team, thin_chain }
import ./methods { settle }
import ./sheet { Sheet }

fn expect_shares_match_charges(sheet: Sheet) {
  network = Network.of(sheet)
  :settled(charges) = settle(network) else return
  solved = of(network)
  for team in sheet.positions_of(:revenue) {
    var numerator = Integer.from_int(0), denominator = Integer.from_int(1)
    for full in solved {
      row = sheet.charged_row(full.department)
      (part, whole) = (full.numerator.mul_int(row[team]), full.denominator.mul_int(row.sum()))
      numerator = numerator.mul(whole).add(part.mul(denominator))
      denominator = denominator.mul(whole)
    }

    charged = denominator.mul_int(charges.reciprocal.charged_by_others(team))
    expect charged.sub(numerator).abs().compare(denominator) < 0
  }
}

test "a team's shares of the full costs come to what it's charged, within a cent" (seed: u64) {
  expect_shares_match_charges(random_sheet(seed))
}

test "the full costs of a large sheet match its charges too" (seed: u64) {
  set_time_limit(120s)
  expect_shares_match_charges(large_sheet(seed))
}

fn last_rate(sheet: Sheet) -> Text {
  full = of(Network.of(sheet)).last() else panic("there's no support department")
  full.rate(sheet.charged_row(full.department).sum()).map(rate => fine_money(rate)) else "too large"
}

fn rate_for(cost: Cost, usage: Usage) -> Text {
  last_rate(sheet_of([support("IT", cost, [0, usage]), team("Shop")]))
}

test "a rate is rounded half up, and gets no more decimals than it needs once it's rounded" {
  expect rate_for(12_345_00, 1_000_000_0000) == "$0.01235"
  expect rate_for(12_344_99, 1_000_000_0000) == "$0.01234"
  expect rate_for(99_950_00, 1_000_000_0000) == "$0.1000"
  expect rate_for(99_949_99, 1_000_000_0000) == "$0.09995"
  expect rate_for(1, max_usage) == "$0.00000000000001000"
  expect rate_for(0, 1) == "$0.0000"
  expect last_rate(thin_chain(35)) == "$0.{"0".repeat(541)}1000"
}

test "a rate has four significant digits, or else four decimals" (cost: Cost, usage: Usage) {
  if cost == 0 or usage == 0 { return }
  (dollars, some(decimals)) = rate_for(cost, usage).cut('.') else return
  digits = "{dollars}{decimals}".replace("$", "").replace(",", "").to_int() else panic("no number")
  expect digits >= 1000 and decimals.size >= 4 and (digits < 10_000 or decimals.size == 4)

  exact = F64(cost) * 100.0 / F64(usage) * 10.0.pow(F64(decimals.size))
  expect (F64(digits) - exact).abs() <= 0.5 + exact * 1e-14
}
