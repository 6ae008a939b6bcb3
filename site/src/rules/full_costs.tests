import ./helpers { large_sheet, random_sheet }
import ./methods { settle }
import ./sheet { Sheet }

fn expect_shares_match_charges(sheet: Sheet) {
  network = Network.of(sheet)
  :settled(charges) = settle(network) else return
  solved = of(network)
  for team in sheet.positions_of(:revenue) {
    var numerator = Integer.from_int(0), denominator = Integer.from_int(1)
    for full in solved {
      row = sheet.charged_row(full.department)
      (part, whole) = (full.numerator.mul_int(row[team]), full.denominator.mul_int(row.sum()))
      numerator = numerator.mul(whole).add(part.mul(denominator))
      denominator = denominator.mul(whole)
    }

    charged = denominator.mul_int(charges.reciprocal.charged_by_others(team))
    expect charged.sub(numerator).abs().compare(denominator) < 0
  }
}

test "a team's shares of the full costs come to what it's charged, within a cent" (seed: u64) {
  expect_shares_match_charges(random_sheet(seed))
}

test "the full costs of a large sheet match its charges too" (seed: u64) {
  set_time_limit(120s)
  expect_shares_match_charges(large_sheet(seed))
}
