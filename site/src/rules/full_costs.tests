import ./helpers { random_sheet }
import ./methods { settle }

test "a team's shares of the full costs come to what it's charged, within a cent" (seed: u64) {
  sheet = random_sheet(seed)
  network = Network.of(sheet)
  :settled(charges) = settle(network) else return
  for team in sheet.positions_of(:revenue) {
    var numerator = Integer.from_int(0), denominator = Integer.from_int(1)
    for full in of(network) {
      row = sheet.charged_row(full.department)
      (part, whole) = (full.numerator.mul_int(row[team]), full.denominator.mul_int(row.sum()))
      numerator = numerator.mul(whole).add(part.mul(denominator))
      denominator = denominator.mul(whole)
    }

    charged = denominator.mul_int(charges.reciprocal.charged_by_others(team))
    expect charged.sub(numerator).abs().compare(denominator) < 0
  }
}
