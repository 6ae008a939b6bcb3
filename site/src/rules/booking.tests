import big { Integer }
import ./examples { Example }
import ./figures { Usage, max_cost }
import ./helpers {
  booked, branching_sheet, closing_of, east_and_west, large_sheet, mill, office_of, out_of_season,
  random_sheet, sheet_of, support, team, thin_circle,
}
import ./methods { settle }
import ./sheet { Sheet }
import ./split

test "the mill's charges, worked by hand" {
  expect booked(mill()).charges[..2]
    == [[0, 1_000_00, 6_000_00, 3_000_00], [1_000_00, 0, 1_500_00, 2_500_00]]
}

test "three costs of $100 are each passed on whole, and each of three teams ends with $100" {
  shared = List.filled_by(3, at => support("S{at}", 100_00, [0, 0, 0, 1, 1, 1]))
  booking = booked(sheet_of(shared + [team("X"), team("Y"), team("Z")]))
  for at in 0..3 {
    expect booking.charges[at][3..].sorted() == [33_33, 33_33, 33_34]
    expect booking.received(3 + at) == 100_00
  }
}

test "the tolerance grows when the teams' odd cents all lean one way" {
  booking = booked(east_and_west())
  expect booking.charges[0][..3] == [0, 50_05, 50_00] and booking.tolerance == 3
  expect booking.passed_on(1) == 50_05
}

test "a full cost of a trillion dollars isn't booked, and one just under it is" {
  expect booked(thin_circle(999_998)).charges[0] == [0, 999_998_000_000_00, 1_000_000_00]
  expect closing_of(thin_circle(999_999)) == :too_large([0])
  expect closing_of(thin_circle(1_000_000)) == :too_large([0, 1])

  // B's exact full cost is a tenth of a cent short, though it rounds to a trillion.
  sheet = sheet_of([support("A", 1, [0, 9, 1]), support("B", max_cost, [0, 0, 1]), team("T")])
  expect booked(sheet).passed_on(1) == max_cost + 1
}

test "a sheet of teams alone has nothing to book" {
  expect closing_of(sheet_of([team("Shop", cost: 5)])) == :nothing_to_book
}

// A slow model of the exact charges, by Cramer's rule. Row p has the numerators of p's charges.
type Model { numerators: List<List<Integer>>, whole: Integer }

fn determinant(rows: [List<Int>]) -> Integer {
  var sum = Integer.from_int(if rows.is_empty() { 1 } else { 0 })
  for at, row in rows {
    others = List.filled_by(rows.size - 1, it => copy rows[if it < at { it } else { it + 1 }][1..])
    sum = sum.add(determinant(others).mul_int(if at % 2 == 0 { row[0] } else { -row[0] }))
  }

  sum
}

fn model(sheet: Sheet) -> Model {
  // A service that nobody uses has no price.
  supports = sheet.positions_of(:support).filter(at => sheet.charged_row(at).sum() > 0)
  rows = supports.map(provider => supports.map(user => if user == provider {
    sheet.charged_row(provider).sum()
  } else {
    -sheet.charged_usage(provider, user)
  }))

  var numerators = List.filled(sheet.size(), List.filled(sheet.size(), Integer.from_int(0)))
  for rank, provider in supports {
    var with_costs = copy rows
    with_costs[rank] = supports.map(at => Int(sheet.departments[at].cost))
    price = determinant(with_costs)
    numerators[provider] = sheet.charged_row(provider).map(used => price.mul_int(used))
  }

  Model { numerators, whole: determinant(rows) }
}

// The least and the most that are less than `tolerance` cents from an exact amount.
fn Model.range(self, numerator: Integer, tolerance: Int) -> (Int, Int) {
  division = numerator.div_rem_floor(@whole) else panic("the sheet is blocked")
  floor = division.quotient.to_int() else panic("it's too large")
  (
    max(floor + 1 - tolerance, 0),
    floor + tolerance - if division.remainder.is_zero() { 1 } else { 0 },
  )
}

fn Model.full_cost(self, at: Int) -> Integer { split.total_of(@numerators[at]) }

fn final_charges(sheet: Sheet) -> List<Int> {
  :settled(charges) = settle(Network.of(sheet)) else panic("it's blocked")
  List.filled_by(sheet.size(), at => charges.reciprocal.charge_of(at))
}

// By Hoffman's theorem, the accounts can clear unless some group of them has more to send out than
// its limits allow. This tries every group of the support departments' incoming and outgoing sides,
// and puts each team on whichever side is worse.
fn can_clear(sheet: Sheet, exact: Model, tolerance: Int) -> Bool {
  (supports, final) = (sheet.positions_of(:support), final_charges(sheet))
  totals = supports.map(at => exact.range(exact.full_cost(at), tolerance))
  limits = supports.map(at => List.filled_by(sheet.size(), user => {
    if sheet.charged_usage(at, user) == 0 { return (0, 0) }
    exact.range(exact.numerators[at][user], tolerance)
  }))

  for group in 0..1 << (2 * supports.size) {
    has_incoming = List.filled_by(supports.size, rank => (group >> (2 * rank)) & 1 == 1)
    has_outgoing = List.filled_by(supports.size, rank => (group >> (2 * rank)) & 2 == 2)
    var stuck = 0
    for user, department in sheet.departments {
      var inside = department.cost - final[user], outside = 0
      for rank, row in limits {
        if has_outgoing[rank] { outside -= row[user].1 } else { inside += row[user].0 }
      }

      stuck += match supports.find(user) {
        none => max(inside, outside)
        some(rank) if has_incoming[rank] => inside
          - if has_outgoing[rank] { 0 } else { totals[rank].1 }
        some(rank) => outside + if has_outgoing[rank] { totals[rank].0 } else { 0 }
      }
    }

    if stuck > 0 { return false }
  }

  true
}

fn expect_cleared(sheet: Sheet, booking: Booking) {
  for at, final in final_charges(sheet) {
    expect sheet.departments[at].cost + booking.received(at) - booking.passed_on(at) == final
    for user, cents in booking.charges[at] {
      expect cents == 0 or (cents > 0 and sheet.charged_usage(at, user) > 0)
    }
  }
}

// Returns the tolerance, or 0 if nothing is booked.
fn expect_as_in_model(sheet: Sheet) -> Int {
  if settle(Network.of(sheet)) is :blocked(_) or sheet.positions_of(:support).is_empty() {
    return 0
  }

  exact = model(sheet)
  trillion = exact.whole.mul_int(1_000_000_000_000_00)
  too_large = sheet.positions_of(:support).filter(at => exact.full_cost(at).compare(trillion) >= 0)
  if not too_large.is_empty() {
    expect closing_of(sheet) == :too_large(too_large)
    return 0
  }

  booking = booked(sheet)
  expect_cleared(sheet, booking)
  for at, row in booking.charges {
    for column, numerator in exact.numerators[at] + [exact.full_cost(at)] {
      (least, most) = exact.range(numerator, booking.tolerance)
      expect least <= (row.get(column) else row.sum()) <= most
    }
  }

  expect can_clear(sheet, exact, booking.tolerance)
  expect booking.tolerance == 1 or not can_clear(sheet, exact, booking.tolerance - 1)
  booking.tolerance
}

test "the examples clear within a cent" {
  expect expect_as_in_model(each(Example.print_works, Example.hospital).sheet()) == 1
}

test "any sheet clears, with the least tolerance that the model allows" (seed: u64) {
  set_time_limit(120s)
  _ = expect_as_in_model(random_sheet(seed))
}

test "so do sheets with idle departments" {
  set_time_limit(120s)
  sheets = List.filled_by(300, seed => out_of_season(random_sheet(u64(seed)), u64(seed)))
  cleared = sheets.filter(sheet => expect_as_in_model(sheet) > 0).map(sheet => Network.of(sheet))
  expect cleared.count(it => it.positions().any(at => it.is_idle(at))) >= 50

  // Some of those use a service that costs nothing.
  expect cleared.count(
    it => it.positions().any(at => it.is_idle(at) and it.usage.any(row => row[at] > 0))
  ) >= 10
}

test "so do sheets that need more than a cent" {
  set_time_limit(120s)
  tolerances = List.filled_by(300, seed => expect_as_in_model(branching_sheet(u64(seed))))
  expect tolerances.count(it => it > 1) >= 20
}

test "a large sheet clears, unless a full cost is too large" (seed: u64) {
  set_time_limit(120s)
  sheet = large_sheet(seed)
  match closing_of(sheet) {
    :booked(booking) => expect_cleared(sheet, booking)
    other => expect other is :too_large(_)
  }
}

test "a full sheet whose odd cents all lean one way still clears" {
  // Every team's exact charge is about half a cent, and East's sixteen are each a little over.
  teams = List.filled_by(32, at => team("T{at}"))
  sixteen: List<Usage> = List.filled(16, 1)
  sheet = sheet_of(
    [
      support("Head office", 16, [0, 1_001, 1_000]),
      support("East", 0, List<Usage>.filled(3, 0) + sixteen),
      support("West", 0, List<Usage>.filled(19, 0) + sixteen),
    ] + teams
  )
  expect expect_as_in_model(sheet) == 8
}

test "12 support departments that serve 35 others alike charge each $4,166.66 or $4,166.67" {
  booking = booked(office_of(12, 24))
  expect booking.charges.sum(row => row.count(cents => cents is 4_166_66 | 4_166_67)) == 420
  for at in 12..36 { expect booking.received(at) == 50_000_00 }
}

test "doubling a service's usage changes no booked amount" (seed: u64) {
  sheet = if seed % 2 == 0 { random_sheet(seed) } else { branching_sheet(seed) }
  for at in sheet.positions_of(:support) {
    var doubled = copy sheet
    doubled.double_usage(at)
    expect closing_of(doubled) == closing_of(sheet)
  }
}
