import big { Integer }
import random
import ./figures { max_cost, max_usage }
import ./helpers { large_sheet, out_of_season, random_sheet, sheet_of, support, team }
import ./sheet { Department, max_departments }

fn charges_of(departments: List<Department>) -> Charges {
  :settled(charges) = settle(Network.of(sheet_of(departments))) else panic("it's blocked")
  charges
}

test "two departments that serve each other, worked by hand" {
  // M = 600,000 + I / 10 and I = 116,000 + M / 5, so M = 624,081.63 and I = 240,816.33.
  // Machining bears 3M / 10 + 8I / 10, or by the direct method 3/8 and 8/9 of the own costs.
  charges = charges_of([
    support("Maintenance", 600_000_00, [0, 1_600, 2_400, 4_000]),
    support("Information", 116_000_00, [200, 0, 1_600, 200]),
    team("Machining"),
    team("Assembly", cost: 1_000_00),
  ])
  expect charges.reciprocal.charges == [379_877_55, 337_122_45]
  expect charges.direct.charges == [328_111_11, 388_888_89]

  // Of Maintenance's own cost, (3/10 + 1/5 × 8/10) / (1 - 1/50) ends with Machining.
  expect charges.reciprocal.part_of(2, 0) == 281_632_65
}

test "the direct method leaves a cost with a department that serves no team directly" {
  charges = charges_of([support("A", 500, [0, 1]), support("B", 70, [0, 0, 1]), team("Shop")])
  expect [0, 1, 2].map(at => charges.reciprocal.charge_of(at)) == [0, 0, 570]
  expect [0, 1, 2].map(at => charges.direct.charge_of(at)) == [500, 0, 70]
}

test "the largest costs drain exactly through the thinnest way out" {
  charges = charges_of([
    support("A", max_cost, [0, max_usage]),
    support("B", max_cost, [max_usage, 0, 1, 2]),
    team("X"),
    team("Y"),
  ])
  expect charges.reciprocal.charges == [max_cost / 3 * 2, max_cost / 3 * 4]
}

test "no team collects the odd cent of every source" {
  shared = List.filled_by(3, at => support("S{at}", 100_00, [1, 1, 1, 1, 1, 1]))
  charges = charges_of(shared + [team("X"), team("Y"), team("Z")])
  expect charges.reciprocal.charges == [100_00, 100_00, 100_00]
  expect charges.direct.charges == [100_00, 100_00, 100_00]
}

test "a closed circle blocks the result, even if it costs nothing" {
  sheet = sheet_of([support("A", 0, [0, 1]), support("B", 0, [1]), team("Shop", cost: 5)])
  expect settle(Network.of(sheet)) == :blocked([:circle([0, 1])])
}

fn sum_of(numbers: [Integer]) -> Integer {
  var sum = Integer.from_int(0)
  for number in numbers { sum = sum.add(number) }

  sum
}

// A slow model that sets up no equations. It closes the support departments one at a time, and
// sends whatever would have gone to a closed one straight on to its users. Each row ends as the
// proportions in which that department's cost is borne.
fn model(sheet: Sheet, is_direct: Bool) -> List<List<Integer>> {
  all = sheet.departments
  var rows = List.filled_by(all.size, from => List.filled_by(all.size, to => {
    is_ignored = all[from].kind == :revenue or (is_direct and all[to].kind == :support)
    Integer.from_int(if is_ignored { 0 } else { all[from].usage[to] })
  }))

  for closing in 0..all.size {
    rows[closing][closing] = Integer.from_int(0)
    (onward, total) = (copy rows[closing], sum_of(rows[closing]))
    if total.is_zero() {
      rows[closing][closing] = Integer.from_int(1)
      continue
    }

    for edit row in rows {
      sent = replace(edit row[closing], Integer.from_int(0))
      if sent.is_zero() { continue }
      for to in 0..all.size { row[to] = row[to].mul(total).add(sent.mul(onward[to])) }

      cancel_common_factor(edit row)
    }
  }

  rows
}

// Without this, the numbers would double in length with each department that's closed.
fn cancel_common_factor(edit row: List<Integer>) {
  var factor = big.Nat.zero()
  for number in row { factor = factor.gcd(number.magnitude) }

  for edit number in row {
    number = (number.div_rem_floor(factor.to_integer()) else panic("a cost has vanished")).quotient
  }
}

fn is_within_a_cent(cents: Int, numerator: Integer, denominator: Integer) -> Bool {
  denominator.mul_int(cents).sub(numerator).abs().compare(denominator) < 0
}

fn expect_as_in_model(sheet: Sheet, charges: Charges, is_direct: Bool) {
  allocation = if is_direct { charges.direct } else { charges.reciprocal }
  rows = model(sheet, is_direct)
  wholes = rows.map(row => sum_of(row))
  for bearer in 0..sheet.size() {
    var numerator = Integer.from_int(0), denominator = Integer.from_int(1)
    for source, row in rows {
      (part, whole) = (row[bearer].mul_int(sheet.departments[source].cost), wholes[source])
      expect is_within_a_cent(allocation.part_of(bearer, source), part, whole)
      if part.is_zero() { continue }
      numerator = numerator.mul(whole).add(part.mul(denominator))
      denominator = denominator.mul(whole)
    }

    expect is_within_a_cent(allocation.charge_of(bearer), numerator, denominator)
  }
}

test "every charge, and every part of one, is less than a cent from the model's" (
  seed: u64,
  is_direct: Bool,
) {
  sheet = random_sheet(seed)
  :settled(charges) = settle(Network.of(sheet)) else return
  expect_as_in_model(sheet, charges, is_direct)
}

test "so is each in a month when some are idle, and the teams still bear it all" (seed: u64) {
  sheet = out_of_season(random_sheet(seed), seed)
  :settled(charges) = settle(Network.of(sheet)) else return
  for is_direct in [false, true] { expect_as_in_model(sheet, charges, is_direct) }

  expect sheet.positions_of(:revenue).sum(at => charges.reciprocal.charge_of(at))
    == sheet.total_cost()
}

// It isn't proved that the solver always finds its answer, so these tests are what shows that.
fn expect_settled_as_in_model(sheet: Sheet) {
  charges = charges_of(sheet.departments)
  for is_direct in [false, true] { expect_as_in_model(sheet, charges, is_direct) }
}

test "every pattern of service among three support departments and two teams is solved or blocked" {
  set_time_limit(120s)
  var settled = 0
  for pattern in 0..1 << 12 {
    supports = List.filled_by(3, at => {
      var usage: List<Usage> = List.filled_by(4, user => (pattern >> (4 * at + user)) & 1)
      usage.insert(at, 0)
      support("S{at}", 100 + at, usage)
    })

    sheet = sheet_of(supports + [team("X"), team("Y", cost: 7)])
    :settled(charges) = settle(Network.of(sheet)) else continue
    for is_direct in [false, true] { expect_as_in_model(sheet, charges, is_direct) }

    settled += 1
  }

  // Three, two or one of them serve a team, each in 3 ways, and the others have a path to those.
  expect settled == 27 * 64 + 3 * 9 * 48 + 3 * 3 * 32
}

test "a large sheet with a way out is settled, and agrees with the model" (seed: u64) {
  set_time_limit(120s)
  expect_settled_as_in_model(large_sheet(seed))
}

test "a full sheet of the largest figures agrees with the model" {
  set_time_limit(120s)
  supports = each(1, max_departments / 2, max_departments - 1)
  var dice = random.new(1)
  expect_settled_as_in_model(sheet_of(List.filled_by(max_departments, at => {
    if at >= supports { return team("D{at}", cost: max_cost) }
    support("D{at}", max_cost, List.filled_by(max_departments, _ => max_usage - dice.below(1_000)))
  })))
}

test "the longest circle drains exactly through the thinnest way out" {
  var ring = List.filled_by(34, at => support("S{at}", max_cost, List.filled(36, 0)))
  for at in 0..34 { ring[at].usage[(at + 1) % 34] = max_usage }

  (ring[0].usage[34], ring[0].usage[35]) = (1, 2)
  charges = charges_of(ring + [team("X"), team("Y")])
  expect charges.reciprocal.charges == [max_cost / 3 * 34, max_cost / 3 * 68]
}

test "a full sheet in which every share is a tie gives each team one odd cent" {
  shared = List.filled_by(18, at => support("S{at}", 1, List.filled(36, 1)))
  charges = charges_of(shared + List.filled_by(18, at => team("T{at}")))
  expect charges.reciprocal.charges == List.filled(18, 1)
  expect charges.direct.charges == List.filled(18, 1)
}
