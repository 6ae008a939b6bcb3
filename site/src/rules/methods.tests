import big { Integer }
import ./figures { max_cost, max_usage }
import ./helpers { random_sheet, sheet_of, support, team }
import ./sheet { Department }

fn charges_of(departments: List<Department>) -> Charges {
  :settled(charges) = settle(Network.of(sheet_of(departments))) else panic("it's blocked")
  charges
}

test "two departments that serve each other, worked by hand" {
  // M = 600,000 + I / 10 and I = 116,000 + M / 5, so M = 624,081.63 and I = 240,816.33.
  // Machining bears 3M / 10 + 8I / 10, or by the direct method 3/8 and 8/9 of the own costs.
  charges = charges_of([
    support("Maintenance", 600_000_00, [0, 1_600, 2_400, 4_000]),
    support("Information", 116_000_00, [200, 0, 1_600, 200]),
    team("Machining"),
    team("Assembly", cost: 1_000_00),
  ])
  expect charges.reciprocal.charges == [379_877_55, 337_122_45]
  expect charges.direct.charges == [328_111_11, 388_888_89]

  // Of Maintenance's own cost, (3/10 + 1/5 × 8/10) / (1 - 1/50) ends with Machining.
  expect charges.reciprocal.part_of(2, 0) == 281_632_65
}

test "the direct method leaves a cost with a department that serves no team directly" {
  charges = charges_of([support("A", 500, [0, 1]), support("B", 70, [0, 0, 1]), team("Shop")])
  expect [0, 1, 2].map(at => charges.reciprocal.charge_of(at)) == [0, 0, 570]
  expect [0, 1, 2].map(at => charges.direct.charge_of(at)) == [500, 0, 70]
}

test "the largest costs drain exactly through the thinnest way out" {
  charges = charges_of([
    support("A", max_cost, [0, max_usage]),
    support("B", max_cost, [max_usage, 0, 1, 2]),
    team("X"),
    team("Y"),
  ])
  expect charges.reciprocal.charges == [max_cost / 3 * 2, max_cost / 3 * 4]
}

test "no team collects the odd cent of every source" {
  shared = List.filled_by(3, at => support("S{at}", 100_00, [1, 1, 1, 1, 1, 1]))
  charges = charges_of(shared + [team("X"), team("Y"), team("Z")])
  expect charges.reciprocal.charges == [100_00, 100_00, 100_00]
  expect charges.direct.charges == [100_00, 100_00, 100_00]
}

test "a closed circle blocks the result, even if it costs nothing" {
  sheet = sheet_of([support("A", 0, [0, 1]), support("B", 0, [1]), team("Shop", cost: 5)])
  expect settle(Network.of(sheet)) == :blocked([:circle([0, 1])])
}

fn sum_of(numbers: [Integer]) -> Integer {
  var sum = Integer.from_int(0)
  for number in numbers { sum = sum.add(number) }

  sum
}

// A slow model that sets up no equations. It closes the support departments one at a time, and
// sends whatever would have gone to a closed one straight on to its users. Each row ends as the
// proportions in which that department's cost is borne.
fn model(sheet: Sheet, is_direct: Bool) -> List<List<Integer>> {
  all = sheet.departments
  var rows = List.filled_by(all.size, from => List.filled_by(all.size, to => {
    is_ignored = all[from].kind == :revenue or (is_direct and all[to].kind == :support)
    Integer.from_int(if is_ignored { 0 } else { all[from].usage[to] })
  }))

  for closing in 0..all.size {
    rows[closing][closing] = Integer.from_int(0)
    (onward, total) = (copy rows[closing], sum_of(rows[closing]))
    if total.is_zero() {
      rows[closing][closing] = Integer.from_int(1)
      continue
    }

    for edit row in rows {
      sent = replace(edit row[closing], Integer.from_int(0))
      for to in 0..all.size { row[to] = row[to].mul(total).add(sent.mul(onward[to])) }
    }
  }

  rows
}

fn is_within_a_cent(cents: Int, numerator: Integer, denominator: Integer) -> Bool {
  denominator.mul_int(cents).sub(numerator).abs().compare(denominator) < 0
}

test "every charge, and every part of one, is less than a cent from the model's" (
  seed: u64,
  is_direct: Bool,
) {
  sheet = random_sheet(seed)
  :settled(charges) = settle(Network.of(sheet)) else return
  allocation = if is_direct { charges.direct } else { charges.reciprocal }
  rows = model(sheet, is_direct)
  for bearer in 0..sheet.size() {
    var numerator = Integer.from_int(0), denominator = Integer.from_int(1)
    for source, row in rows {
      (part, whole) = (row[bearer].mul_int(sheet.departments[source].cost), sum_of(row))
      expect is_within_a_cent(allocation.part_of(bearer, source), part, whole)
      numerator = numerator.mul(whole).add(part.mul(denominator))
      denominator = denominator.mul(whole)
    }

    expect is_within_a_cent(allocation.charge_of(bearer), numerator, denominator)
  }
}
