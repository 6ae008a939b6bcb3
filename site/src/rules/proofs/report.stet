part of report

spec fn has_no_repeats(positions: [Int]) -> Bool {
  every later in 0..positions.size {
    every earlier in 0..later { positions[earlier] != positions[later] }
  }
}

// Picking out each amount that isn't zero, once and in any order, keeps the sum.
proof fn picking_keeps_sum(amounts: [Int], positions: [Int], picked: [Int]) {
  require has_no_repeats(positions) and picked.size == positions.size
  require every line, at in positions { 0 <= at < amounts.size and picked[line] == amounts[at] }
  require every at, amount in amounts { amount == 0 or positions.has(at) }
  decreases positions.size
  claim picked.sum() == amounts.sum()

  last = positions.size - 1
  if last >= 0 {
    picking_keeps_sum(amounts.with_item_at(positions[last], 0), positions[..last], picked[..last])
  }
}

proof fn charges_add_up(allocated: Allocation, sheet: Sheet, shown: [Int], amounts: [Int]) {
  require allocated.splits.map(it => it.cost) == sheet.departments.map(it => it.cost)
  require every at, bearer in allocated.bearers {
    0 <= bearer < sheet.size() and allocated.bearers.find(bearer) == at
  }

  require has_no_repeats(shown) and amounts.size == shown.size
  require every line, at in shown {
    0 <= at < sheet.size() and amounts[line] == allocated.charge_of(at)
  }

  require every at in 0..sheet.size() { allocated.charge_of(at) <= 0 or shown.has(at) }
  claim amounts.sum() == sheet.departments.map(it => it.cost).sum()

  // So a charge that isn't shown is zero.
  prove every at, charge in allocated.charges { charge >= 0 } by {
    prove every split in allocated.splits { split.parts[at] >= 0 }
  }

  all = range_list(0, sheet.size()).map(at => allocated.charge_of(at))
  picking_keeps_sum(all, allocated.bearers, allocated.charges)
  picking_keeps_sum(all, shown, amounts)
}

proof fn final_lines_add_up(sheet: Sheet, charges: Charges, shown: [Int], lines: [ResultLine]) {
  require charges.are_for(Network.of(sheet)) and has_no_repeats(shown) and lines.size == shown.size
  require every line, at in shown {
    0 <= at < sheet.size()
      and lines[line].reciprocal == charges.reciprocal.charge_of(at)
      and lines[line].direct == charges.direct.charge_of(at)
  }

  require every at in 0..sheet.size() {
    shown.has(at) or (sheet.has_kind(at, :support) and charges.direct.charge_of(at) <= 0)
  }

  cost = sheet.departments.map(it => it.cost).sum()
  claim add_up_to(lines, cost, cost)

  charges_add_up(charges.reciprocal, sheet, shown, lines.map(line => line.reciprocal))
  charges_add_up(charges.direct, sheet, shown, lines.map(line => line.direct))
}

proof fn parts_add_up(allocated: Allocation, team: Int, shown: [Int], amounts: [Int]) {
  size = allocated.splits.size

  require 0 <= team < size and has_no_repeats(shown) and amounts.size == shown.size
  require every line, source in shown {
    0 <= source < size and amounts[line] == allocated.part_of(team, source)
  }

  require every source in 0..size { allocated.part_of(team, source) == 0 or shown.has(source) }

  claim amounts.sum() == allocated.charge_of(team)

  if allocated.bearers.find(team) is some(at) {
    picking_keeps_sum(allocated.splits.map(split => split.parts[at]), shown, amounts)
  }
}

proof fn source_lines_add_up(
  sheet: Sheet,
  charges: Charges,
  team: Int,
  shown: [Int],
  lines: [ResultLine],
) {
  require charges.are_for(Network.of(sheet)) and sheet.has_kind(team, :revenue)
  require has_no_repeats(shown) and lines.size == shown.size
  require every at, line in lines { line.is_part(sheet, charges, team, shown[at]) }
  require shown.has(team)
    and every at in 0..sheet.size() { shown.has(at) or sheet.has_kind(at, :revenue) }
  claim add_up_to(lines, charges.reciprocal.charge_of(team), charges.direct.charge_of(team))

  // The sources that aren't shown are the other teams.
  prove every source in 0..sheet.size() {
    if not shown.has(source) {
      charges.reciprocal.part_of(team, source) == 0 and charges.direct.part_of(team, source) == 0
    }
  } by {
    fairness.teams_keep_their_own_costs(sheet, charges, team, source)
  }

  parts_add_up(charges.reciprocal, team, shown, lines.map(line => line.reciprocal))
  parts_add_up(charges.direct, team, shown, lines.map(line => line.direct))
}
