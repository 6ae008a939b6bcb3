// Sheets for the tests of the rules.
import random
import ./booking { Booking, Closing }
import ./figures { Cost, Usage, max_cost, max_usage }
import ./full_costs
import ./methods { settle }
import ./network { Network }
import ./sheet { Department, Kind, Sheet, max_departments }

// The ways in which a spreadsheet shows nothing as a dash. Some use no-break spaces.
pub const dashes: List<Text> = ["-", "–", "—"].flat_map(dash => [
  "{dash}",
  " {dash} ",
  "${dash}",
  " $ {dash}   ",
  "\u{a0}$\u{a0}{dash}\u{a0}",
  "{dash} $",
])

pub fn support(name: Str, cost: Cost, take usage: List<Usage>) -> Department {
  Department { name, kind: :support, cost, usage }
}

pub fn team(name: Str, cost: Cost = 0) -> Department { Department { name, kind: :revenue, cost } }

// Short rows of usage are filled out with zeros.
pub fn sheet_of(take departments: List<Department>) -> Sheet {
  size = departments.size
  for edit department in departments { department.usage.grow_by(size - department.usage.size, 0) }

  Sheet("Test", departments) catch _ { panic("a test's sheet has to be valid") }
}

// The codes go to the departments in order.
pub fn with_codes(take sheet: Sheet, codes: [Text]) -> Sheet {
  for at, code in codes { sheet.set_code(at, code) }

  sheet
}

pub fn mill() -> Sheet {
  sheet = sheet_of([
    Department { ..support("Power", 9_000_00, [5_0000, 10_0000, 60_0000, 30_0000]), unit: "kWh" },
    Department { ..support("Repairs", 4_000_00, [20_0000, 0, 30_0000, 50_0000]), unit: "hours" },
    team("Mill", cost: 20_000_00),
    team("Shop", cost: 10_000_00),
  ])
  with_codes(sheet, ["0410", "0420", "5100-01", "5200-01"])
}

// East's five teams each round up and West's each round down, so Head office can't charge either
// within a cent.
pub fn east_and_west() -> Sheet {
  five: List<Usage> = List.filled(5, 1_0000)
  supports = [
    support("Head office", 100_05, [0, 5_003_0000, 5_002_0000]),
    support("East", 0, List<Usage>.filled(3, 0) + five),
    support("West", 0, List<Usage>.filled(8, 0) + five),
  ]
  sheet_of(supports + List.filled_by(10, at => team("Team {at + 1}")))
}

// A's full cost is a million dollars for each hour that it gives, and B's for each that it gets.
pub fn thin_circle(hours_for_b: Int) -> Sheet {
  sheet_of([
    support("A", 1_000_000_00, [0, hours_for_b * 1_0000, 1_0000]),
    support("B", 0, [1_0000]),
    team("T"),
  ])
}

// Up to four support departments, each with teams that few others serve, and costs of a few cents.
// The teams' odd cents often add up to more than one in such a sheet.
pub fn branching_sheet(seed: u64) -> Sheet {
  var dice = random.new(seed)
  supports = 3 + dice.below(2)
  owners =
    List.filled_by(supports + 9, at => if at < supports { 0 } else { 1 + at % (supports - 1) })
  sheet_of(List.filled_by(owners.size, at => {
    if at >= supports { return team("D{at}") }
    usage: List<Usage> =
      owners.map(owner => if owner == at or dice.below(40) == 0 { 50 + dice.below(2) } else { 0 })
    support("D{at}", if at == 0 { dice.below(40) } else { dice.below(2) }, usage)
  }))
}

// Every department costs $100,000, and each support department serves all the others alike. A name
// is the stem and two digits.
pub fn office_of(
  supports: Size,
  teams: Size,
  stem: Str = "No. ",
  figure: Usage = 1_000_0000,
) -> Sheet {
  size = supports + teams
  sheet_of(List.filled_by(size, at => {
    name = "{stem}{(at + 1).zero_pad(2)}"
    if at >= supports { return team(name, cost: 100_000_00) }
    usage: List<Usage> = List.filled_by(size, user => if user == at { 0 } else { figure })
    Department { ..support(name, 100_000_00, usage), unit: "hours" }
  }))
}

// One cent goes down a line of support departments, each of which passes on the least that it can:
// one part in 10^16. The rest goes to the team.
pub fn thin_chain(supports: Size) -> Sheet {
  sheet_of(List.filled_by(supports + 1, at => {
    if at == supports { return team("Shop") }
    var usage = List<Usage>.filled(supports + 1, 0)
    usage[supports] = max_usage
    usage[at + 1] = 1
    support("D{at}", if at == 0 { 1 } else { 0 }, usage)
  }))
}

// Up to seven departments, with the kinds in any order. Small figures make ties likely, and many
// zeros make closed circles likely.
pub fn random_sheet(seed: u64) -> Sheet {
  var dice = random.new(seed)
  size = dice.below(8)
  cost_limit = [4, 1_000_000, max_cost][dice.below(3)]
  usage_limit = [4, 1_000, max_usage / 2][dice.below(3)]
  var departments = List<Department>()
  for at in 0..size {
    departments.push(Department {
      name: "D{at}",
      kind: if dice.below(5) < 3 { Kind.support } else { Kind.revenue },
      cost: dice.below(cost_limit),
      usage: List.filled_by(size, _ => if dice.below(3) == 0 {
        0
      } else {
        dice.below(usage_limit)
      }),
    })
  }

  sheet_of(departments)
}

// Eight departments or more, and half the time as many as a sheet holds. It's never blocked, since
// each support department serves one that's later in a secret order, which ends with the teams.
// That way out may be as thin as a figure can be, and the rest of the table is from bare to full.
pub fn large_sheet(seed: u64) -> Sheet {
  var dice = random.new(seed)
  size = if dice.below(2) == 0 { max_departments } else { 8 + dice.below(max_departments - 8) }
  supports = 1 + dice.below(size - 1)
  cost_limit = [4, 1_000_000, max_cost + 1][dice.below(3)]
  usage_limit = [2, 1_000, max_usage + 1][dice.below(3)]
  one_in = [1, 3, size][dice.below(3)]
  var order = List.filled_by(size, at => at)
  dice.shuffle(edit order)

  var departments = List.filled_by(size, at => team("D{at}", cost: dice.below(cost_limit)))
  for rank in 0..supports {
    edit department = departments[order[rank]]
    department.kind = :support
    for _ in 0..size {
      department.usage.push(if dice.below(one_in) == 0 { dice.below(usage_limit) } else { 0 })
    }

    department.usage[order[rank + 1]] = 1
  }

  sheet_of(departments)
}

// Up to a full sheet, in small groups that mostly serve their own members. So there are often
// several circles, some of which drain into others.
pub fn tangled_sheet(seed: u64) -> Sheet {
  var dice = random.new(seed)
  size = 1 + dice.below(max_departments)
  groups = List.filled_by(size, _ => dice.below(1 + size / 4))
  sheet_of(List.filled_by(size, at => {
    if dice.below(10) == 0 { return team("D{at}") }
    support("D{at}", 1, groups.map(group => {
      one_in = if group == groups[at] { 2 } else { 8 * size }
      if dice.below(one_in) == 0 { 1 } else { 0 }
    }))
  }))
}

// The same sheet in a quiet month, when some support departments cost nothing, and some of those
// serve no other. Those with a cost have mostly stopped serving them.
pub fn out_of_season(sheet: Sheet, seed: u64) -> Sheet {
  var dice = random.new(seed), departments = copy sheet.departments
  quiet = sheet.positions_of(:support).filter(_ => dice.below(2) == 0)
  for at, edit department in departments {
    if quiet.has(at) { department.cost = 0 }
    is_idle = quiet.has(at) and dice.below(2) == 0
    is_serving_quiet = quiet.has(at) or dice.below(2 * sheet.size()) == 0
    for user in 0..sheet.size() {
      if user != at and (is_idle or (quiet.has(user) and not is_serving_quiet)) {
        department.usage[user] = 0
      }
    }
  }

  sheet_of(departments)
}

pub fn closing_of(sheet: Sheet) -> Closing {
  network = Network.of(sheet)
  :settled(charges) = settle(network) else return :nothing_to_book
  booking.close(network, charges.reciprocal, full_costs.of(network))
}

pub fn booked(sheet: Sheet) -> Booking {
  :booked(found) = closing_of(sheet) else panic("nothing is booked")
  found
}
