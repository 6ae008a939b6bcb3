// Sheets for the tests of the rules.
import random
import ./figures { Cost, Usage, max_cost, max_usage }
import ./sheet { Department, Kind, Sheet }

pub fn support(name: Str, cost: Cost, take usage: List<Usage>) -> Department {
  Department { name, kind: :support, cost, usage }
}

pub fn team(name: Str, cost: Cost = 0) -> Department { Department { name, kind: :revenue, cost } }

// Short rows of usage are filled out with zeros.
pub fn sheet_of(take departments: List<Department>) -> Sheet {
  size = departments.size
  for edit department in departments { department.usage.grow_by(size - department.usage.size, 0) }

  Sheet("Test", departments) catch _ { panic("a test's sheet has to be valid") }
}

// Up to seven departments, with the kinds in any order. Small figures make ties likely, and many
// zeros make closed circles likely.
pub fn random_sheet(seed: u64) -> Sheet {
  var dice = random.new(seed)
  size = dice.below(8)
  cost_limit = [4, 1_000_000, max_cost][dice.below(3)]
  usage_limit = [4, 1_000, max_usage / 2][dice.below(3)]
  var departments = List<Department>()
  for at in 0..size {
    departments.push(Department {
      name: "D{at}",
      kind: if dice.below(5) < 3 { Kind.support } else { Kind.revenue },
      cost: dice.below(cost_limit),
      usage: List.filled_by(size, _ => if dice.below(3) == 0 {
        0
      } else {
        dice.below(usage_limit)
      }),
    })
  }

  sheet_of(departments)
}
