// Sheets to start from.
import ./figures { usage_unit }
import ./sheet { Department, Sheet }

pub fn print_works() -> Sheet {
  example("Example: Northfield Press", [
    support("Computer support", 180_000, "hours", [0, 600, 200, 300, 800, 100]),
    support("Personnel office", 96_000, "desks", [10, 0, 30, 20, 10, 30]),
    support("Building staff", 140_000, "sq ft", [4_000, 2_000, 0, 4_000, 2_000, 8_000]),
    team("Books", 310_000),
    team("Magazines", 245_000),
    team("Packaging", 198_000),
  ])
}

fn support(name: Str, dollars: Int, unit: Str, usage: [Int]) -> Department {
  Department {
    name,
    kind: :support,
    cost: dollars * 100,
    unit,
    usage: usage.map(it => it * usage_unit),
  }
}

fn team(name: Str, dollars: Int) -> Department {
  Department { name, kind: :revenue, cost: dollars * 100 }
}

fn example(title: Str, take departments: List<Department>) -> Sheet {
  size = departments.size
  for edit department in departments { department.usage.grow_by(size - department.usage.size, 0) }

  Sheet(title, departments) catch _ { panic("an example is a valid sheet") }
}
