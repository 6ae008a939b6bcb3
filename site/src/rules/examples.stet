// Sheets to start from.
import ./figures { usage_unit }
import ./sheet { Department, Sheet }

pub table Example | label: Str {
  blank           | "Blank sheet"
  print_works     | "Example: a print works"
  hospital        | "Example: a hospital"
  closed_circle   | "Example: a closed circle"
}

pub fn Example.sheet(self) -> Sheet {
  match self {
    :blank => blank()
    :print_works => print_works()
    :hospital => hospital()
    :closed_circle => closed_circle()
  }
}

// Nothing of anyone's own is in such a sheet, so it can always be had again.
pub fn is_example(sheet: Sheet) -> Bool { Example.all.any(it => it.sheet() == sheet) }

fn blank() -> Sheet {
  example("", [
    support("Support 1", 0, "hours", []),
    support("Support 2", 0, "hours", []),
    team("Team 1", 0),
    team("Team 2", 0),
  ])
}

fn print_works() -> Sheet {
  example("Example: Northfield Press", [
    support("Computer support", 180_000, "hours", [0, 600, 200, 300, 800, 100]),
    support("Personnel office", 96_000, "desks", [10, 0, 30, 20, 10, 30]),
    support("Building staff", 140_000, "sq ft", [4_000, 2_000, 0, 4_000, 2_000, 8_000]),
    team("Books", 310_000),
    team("Magazines", 245_000),
    team("Packaging", 198_000),
  ])
}

fn hospital() -> Sheet {
  example("Example: Riverside Hospital", [
    support("Administration", 2_140_000, "staff", [0, 38, 22, 41, 17, 164, 92, 128, 73]),
    support("Facilities", 1_675_000, "m²", [920, 0, 640, 780, 410, 3_850, 2_300, 1_720, 2_060]),
    support("Laundry", 486_500, "tonnes", [0, 14, 0, 23, 0, 312, 188, 96, 31]),
    support("Kitchen", 912_300, "meals", [
      9_400, 6_100, 3_800, 0, 2_900, 88_200, 51_600, 12_300, 0,
    ]),
    support("Medical records", 604_800, "files", [1_250, 0, 0, 0, 0, 7_900, 3_400, 21_600, 38_700]),
    team("Surgery", 7_420_000),
    team("Maternity", 3_180_000),
    team("Emergency", 4_960_000),
    team("Outpatients", 2_750_000),
  ])
}

fn closed_circle() -> Sheet {
  example("Example: a closed circle", [
    support("Legal", 120_000, "hours", [0, 400]),
    support("Compliance", 85_000, "hours", [250]),
    support("Reception", 48_000, "visitors", [60, 40, 0, 700, 200]),
    team("Sales", 260_000),
    team("Consulting", 410_000),
  ])
}

fn support(name: Str, dollars: Int, unit: Str, usage: [Int]) -> Department {
  Department {
    name,
    kind: :support,
    cost: dollars * 100,
    unit,
    usage: usage.map(it => it * usage_unit),
  }
}

fn team(name: Str, dollars: Int) -> Department {
  Department { name, kind: :revenue, cost: dollars * 100 }
}

fn example(title: Str, take departments: List<Department>) -> Sheet {
  size = departments.size
  for edit department in departments { department.usage.grow_by(size - department.usage.size, 0) }

  Sheet(title, departments) catch _ { panic("an example is a valid sheet") }
}
