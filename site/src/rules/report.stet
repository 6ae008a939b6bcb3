// The lines of the results, and the sentences that explain a blocked sheet.
import fields { Fields }
import ./dead_ends { DeadEnd }
import ./methods { Charges }
import ./sheet { Sheet }

// An amount by each method. The line for the total has no department.
pub data Line { department: Int?, name: Text, reciprocal: Int, direct: Int }
pub Line is Fields

// How much more it comes to when the circles are counted.
pub fn Line.difference(self) -> Int { @reciprocal - @direct }

// A line for each revenue team, and then for each department that's `stranded`.
pub fn final_charges(sheet: Sheet, charges: Charges) -> List<Line> {
  (sheet.positions_of(:revenue) + stranded(sheet, charges)).map(at => Line {
    department: at,
    name: if sheet.departments[at].kind == :revenue {
      sheet.name_of(at)
    } else {
      "Left with {sheet.name_of(at)}"
    },
    reciprocal: charges.reciprocal.charge_of(at),
    direct: charges.direct.charge_of(at),
  })
}

// The support departments that are left with a cost by the direct method.
pub fn stranded(sheet: Sheet, charges: Charges) -> List<Int> {
  sheet.positions_of(:support).filter(at => charges.direct.charge_of(at) > 0)
}

// A line for each support department's part of a team's charge, and then one for its own cost.
pub fn sources(sheet: Sheet, charges: Charges, team: Int) -> List<Line> {
  (sheet.positions_of(:support) + [team]).map(source => Line {
    department: source,
    name: sheet.name_of(source),
    reciprocal: charges.reciprocal.part_of(team, source),
    direct: charges.direct.part_of(team, source),
  })
}

pub fn total(lines: [Line]) -> Line {
  Line {
    department: none,
    name: "Total",
    reciprocal: lines.sum(line => line.reciprocal),
    direct: lines.sum(line => line.direct),
  }
}

pub fn describe(sheet: Sheet, dead_end: DeadEnd) -> Text {
  names = list_names(sheet, dead_end.departments())
  match dead_end {
    :circle(_) => "{names} serve only one another."
    :idle(_) => "{names} serves no other department."
    :feeder(_) => "{names} serves only departments that are stuck."
  }
}

// Writes "A", "A and B" or "A, B and C".
fn list_names(sheet: Sheet, departments: [Int]) -> Text {
  var names = departments.map(at => sheet.name_of(at))
  last = names.pop() else return ""
  if names.is_empty() { last } else { "{names.join(", ")} and {last}" }
}
