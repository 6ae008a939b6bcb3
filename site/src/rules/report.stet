// The lines of the results, and of a team's breakdown.
import fields { Fields }
import ./allocation { Allocation }
import ./fairness
import ./methods { Charges }
import ./network { Network }
import ./sheet { Sheet }

part proofs/report

// An amount by each method. The line for the total has no department.
pub data ResultLine { department: Int?, name: Text, reciprocal: Int, direct: Int }
pub ResultLine is Fields

// How much more it comes to when the circles are counted.
pub fn ResultLine.difference(self) -> Int { @reciprocal - @direct }

// A line for each revenue team, and then for each department that's `stranded`.
pub fn final_charges(sheet: Sheet, charges: Charges) -> List<ResultLine> {
  // The page says this under the lines.
  claim if charges.are_for(Network.of(sheet)) {
    add_up_to(result, sheet.total_cost(), sheet.total_cost())
  }

  // Every team has a line, and a line has its own department's name and charges.
  claim every team in 0..sheet.size() {
    if sheet.has_kind(team, :revenue) {
      any line in result { line.department == team }
    }
  }

  claim every line in result {
    line.department is some(at)
      and line.reciprocal == charges.reciprocal.charge_of(at)
      and line.direct == charges.direct.charge_of(at)
      and if sheet.has_kind(at, :revenue) { line.name == sheet.departments[at].name }
  }

  shown = sheet.positions_of(:revenue) + stranded(sheet, charges)
  lines = shown.map(at => final_line(sheet, charges, at))
  prove every at, line in lines { line.department == shown[at] }
  proof if charges.are_for(Network.of(sheet)) { final_lines_add_up(sheet, charges, shown, lines) }
  lines
}

fn final_line(sheet: Sheet, charges: Charges, at: Int) -> ResultLine {
  ResultLine {
    department: at,
    name: if sheet.departments[at].kind == :revenue {
      sheet.name_of(at)
    } else {
      "Left with {sheet.name_of(at)}"
    },
    reciprocal: charges.reciprocal.charge_of(at),
    direct: charges.direct.charge_of(at),
  }
}

// The support departments that are left with a cost by the direct method.
pub fn stranded(sheet: Sheet, charges: Charges) -> List<Int> {
  claim every at: Int {
    result.has(at) == (sheet.has_kind(at, :support) and charges.direct.charge_of(at) > 0)
  }

  claim has_no_repeats(result)

  sheet.positions_of(:support).filter(at => charges.direct.charge_of(at) > 0)
}

// A line for each support department's part of a team's charge, and then one for its own cost.
pub fn sources(sheet: Sheet, charges: Charges, team: Int) -> List<ResultLine> {
  // They come to the team's line of the results.
  claim if charges.are_for(Network.of(sheet)) and sheet.has_kind(team, :revenue) {
    add_up_to(result, charges.reciprocal.charge_of(team), charges.direct.charge_of(team))
  }

  // No source is left out, even where another's part is the same size.
  claim every source in 0..sheet.size() {
    if sheet.has_kind(source, :support) or source == team {
      any line in result { line.department == source }
    }
  }

  claim every line in result {
    line.department is some(source) and line.is_part(sheet, charges, team, source)
  }

  shown = sheet.positions_of(:support) + [team]
  lines = shown.map(source => source_line(sheet, charges, team, source))
  prove every at, line in lines { line.department == shown[at] }
  proof if charges.are_for(Network.of(sheet)) and sheet.has_kind(team, :revenue) {
    source_lines_add_up(sheet, charges, team, shown, lines)
  }

  lines
}

fn source_line(sheet: Sheet, charges: Charges, team: Int, source: Int) -> ResultLine {
  claim result.department == source and result.is_part(sheet, charges, team, source)

  ResultLine {
    department: source,
    name: sheet.name_of(source),
    reciprocal: charges.reciprocal.part_of(team, source),
    direct: charges.direct.part_of(team, source),
  }
}

// The line has this source's name, and its part of the team's charge by each method.
pub spec fn ResultLine.is_part(
  self,
  sheet: Sheet,
  charges: Charges,
  team: Int,
  source: Int,
) -> Bool {
  0 <= source < min(sheet.size(), min(charges.reciprocal.splits.size, charges.direct.splits.size))
    and @name == sheet.departments[source].name
    and @reciprocal == charges.reciprocal.part_of(team, source)
    and @direct == charges.direct.part_of(team, source)
}

pub spec fn add_up_to(lines: [ResultLine], reciprocal: Int, direct: Int) -> Bool {
  lines.map(line => line.reciprocal).sum() == reciprocal
    and lines.map(line => line.direct).sum() == direct
}

pub fn total(lines: [ResultLine]) -> ResultLine {
  claim add_up_to(lines, result.reciprocal, result.direct)

  ResultLine {
    department: none,
    name: "Total",
    reciprocal: lines.sum(line => line.reciprocal),
    direct: lines.sum(line => line.direct),
  }
}
