// The lines of the results, and the sentences that explain what's wrong with a sheet.
import fields { Fields }
import ./allocation { Allocation }
import ./dead_ends { DeadEnd }
import ./fairness
import ./methods { Charges }
import ./network { Network }
import ./sheet { Sheet }

part proofs/report

// An amount by each method. The line for the total has no department.
pub data Line { department: Int?, name: Text, reciprocal: Int, direct: Int }
pub Line is Fields

// How much more it comes to when the circles are counted.
pub fn Line.difference(self) -> Int { @reciprocal - @direct }

// A line for each revenue team, and then for each department that's `stranded`.
pub fn final_charges(sheet: Sheet, charges: Charges) -> List<Line> {
  // The page says this under the lines.
  claim if charges.are_for(Network.of(sheet)) {
    add_up_to(result, sheet.total_cost(), sheet.total_cost())
  }

  // Every team has a line, and a line has its own department's name and charges.
  claim every team in 0..sheet.size() {
    if sheet.has_kind(team, :revenue) {
      any line in result { line.department == team }
    }
  }

  claim every line in result {
    line.department is some(at)
      and line.reciprocal == charges.reciprocal.charge_of(at)
      and line.direct == charges.direct.charge_of(at)
      and if sheet.has_kind(at, :revenue) { line.name == sheet.departments[at].name }
  }

  shown = sheet.positions_of(:revenue) + stranded(sheet, charges)
  lines = shown.map(at => final_line(sheet, charges, at))
  prove every at, line in lines { line.department == shown[at] }
  proof if charges.are_for(Network.of(sheet)) { final_lines_add_up(sheet, charges, shown, lines) }
  lines
}

fn final_line(sheet: Sheet, charges: Charges, at: Int) -> Line {
  Line {
    department: at,
    name: if sheet.departments[at].kind == :revenue {
      sheet.name_of(at)
    } else {
      "Left with {sheet.name_of(at)}"
    },
    reciprocal: charges.reciprocal.charge_of(at),
    direct: charges.direct.charge_of(at),
  }
}

// The support departments that are left with a cost by the direct method.
pub fn stranded(sheet: Sheet, charges: Charges) -> List<Int> {
  claim every at: Int {
    result.has(at) == (sheet.has_kind(at, :support) and charges.direct.charge_of(at) > 0)
  }

  claim has_no_repeats(result)

  sheet.positions_of(:support).filter(at => charges.direct.charge_of(at) > 0)
}

// A line for each support department's part of a team's charge, and then one for its own cost.
pub fn sources(sheet: Sheet, charges: Charges, team: Int) -> List<Line> {
  // They come to the team's line of the results.
  claim if charges.are_for(Network.of(sheet)) and sheet.has_kind(team, :revenue) {
    add_up_to(result, charges.reciprocal.charge_of(team), charges.direct.charge_of(team))
  }

  // No source is left out, even where another's part is the same size.
  claim every source in 0..sheet.size() {
    if sheet.has_kind(source, :support) or source == team {
      any line in result { line.department == source }
    }
  }

  claim every line in result {
    line.department is some(source) and line.is_part(sheet, charges, team, source)
  }

  shown = sheet.positions_of(:support) + [team]
  lines = shown.map(source => source_line(sheet, charges, team, source))
  prove every at, line in lines { line.department == shown[at] }
  proof if charges.are_for(Network.of(sheet)) and sheet.has_kind(team, :revenue) {
    source_lines_add_up(sheet, charges, team, shown, lines)
  }

  lines
}

fn source_line(sheet: Sheet, charges: Charges, team: Int, source: Int) -> Line {
  claim result.department == source and result.is_part(sheet, charges, team, source)

  Line {
    department: source,
    name: sheet.name_of(source),
    reciprocal: charges.reciprocal.part_of(team, source),
    direct: charges.direct.part_of(team, source),
  }
}

// The line has this source's name, and its part of the team's charge by each method.
pub spec fn Line.is_part(self, sheet: Sheet, charges: Charges, team: Int, source: Int) -> Bool {
  0 <= source < min(sheet.size(), min(charges.reciprocal.splits.size, charges.direct.splits.size))
    and @name == sheet.departments[source].name
    and @reciprocal == charges.reciprocal.part_of(team, source)
    and @direct == charges.direct.part_of(team, source)
}

pub spec fn add_up_to(lines: [Line], reciprocal: Int, direct: Int) -> Bool {
  lines.map(line => line.reciprocal).sum() == reciprocal
    and lines.map(line => line.direct).sum() == direct
}

pub fn total(lines: [Line]) -> Line {
  claim add_up_to(lines, result.reciprocal, result.direct)

  Line {
    department: none,
    name: "Total",
    reciprocal: lines.sum(line => line.reciprocal),
    direct: lines.sum(line => line.direct),
  }
}

pub fn describe(sheet: Sheet, dead_end: DeadEnd) -> Text {
  names = list_names(sheet, dead_end.departments())
  match dead_end {
    :circle(_) => "{names} serve only one another."
    :no_users(_) => "{names} serves no other department."
    :feeder(_) => "{names} serves only departments that are stuck."
  }
}

pub fn way_out(sheet: Sheet, dead_ends: [DeadEnd]) -> Text {
  stuck = dead_ends.flat_map(dead_end => dead_end.departments())
  row = if stuck.size == 1 { "its row" } else { "a row that's marked as stuck" }
  "Give {list_names(sheet, stuck)} a way out. In {row}, type what a revenue team used."
}

pub fn idle_note(sheet: Sheet, idle: [Int]) -> Text? {
  if idle.is_empty() { return none }
  verb = if idle.size == 1 { "is" } else { "are" }
  "{list_names(sheet, idle)} {verb} idle, with no cost and no other department to serve."
}

// Such a department's row is empty, so it's not plain why it's stuck.
pub fn charged_idle_note(sheet: Sheet, dead_ends: [DeadEnd], idle: [Int]) -> Text? {
  charged = idle.filter(at => dead_ends.has(:no_users(at)))
  if charged.is_empty() { return none }
  (they, columns) = if charged.size == 1 { ("it", "its column") } else { ("they", "their columns") }
  "{list_names(sheet, charged)} would be idle, but can't pass on the charge for what {they} used. "
    + "If {they} used nothing, clear {columns}."
}

// What to say of a file that has usage in the rows of revenue teams, if it has any.
pub fn uncharged_usage(sheet: Sheet) -> Text? {
  teams = sheet.teams_with_usage()
  if teams.is_empty() { return none }
  "Usage in a revenue team's row isn't charged, and the file has some for "
    + "{list_names(sheet, teams)}. What a team used goes in its column."
}

// Writes "A", "A and B" or "A, B and C".
pub fn list_names(sheet: Sheet, departments: [Int]) -> Text {
  var names = departments.map(at => sheet.name_of(at))
  last = names.pop() else return ""
  if names.is_empty() { last } else { "{names.join(", ")} and {last}" }
}
