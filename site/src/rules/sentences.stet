// What the page says about stuck departments, idle ones, and a file that's been opened.
import ./dead_ends { DeadEnd }
import ./sheet { Sheet }

pub fn describe(sheet: Sheet, dead_end: DeadEnd) -> Text {
  names = sheet.list_names(dead_end.departments())
  match dead_end {
    :circle(_) => "{names} serve only one another."
    :no_users(_) => "{names} serves no other department."
    :feeder(_) => "{names} serves only departments that are stuck."
  }
}

pub fn way_out(sheet: Sheet, dead_ends: [DeadEnd]) -> Text {
  stuck = dead_ends.flat_map(dead_end => dead_end.departments())
  row = if stuck.size == 1 { "its row" } else { "a row that's marked as stuck" }
  "Give {sheet.list_names(stuck)} a way out. In {row}, type what a revenue team used."
}

pub fn idle_note(sheet: Sheet, idle: [Int]) -> Text? {
  if idle.is_empty() { return none }
  verb = if idle.size == 1 { "is" } else { "are" }
  "{sheet.list_names(idle)} {verb} idle, with no cost and no other department to serve."
}

// Such a department's row is empty, so it's not plain why it's stuck.
pub fn charged_idle_note(sheet: Sheet, dead_ends: [DeadEnd], idle: [Int]) -> Text? {
  charged = idle.filter(at => dead_ends.has(:no_users(at)))
  if charged.is_empty() { return none }
  (they, columns) = if charged.size == 1 { ("it", "its column") } else { ("they", "their columns") }
  "{sheet.list_names(charged)} would be idle, but can't pass on the charge for what {they} used. "
    + "If {they} used nothing, clear {columns}."
}

// What to say of a file that has usage in the rows of revenue teams, if it has any.
pub fn uncharged_usage(sheet: Sheet) -> Text? {
  teams = sheet.teams_with_usage()
  if teams.is_empty() { return none }
  "Usage in a revenue team's row isn't charged, and the file has some for "
    + "{sheet.list_names(teams)}. What a team used goes in its column."
}
