// The sheet that's open, and every way to change it.
import widgets/toasts
import ./rules/examples
import ./rules/methods { settle }
import ./rules/network { Network }
import ./rules/sheet { Department, Kind, Refusal, Sheet }

pub var sheet = examples.print_works()

// A new name or unit leaves the network as it was, so nothing is solved again.
live network = Network.of(@sheet)
pub live outcome = settle(@network)

// The selection is kept by name, since a team's position changes as others come and go.
var selected_name = ""
pub live selected_team = @sheet.team_or_first(@selected_name)

pub fn select(name: Str) { @selected_name = name }

// Returns false, and says why, if the change is refused.
fn change(make_change: fn(edit Sheet) fails Refusal) -> Bool {
  var changed = copy @sheet
  make_change(edit changed) catch refusal {
    toasts.show(refusal.message(), kind: :error)
    return false
  }

  @sheet = changed
  true
}

// Each edit has a department's name as it was, and the department as it should be. They're all made
// or all refused.
pub fn replace_departments(edits: [(Text, Department)]) {
  var departments = copy @sheet.departments, selected = copy @selected_name
  for (name, edited) in edits {
    if @sheet.position_of(name) is some(at) { departments[at] = edited }
    if name == @selected_name { selected = edited.name }
  }

  if change(it => it = Sheet(it.title, departments)) { select(selected) }
}

pub fn add(kind: Kind) -> Size? {
  var added: Size? = none
  _ = change(it => added = it.add(kind))
  added
}

pub fn remove(name: Str) {
  at = @sheet.position_of(name) else return
  if change(it => it.remove(at)) { toasts.show("Removed {name}.") }
}

pub fn double_usage(name: Str) {
  at = @sheet.position_of(name) else return
  if change(it => it.double_usage(at)) {
    toasts.show("Doubled the usage of {name}. Its shares are the same, so no charge has changed.")
  }
}
