// The sheet that's open, and every way to change it.
import widgets/toasts
import ./rules/examples
import ./rules/methods { settle }
import ./rules/network { Network }
import ./rules/sheet { Department, Sheet }

pub var sheet = examples.print_works()

// A new name or unit leaves the network as it was, so nothing is solved again.
live network = Network.of(@sheet)
pub live outcome = settle(@network)

// The selection is kept by name, since a team's position changes as others come and go.
var selected_name = ""
pub live selected_team = @sheet.team_or_first(@selected_name)

pub fn select(name: Str) { @selected_name = name }

// Each change has a department's name as it was, and the department as it should be. They're all
// made or all refused.
pub fn replace_departments(changes: [(Text, Department)]) {
  var departments = copy @sheet.departments
  for (name, changed) in changes {
    if @sheet.position_of(name) is some(at) { departments[at] = changed }
  }

  @sheet = Sheet(@sheet.title, departments) catch refusal {
    toasts.show(refusal.message(), kind: :error)
    return
  }

  if changes.first_where(((name, _)) => name == @selected_name) is some((_, changed)) {
    select(changed.name)
  }
}
