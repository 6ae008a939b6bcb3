// The sheet that's open, and every way to change it.
import widgets/toasts
import ./rules/examples
import ./rules/sheet { Department, Sheet }

pub var sheet = examples.print_works()

// Each change has a department's name as it was, and the department as it should be. They're all
// made or all refused.
pub fn replace_departments(changes: [(Text, Department)]) {
  var departments = copy @sheet.departments
  for (name, changed) in changes {
    if @sheet.position_of(name) is some(at) { departments[at] = changed }
  }

  @sheet = Sheet(@sheet.title, departments) catch refusal {
    toasts.show(refusal.message(), kind: :error)
    return
  }
}
