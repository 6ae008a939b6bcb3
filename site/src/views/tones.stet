// Each support department has one color wherever it appears. The colors are in style.css.
import ../rules/sheet { Sheet }

const colors = 10

// Revenue teams all have tone 0, which is gray.
pub fn tone(sheet: Sheet, department: Int) -> Int {
  sheet.positions_of(:support).find(department).map(rank => rank % colors + 1) else 0
}

pub view DepartmentName(sheet: Sheet, department: Int) {
  <span class="department tone-{tone(sheet, department)}">{sheet.name_of(department)}</span>
}
