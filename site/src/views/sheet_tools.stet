// The buttons above the sheet's grid.
import icons { Icon }
import ../rules/sheet { Department }
import ../state
import ./steady_grid { EditCell }

// `current` is the department whose row has the grid's cursor. `on.add` has a new one's position.
pub view SheetTools(current: Department?, on.add: Size, on.edit_cell) {
  <div class="row tools">
    <button class="small" on.click={if state.add(:support) is some(at) { on.add(at) }}>
      <Icon name={icons.plus}/>"Add support"
    </button>
    <button class="small" on.click={if state.add(:revenue) is some(at) { on.add(at) }}>
      <Icon name={icons.plus}/>"Add team"
    </button>
    if current is some(department) {
      <EditCell label="Edit cell" on.click={on.edit_cell()}/>
      <button
        class="small ghost"
        data-tip="Double every usage figure for {department.name}"
        disabled={department.kind == :revenue}
        on.click={state.double_usage(department.name)}
      >
        <Icon name={icons.chevrons_up}/>"Double row"
      </button>
      <button
        class="small ghost"
        data-tip="Remove {department.name}"
        on.click={state.remove(department.name)}
      >
        <Icon name={icons.trash_2}/>"Remove row"
      </button>
    }
  </div>
}
