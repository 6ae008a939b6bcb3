// What's in a cell of the sheet, on the screen or on paper.
import ../rules/figures { money, percent, quantity }
import ../rules/sheet { Sheet }
import ../state
import ./sheet_row { usage_fields }
import ./tones { DepartmentName, tone }

// `field` is one of a SheetRow's.
pub view SheetCell(sheet: Sheet, at: Int, field: Str) {
  department = sheet.departments[at]

  if usage_fields.find(field) is some(user) {
    <UsageCell sheet={sheet} provider={at} user={user}/>
  } else {
    match field {
      "name" => <NameCell sheet={sheet} department={at}/>
      "kind" => <span class="muted">{department.kind.label}</span>
      "cost" => "{money(department.cost)}"
      else => if department.kind == :support {
        <span class="muted">{department.unit}</span>
      } else {
        <span class="unused"></span>
      }
    }
  }
}

view NameCell(sheet: Sheet, department: Int) {
  is_stuck = state.outcome is some(outcome) and outcome.is_stuck(department)

  <span class="name" class.stuck={is_stuck}>
    <DepartmentName sheet={sheet} department={department}/>
    if is_stuck {
      <span class="badge danger">"stuck"</span>
    } else if state.idle.has(department) {
      <span class="badge">"idle"</span>
    }
  </span>
}

// The figure, and its share of the row. The larger the share, the stronger the cell's color.
view UsageCell(sheet: Sheet, provider: Int, user: Int) {
  department = sheet.departments[provider]
  figure = department.usage[user]

  if department.kind == :revenue {
    <span class="unused"></span>
  } else if provider == user {
    <span class="usage own" data-tip="A department isn't charged for its own service.">
      if figure > 0 { {quantity(figure)} }
    </span>
  } else if figure > 0 {
    total = sheet.charged_row(provider).sum()
    <span class="usage tone-{tone(sheet, provider)}" style.--share="{F64(figure) / F64(total)}">
      <small>"{percent(figure, total)} "</small>
      {quantity(figure)}
    </span>
  }
}
