// The columns of the sheet's grid. Their widths follow what's in them, so that no figure is cut
// off.
import extra/data_table { Column, FilterOption, column }
import ../rules/figures { money, quantity }
import ../rules/sheet { Kind, Sheet }
import ./sheet_row { usage_fields }
import ./tables { width_on_screen }

// These are in pixels.
const room_for_badge = 60
const room_for_share = 34

// The usage columns of a small sheet spread out to fill this.
const room_for_usage = 680

pub fn columns(sheet: Sheet) -> List<Column> {
  kinds = Kind.all.map(kind => FilterOption { value: kind.name, label: kind.label })
  name_width = width_on_screen(sheet.departments.map(it => "{it.name}")) + room_for_badge
  cost_width = width_on_screen(sheet.departments.map(it => money(it.cost)))
  first: List<Column> = [
    column("name", "Department", sortable: false, width: name_width.clamp(170, 210)),
    column("kind", "Kind", sortable: false, options: kinds, width: 90),
    column("cost", "Own cost", sortable: false, width: max(cost_width, 110), numeric: true),
    column("unit", "Unit", sortable: false, width: 84),
  ]
  first + List.filled_by(sheet.size(), user => usage_column(sheet, user))
}

fn usage_column(sheet: Sheet, user: Int) -> Column {
  needed = width_on_screen(sheet.departments.map(it => quantity(it.usage[user]))) + room_for_share
  width = max(needed, max(room_for_usage / sheet.size(), 108))
  column(
    usage_fields[user],
    sheet.name_of(user),
    sortable: false,
    width: width,
    numeric: true,
    cell_class: "usage-cell",
  )
}
