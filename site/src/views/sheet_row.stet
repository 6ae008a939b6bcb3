// A department as a row of the sheet's grid, where every cell is text.
import fields { Fields }
import ../rules/figures { money, quantity, read_cost, read_usage }
import ../rules/sheet { Department, Kind, Name }
import ./grid_fields { SixBySix, fields_in, items_of, six_by_six }

// The grid refuses an entry that breaks one of these, and shows the reason.
type CostText = Text
  where read_cost(it) is not none,
    "must be an amount such as 1,250.50, from 0 to under a trillion, in whole cents"

type UsageText = Text
  where read_usage(it) is not none,
    "must be a number such as 1,200 or 37.5, from 0 to under a trillion, with at most four decimals"

// The field that holds the usage of the department at each position.
pub const usage_fields: List<Text> = fields_in("usage")

pub type SheetRow {
  pub readonly position: Int,
  pub readonly name: Name,
  pub readonly kind: Kind,
  pub readonly cost: CostText,
  pub readonly unit: Text,
  usage: SixBySix<UsageText>,
}

pub SheetRow is Fields

pub fn SheetRow.new(position: Int, department: Department) -> SheetRow {
  Department { name, kind, cost, unit, .. } = department
  usage: SixBySix<UsageText> = six_by_six(user => usage_text(department, user))
  SheetRow { position, name, kind, cost: money(cost), unit, usage }
}

fn usage_text(department: Department, user: Int) -> UsageText {
  if department.usage.get(user) is some(figure) and figure > 0 { quantity(figure) } else { "" }
}

// `size` is the number of departments in the sheet.
pub fn SheetRow.department(self, size: Size) -> Department {
  typed = items_of(@usage)
  Department {
    name: @name.trim(),
    kind: @kind,
    cost: read_cost(@cost) else panic("a CostText reads"),
    unit: @unit.trim(),
    usage: typed[..size].map(text => read_usage(text) else panic("a UsageText reads")),
  }
}
