// A department as a row of the grid, where every cell is text.
import fields { Fields }
import ../rules/figures { money, quantity, read_cost, read_usage }
import ../rules/sheet { Department, Kind, Name, max_departments }

// The grid refuses an entry that breaks one of these, and shows the reason.
type CostText = Text
  where read_cost(it) is not none,
    "must be an amount such as 1,250.50, from 0 to under a trillion, in whole cents"

type UsageText = Text
  where read_usage(it) is not none,
    "must be a number such as 1,200 or 37.5, from 0 to under a trillion, with at most four decimals"

// extra/data_table/grid edits a record's fields, but not a list's items. So the usage figures are
// laid out in six records of six fields, from "usage.a.a" to "usage.f.f".
pub type Six<T> { a: T, b: T, c: T, d: T, e: T, f: T }
pub Six<T: Fields> is Fields

const letters: List<Text> = ["a", "b", "c", "d", "e", "f"]

// The names of the 36 fields inside a field that's laid out that way.
pub fn six_by_six(field: Str) -> List<Text> {
  letters.flat_map(outer => letters.map(inner => "{field}.{outer}.{inner}"))
}

// The field that holds the usage of the department at each position.
pub const usage_fields: List<Text> = six_by_six("usage")

expect usage_fields.size == max_departments

pub fn six_of<T>(item: fn(Int) -> T) -> Six<T> {
  Six { a: item(0), b: item(1), c: item(2), d: item(3), e: item(4), f: item(5) }
}

pub fn Six.items<T: Copy>(self) -> List<T> { [@a, @b, @c, @d, @e, @f] }

pub type GridRow {
  pub readonly position: Int,
  pub readonly name: Name,
  pub readonly kind: Kind,
  pub readonly cost: CostText,
  pub readonly unit: Text,
  usage: Six<Six<UsageText>>,
}

pub GridRow is Fields

pub fn GridRow.new(position: Int, department: Department) -> GridRow {
  Department { name, kind, cost, unit, .. } = department
  usage: Six<Six<UsageText>> =
    six_of(outer => six_of(inner => usage_text(department, outer * 6 + inner)))
  GridRow { position, name, kind, cost: money(cost), unit, usage }
}

fn usage_text(department: Department, user: Int) -> UsageText {
  if department.usage.get(user) is some(figure) and figure > 0 { quantity(figure) } else { "" }
}

// `size` is the number of departments in the sheet.
pub fn GridRow.department(self, size: Size) -> Department {
  typed = @usage.items().flat_map(six => six.items())
  Department {
    name: @name.trim(),
    kind: @kind,
    cost: read_cost(@cost) else panic("a CostText reads"),
    unit: @unit.trim(),
    usage: typed[..size].map(text => read_usage(text) else panic("a UsageText reads")),
  }
}
