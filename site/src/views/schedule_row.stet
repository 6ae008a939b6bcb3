// A line of the schedule as a row of its grid, which copies and edits a record's fields.
import fields { Fields }
import ../rules/figures { money }
import ../rules/schedule { ScheduleColumn, ScheduleLine }
import ../rules/sheet { Sheet }
import ./grid_fields { SixBySix, fields_in, six_by_six }

pub type ScheduleRow {
  pub readonly department: Int?,
  pub readonly name: Text,
  pub readonly code: Text,
  own_cost: Text,
  charges: SixBySix<Text>,
  passed_on: Text,
  ends_with: Text,
}

pub ScheduleRow is Fields

pub fn ScheduleRow.new(line: ScheduleLine) -> ScheduleRow {
  ScheduleRow {
    department: line.department,
    name: line.name,
    code: line.code,
    own_cost: money(line.own_cost),
    charges: six_by_six(rank => line.charges.get(rank).map(cents => money(cents)) else ""),
    passed_on: money(line.passed_on),
    ends_with: money(line.ends_with),
  }
}

// A department may be called Total, but never has an empty name.
pub fn ScheduleRow.id(self) -> Text {
  if @department is none { "" } else { @name }
}

const charge_fields: List<Text> = fields_in("charges")

pub fn field_of(column: ScheduleColumn) -> Text {
  match column {
    :name => "name"
    :code => "code"
    :own_cost => "own_cost"
    :charge(rank) => charge_fields[rank]
    :passed_on => "passed_on"
    :ends_with => "ends_with"
  }
}

// A table asks for a cell by its field.
pub fn columns_by_field(sheet: Sheet) -> Map<Text, ScheduleColumn> {
  Map.of(schedule.columns(sheet), column => (field_of(column), column))
}
