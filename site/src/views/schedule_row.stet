// A line of the schedule as a row of a table, where every cell is text.
import fields { Fields }
import ../rules/figures { money }
import ../rules/schedule { ScheduleLine }
import ../rules/sheet { Sheet }
import ./grid_fields { SixBySix, fields_in, items_of, six_by_six }
import ./tones { DepartmentName }

pub type ScheduleRow {
  pub readonly department: Int?,
  pub readonly name: Text,
  pub readonly code: Text,
  own_cost: Text,
  charges: SixBySix<Text>,
  passed_on: Text,
  ends_with: Text,
}

pub ScheduleRow is Fields

pub fn ScheduleRow.new(line: ScheduleLine) -> ScheduleRow {
  ScheduleRow {
    department: line.department,
    name: line.name,
    code: line.code,
    own_cost: money(line.own_cost),
    charges: six_by_six(rank => line.charges.get(rank).map(cents => money(cents)) else ""),
    passed_on: money(line.passed_on),
    ends_with: money(line.ends_with),
  }
}

// A department may be called Total, but never has an empty name.
pub fn ScheduleRow.id(self) -> Text {
  if @department is none { "" } else { @name }
}

const charge_fields: List<Text> = fields_in("charges")

// The field under each of the schedule's headings.
pub fn fields_for(sheet: Sheet) -> List<Text> {
  first: List<Text> = ["name", "code", "own_cost"]
  first + charge_fields[..sheet.positions_of(:support).size] + ["passed_on", "ends_with"]
}

pub fn ScheduleRow.text_of(self, field: Str) -> Text {
  if charge_fields.find(field) is some(rank) { return items_of(@charges)[rank] }
  match field {
    "name" => @name
    "code" => @code
    "own_cost" => @own_cost
    "passed_on" => @passed_on
    else => @ends_with
  }
}

// What's in a cell, on the screen or on paper.
pub view ScheduleCell(sheet: Sheet, row: ScheduleRow, field: Str) {
  text = row.text_of(field)

  if field == "name" and row.department is some(at) {
    <DepartmentName sheet={sheet} department={at}/>
  } else if row.department is none or field == "ends_with" {
    <strong class.total={field == "name"}>{text}</strong>
  } else {
    <span class.muted={text == "$0.00"}>{text}</span>
  }
}
