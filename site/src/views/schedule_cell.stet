// What's in a cell of the schedule, on the screen or on paper.
import ../rules/figures { money }
import ../rules/schedule { ScheduleColumn, ScheduleLine }
import ../rules/sheet { Sheet }
import ./tones { DepartmentName }

pub view ScheduleCell(sheet: Sheet, line: ScheduleLine, column: ScheduleColumn) {
  text = line.text_in(column, money)

  if column == :name and line.department is some(at) {
    <DepartmentName sheet={sheet} department={at}/>
  } else if line.department is none or column == :ends_with {
    <strong class.total={column == :name}>{text}</strong>
  } else {
    <span class.muted={text == "$0.00"}>{text}</span>
  }
}
