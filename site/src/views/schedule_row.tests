import ../rules/helpers { booked, mill, office_of }

test "each of a row's fields holds what its column shows, so a copy matches the screen" {
  sheet = if each(false, true) { office_of(35, 1) } else { mill() }
  for line in schedule.lines(sheet, booked(sheet)) {
    values = fields.values(ScheduleRow(line))
    for field, column in columns_by_field(sheet) {
      expect values.first_where(value => value.name == field)?.text == line.text_in(column, money)
    }
  }
}
