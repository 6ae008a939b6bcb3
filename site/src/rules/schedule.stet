// The lines of the allocation schedule, and the sentences that go with it.
import ./booking { Booking }
import ./report { list_names }
import ./sheet { Sheet }

// `charges` has one from each support department. The line for the totals has no department.
pub data Line {
  department: Int?,
  name: Text,
  account: Text,
  own_cost: Int,
  charges: List<Int>,
  passed_on: Int,
  ends_with: Int,
}

// A line for each department, and then the totals.
pub fn lines(sheet: Sheet, booking: Booking) -> List<Line> {
  require booking.charges.size == sheet.size()

  supports = sheet.positions_of(:support)
  all = List.filled_by(sheet.size(), at => line_for(sheet, booking, supports, at))
  all + [total(all, supports.size)]
}

fn line_for(sheet: Sheet, booking: Booking, supports: [Int], at: Int) -> Line {
  department = sheet.departments[at]
  Line {
    department: at,
    name: department.name,
    account: department.account,
    own_cost: department.cost,
    charges: supports.map(provider => booking.charges[provider][at]),
    passed_on: booking.passed_on(at),
    ends_with: department.cost + booking.received(at) - booking.passed_on(at),
  }
}

fn total(all: [Line], supports: Size) -> Line {
  Line {
    department: none,
    name: "Total",
    account: "",
    own_cost: all.sum(line => line.own_cost),
    charges: List.filled_by(supports, rank => all.sum(line => line.charges[rank])),
    passed_on: all.sum(line => line.passed_on),
    ends_with: all.sum(line => line.ends_with),
  }
}

// The headings of a line's name, its account and its `amounts`.
pub fn headings(sheet: Sheet) -> List<Text> {
  first: List<Text> = ["Department", "Account", "Own cost"]
  first
    + sheet.positions_of(:support).map(at => "From {sheet.name_of(at)}")
    + ["Passed on", "Ends with"]
}

pub fn Line.amounts(self) -> List<Int> { [@own_cost] + @charges + [@passed_on, @ends_with] }

pub fn tolerance_note(booking: Booking) -> Text? {
  if booking.tolerance == 1 { return none }
  "The accounts can't all clear within a cent. "
    + "Every amount is less than {booking.tolerance} cents from exact."
}

pub fn too_large_note(sheet: Sheet, departments: [Int]) -> Text {
  verb = if departments.size == 1 { "has" } else { "each have" }
  "{list_names(sheet, departments)} {verb} a full cost of a trillion dollars or more, "
    + "which is too large to book."
}
