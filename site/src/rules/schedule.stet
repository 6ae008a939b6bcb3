// The lines of the allocation schedule, and the sentences that go with it.
import ./booking { Booking }
import ./sheet { Sheet }

// `charges` has one from each support department. The line for the totals has no department.
pub data ScheduleLine {
  department: Int?,
  name: Text,
  code: Text,
  own_cost: Int,
  charges: List<Int>,
  passed_on: Int,
  ends_with: Int,
}

// The line has this department's name, code and cost, and what it's charged and passes on.
pub spec fn ScheduleLine.is_for(self, sheet: Sheet, booking: Booking, at: Int) -> Bool {
  0 <= at < sheet.size() and booking.charges.size == sheet.size() and {
    department = sheet.departments[at]
    @department == at
      and @name == department.name
      and @code == department.code
      and @own_cost == department.cost
      and @charges == sheet.positions_of(:support).map(provider => booking.charges[provider][at])
      and @passed_on == booking.charges[at].sum()
      and @ends_with == @own_cost + booking.charges.sum(row => row[at]) - @passed_on
  }
}

pub spec fn ScheduleLine.is_total_of(self, others: [ScheduleLine]) -> Bool {
  @own_cost == others.sum(line => line.own_cost)
    and @passed_on == others.sum(line => line.passed_on)
    and @ends_with == others.sum(line => line.ends_with)
    and (every line in others { line.charges.size == @charges.size })
    and every rank, cents in @charges { cents == others.sum(line => line.charges[rank]) }
}

// A line for each department, and then the totals.
pub fn lines(sheet: Sheet, booking: Booking) -> List<ScheduleLine> {
  require booking.charges.size == sheet.size()
  claim result.size == sheet.size() + 1
  claim every at in 0..sheet.size() { result[at].is_for(sheet, booking, at) }
  claim result[sheet.size()].is_total_of(result[..sheet.size()])

  supports = sheet.positions_of(:support)
  all = List.filled_by(sheet.size(), at => line_for(sheet, booking, supports, at))
  all + [line_of_totals(all, supports.size)]
}

fn line_for(sheet: Sheet, booking: Booking, supports: [Int], at: Int) -> ScheduleLine {
  department = sheet.departments[at]
  ScheduleLine {
    department: at,
    name: department.name,
    code: department.code,
    own_cost: department.cost,
    charges: supports.map(provider => booking.charges[provider][at]),
    passed_on: booking.passed_on(at),
    ends_with: department.cost + booking.received(at) - booking.passed_on(at),
  }
}

fn line_of_totals(all: [ScheduleLine], supports: Size) -> ScheduleLine {
  ScheduleLine {
    department: none,
    name: "Total",
    code: "",
    own_cost: all.sum(line => line.own_cost),
    charges: List.filled_by(supports, rank => all.sum(line => line.charges[rank])),
    passed_on: all.sum(line => line.passed_on),
    ends_with: all.sum(line => line.ends_with),
  }
}

// The headings of a line's name, its code and its `amounts`.
pub fn headings(sheet: Sheet) -> List<Text> {
  first: List<Text> = ["Department", "Account", "Own cost"]
  first
    + sheet.positions_of(:support).map(at => "From {sheet.name_of(at)}")
    + ["Passed on", "Ends with"]
}

pub fn ScheduleLine.amounts(self) -> List<Int> { [@own_cost] + @charges + [@passed_on, @ends_with] }

pub fn tolerance_note(booking: Booking) -> Text? {
  if booking.tolerance == 1 { return none }
  "The accounts can't all clear within a cent. "
    + "Every amount is less than {booking.tolerance} cents from exact."
}

pub fn too_large_note(sheet: Sheet, departments: [Int]) -> Text {
  verb = if departments.size == 1 { "has" } else { "each have" }
  "{sheet.list_names(departments)} {verb} a full cost of a trillion dollars or more, "
    + "which is too large to book."
}
