// The lines of the allocation schedule, and the sentences that go with it.
import ./booking { Booking }
import ./sheet { Sheet }

// `charges` has one from each support department. The line for the totals has no department.
pub data ScheduleLine {
  department: Int?,
  name: Text,
  code: Text,
  own_cost: Int,
  charges: List<Int>,
  passed_on: Int,
  ends_with: Int,
}

// The line has this department's name, code and cost, and what it's charged and passes on.
pub spec fn ScheduleLine.is_for(self, sheet: Sheet, booking: Booking, at: Int) -> Bool {
  0 <= at < sheet.size() and booking.charges.size == sheet.size() and {
    department = sheet.departments[at]
    @department == at
      and @name == department.name
      and @code == department.code
      and @own_cost == department.cost
      and @charges == sheet.positions_of(:support).map(provider => booking.charges[provider][at])
      and @passed_on == booking.charges[at].sum()
      and @ends_with == @own_cost + booking.charges.sum(row => row[at]) - @passed_on
  }
}

pub spec fn ScheduleLine.is_total_of(self, others: [ScheduleLine]) -> Bool {
  @own_cost == others.sum(line => line.own_cost)
    and @passed_on == others.sum(line => line.passed_on)
    and @ends_with == others.sum(line => line.ends_with)
    and (every line in others { line.charges.size == @charges.size })
    and every rank, cents in @charges { cents == others.sum(line => line.charges[rank]) }
}

// A line for each department, and then the totals.
pub fn lines(sheet: Sheet, booking: Booking) -> List<ScheduleLine> {
  require booking.charges.size == sheet.size()
  claim result.size == sheet.size() + 1
  claim every at in 0..sheet.size() { result[at].is_for(sheet, booking, at) }
  claim result[sheet.size()].is_total_of(result[..sheet.size()])

  supports = sheet.positions_of(:support)
  all = List.filled_by(sheet.size(), at => line_for(sheet, booking, supports, at))
  all + [line_of_totals(all, supports.size)]
}

fn line_for(sheet: Sheet, booking: Booking, supports: [Int], at: Int) -> ScheduleLine {
  department = sheet.departments[at]
  ScheduleLine {
    department: at,
    name: department.name,
    code: department.code,
    own_cost: department.cost,
    charges: supports.map(provider => booking.charges[provider][at]),
    passed_on: booking.passed_on(at),
    ends_with: department.cost + booking.received(at) - booking.passed_on(at),
  }
}

fn line_of_totals(all: [ScheduleLine], supports: Size) -> ScheduleLine {
  ScheduleLine {
    department: none,
    name: "Total",
    code: "",
    own_cost: all.sum(line => line.own_cost),
    charges: List.filled_by(supports, rank => all.sum(line => line.charges[rank])),
    passed_on: all.sum(line => line.passed_on),
    ends_with: all.sum(line => line.ends_with),
  }
}

// There's a `charge` for each support department, counting from 0 as a line's `charges` do.
pub type ScheduleColumn = name | code | own_cost | charge(Int) | passed_on | ends_with

// The screen, the paper and the file all have these, in this order.
pub fn columns(sheet: Sheet) -> List<ScheduleColumn> {
  first: List<ScheduleColumn> = [:name, :code, :own_cost]
  charges = List.filled_by(sheet.positions_of(:support).size, rank => ScheduleColumn.charge(rank))
  first + charges + [:passed_on, :ends_with]
}

pub fn ScheduleColumn.heading(self, sheet: Sheet) -> Text {
  match self {
    :name => "Department"
    :code => "Account"
    :own_cost => "Own cost"
    :charge(rank) => "From {sheet.name_of(sheet.positions_of(:support)[rank])}"
    :passed_on => "Passed on"
    :ends_with => "Ends with"
  }
}

pub fn ScheduleColumn.is_amount(self) -> Bool { self is not (:name | :code) }

pub fn ScheduleLine.text_in(self, column: ScheduleColumn, write_cents: fn(Int) -> Text) -> Text {
  match column {
    :name => @name
    :code => @code
    :own_cost => write_cents(@own_cost)
    :charge(rank) => write_cents(@charges[rank])
    :passed_on => write_cents(@passed_on)
    :ends_with => write_cents(@ends_with)
  }
}

pub fn tolerance_note(booking: Booking) -> Text? {
  if booking.tolerance == 1 { return none }
  "The accounts can't all clear within a cent. "
    + "Every amount is less than {booking.tolerance} cents from exact."
}

pub fn too_large_note(sheet: Sheet, departments: [Int]) -> Text {
  verb = if departments.size == 1 { "has" } else { "each have" }
  "{sheet.list_names(departments)} {verb} a full cost of a trillion dollars or more, "
    + "which is too large to book."
}
