// The sheet, its results, its schedule and its journal as CSV files, for a spreadsheet.
import csv { Writer }
import ./booking { Booking }
import ./figures { is_nothing, quantity, read_cost, read_usage }
import ./journal
import ./methods { Charges }
import ./names { names_match }
import ./report { ResultLine }
import ./schedule
import ./sheet { Department, Kind, Name, Refusal, Sheet, max_departments }

const headings: List<Text> = ["Department", "Kind", "Own cost", "Unit"]

// A sheet's codes go second. Any later column could be taken for a department called Account.
const code_column = 1

pub data Unreadable { reason: Text }

// The file is laid out as the grid is, with a column for the codes if there are any.
pub fn write_sheet(sheet: Sheet) -> Text {
  var file = Writer.for_people(',')
  file.write_row(with_code(sheet, headings + sheet.departments.map(it => "{it.name}"), "Account"))
  for it in sheet.departments {
    usage = it.usage.map(figure => if figure == 0 { "" } else { quantity(figure).replace(",", "") })
    row = ["{it.name}", "{it.kind.label}", plain_money(it.cost), it.unit] + usage
    file.write_row(with_code(sheet, row, it.code))
  }

  file.take_text()
}

fn with_code(sheet: Sheet, take row: List<Text>, code: Str) -> List<Text> {
  if sheet.has_codes() { row.insert(code_column, code) }
  row
}

// A row for each line of the results, followed by its final charge's original sources.
pub fn write_results(sheet: Sheet, charges: Charges) -> Text {
  (supports, final) = (sheet.positions_of(:support), charges.reciprocal)
  var file = Writer.for_people(',')
  first: List<Text> = ["Team", "Final charge", "Direct method", "Difference", "Own cost"]
  file.write_row(first + supports.map(source => "From {sheet.name_of(source)}"))

  lines = report.final_charges(sheet, charges)
  var totals = List.filled(supports.size + 1, 0)
  for line in lines {
    at = line.department else panic("only the total has no department")
    parts = [final.part_of(at, at)] + supports.map(source => final.part_of(at, source))
    file.write_row(result_row(line, parts))
    for column, part in parts { totals[column] += part }
  }

  file.write_row(result_row(report.total(lines), totals))
  file.take_text()
}

fn result_row(line: ResultLine, parts: [Int]) -> List<Text> {
  [line.name] + ([line.reciprocal, line.direct, line.difference()] + parts).map(plain_money)
}

pub fn write_schedule(sheet: Sheet, booking: Booking) -> Text {
  var file = Writer.for_people(',')
  columns = schedule.columns(sheet)
  file.write_row(columns.map(column => column.heading(sheet)))
  for line in schedule.lines(sheet, booking) {
    file.write_row(columns.map(column => line.text_in(column, plain_money)))
  }

  file.take_text()
}

pub fn write_journal(sheet: Sheet, booking: Booking) -> Text {
  var file = Writer.for_people(',')
  file.write_row(["Entry", "Account", "Department", "Debit", "Credit", "Memo"])
  for it in journal.postings(booking) {
    Department { name, code, .. } = sheet.departments[it.department]
    file.write_row(["{it.entry}", code, "{name}", side(it.debit), side(it.credit), it.memo(sheet)])
  }

  file.take_text()
}

fn side(cents: Int) -> Text {
  if cents == 0 { "" } else { plain_money(cents) }
}

fn plain_money(cents: Int) -> Text {
  "{if cents < 0 { "-" } else { "" }}{cents.abs() / 100}.{(cents.abs() % 100).zero_pad(2)}"
}

// Reads what `write_sheet` writes. Usage columns are matched to rows by name, since either may have
// been sorted in a spreadsheet.
pub fn read_sheet(title: Str, text: Str) -> Sheet fails Unreadable {
  var rows = csv.rows(csv.repair(text, ','), ',') catch error {
    fail Unreadable { reason: "Line {error.line} isn't valid CSV." }
  }

  rows.retain(row => not is_spare(row))
  if rows.size > max_departments + 1 { fail Unreadable { reason: Refusal.too_many.message() } }

  codes = take_codes(edit rows)
  header = rows.first() else []
  for at, heading in headings {
    if not names_match(cell(header, at), heading) {
      fail Unreadable { reason: "Its first row has to begin with {headings.join(",")}." }
    }
  }

  columns = rows[1..].map(row => column_for(header, cell(row, 0)))
  var departments = rows[1..].map(row => read_department(row, columns))
  for at, code in codes { departments[at].code = code }

  Sheet(title, departments) catch Refusal(refusal) { fail Unreadable { reason: refusal.message() } }
}

// Takes out the column of codes, if the file has one, and returns what was under its heading.
fn take_codes(edit rows: List<List<Text>>) -> List<Text> {
  if not names_match(cell(rows.first() else [], code_column), "Account") { return [] }
  codes = rows[1..].map(row => cell(row, code_column))
  for edit row in rows {
    if row.size > code_column { _ = row.remove(code_column) }
  }

  codes
}

// A dash in a row's first two cells is a name, a code or a kind, and anywhere else it's a blank.
fn is_spare(row: [Text]) -> Bool {
  for at, text in row {
    if not text.is_blank() and (at < 2 or not is_nothing(cell(row, at))) { return false }
  }

  true
}

fn column_for(header: [Text], name: Str) -> Int fails Unreadable {
  if name.is_blank() { fail Unreadable { reason: "A row has no name." } }
  for at in headings.size..header.size {
    if names_match(cell(header, at), name) { return at }
  }

  fail Unreadable { reason: "{name} has a row but no column." }
}

fn read_department(row: [Text], usage_columns: [Int]) -> Department fails Unreadable {
  name: Name = cell(row, 0)
  if is_split_amount(cell(row, 2), cell(row, 3)) {
    fail Unreadable {
      reason: "In the row for {name}, the cost runs on into the unit. "
        + "An amount with commas needs quotes.",
    }
  }

  for at in headings.size..row.size {
    // To skip a figure would change everyone else's share.
    if not usage_columns.has(at) and not is_nothing(cell(row, at)) {
      fail misfit(row, at, "in a department's column")
    }
  }

  kind = Kind.from_name(cell(row, 1).lower_ascii()) else fail misfit(row, 1, "Support or Revenue")
  Department {
    name,
    kind,
    cost: read_cost(cell(row, 2)) else fail misfit(row, 2, "a cost"),
    unit: if kind == :revenue and is_nothing(cell(row, 3)) { "" } else { cell(row, 3) },
    usage: usage_columns.map(
      at => read_usage(cell(row, at)) else fail misfit(row, at, "a usage figure")
    ),
  }
}

// Without quotes, 310,000 is a cost of 310 and the unit "000". An exported cost has its cents, so
// it's never taken for the start of one.
fn is_split_amount(cost: Str, unit: Str) -> Bool {
  dollars = (cost.strip_prefix("$") else cost).trim()
  (group, decimals) = unit.cut('.')
  1 <= dollars.size <= 3
    and group.size == 3
    and "{dollars}{group}{decimals else ""}".bytes.all(it => it.is_digit())
}

fn misfit(row: [Text], at: Int, wanted: Str) -> Unreadable {
  Unreadable { reason: "In the row for {cell(row, 0)}, “{cell(row, at)}” isn't {wanted}." }
}

// A spreadsheet may leave off the empty cells at the end of a row.
fn cell(row: [Text], at: Int) -> Text { csv.unescape_formula(row.get(at) else "").trim() }
