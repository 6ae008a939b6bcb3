import codec
import sha256
import ./figures { Cost, money }
import ./helpers {
  branching_sheet, closing_of, dashes, large_sheet, mill, random_sheet, sheet_of, support, team,
  with_codes,
}
import ./methods { settle }
import ./network { Network }

const top = "Department,Kind,Own cost,Unit"

test "a sheet reads back as it was written" (seed: u64) {
  sheet = random_sheet(seed)
  expect read_sheet("Test", write_sheet(sheet)) == sheet
}

test "a large sheet reads back too" (seed: u64) {
  sheet = large_sheet(seed)
  expect read_sheet("Test", write_sheet(sheet)) == sheet
}

test "an awkward name reads back, and isn't written as a formula" {
  sheet = sheet_of([team(each("=1+1", "'=x", "R&D, \"East\"", "Kind", "Café"))])
  expect read_sheet("Test", write_sheet(sheet)) == sheet
  expect not write_sheet(sheet).contains(",=")
}

test "a sheet's file has a column for codes only if it has any" {
  expect write_sheet(mill()).lines()[..2] == [
    "Department,Account,Kind,Own cost,Unit,Power,Repairs,Mill,Shop",
    "Power,0410,Support,9000.00,kWh,5,10,60,30",
  ]
  expect write_sheet(with_codes(mill(), ["", "", "", ""])).lines()[..2] == [
    "Department,Kind,Own cost,Unit,Power,Repairs,Mill,Shop",
    "Power,Support,9000.00,kWh,5,10,60,30",
  ]
}

test "any codes read back, whether they're shared, missing or awkward" (seed: u64, picks: [u8; 8]) {
  codes = [
    "", "007", "-", "=1+1", "'=x", "-5", "1,2", "a \"b\"", "a\nb", "Account", "Support", "1E5",
  ]
  plain = random_sheet(seed)
  sheet = with_codes(plain, picks[..plain.size()].map(it => "{codes[Int(it) % codes.size]}"))
  expect read_sheet("Test", write_sheet(sheet)) == sheet
}

test "any text reads back as a code" (text: Text) {
  sheet = with_codes(mill(), [each("{text.trim()}", "'007", "''", "'true")])
  expect read_sheet("Test", write_sheet(sheet)) == sheet
}

test "a department that's called Account isn't taken for the codes" {
  sheet = read_sheet("Test", "{top},Account,Books\nAccount,Support,500,hours,,4\nBooks,Revenue,100")
  account = Department { ..support("Account", 500_00, [0, 4_0000]), unit: "hours" }
  expect sheet == sheet_of([account, team("Books", cost: 100_00)])

  coded = with_codes(sheet, ["007"])
  expect read_sheet("Test", write_sheet(coded)) == coded
}

test "a file with codes is refused for the same faults as one without" {
  coded = "Department,Account,Kind,Own cost,Unit,A"
  expect reason_for("{coded}\n,0410") == "A row has no name."
  expect reason_for("{coded}\nA") == "In the row for A, “” isn't Support or Revenue."
  expect reason_for("{coded}\nA,1,Revenue,310,000").ends_with("An amount with commas needs quotes.")
  expect reason_for("{coded}\nA,1,Support,1,,1,200")
    == "In the row for A, “200” isn't in a department's column."
}

test "columns are matched by name, whatever their order" {
  sheet = read_sheet(
    "Test",
    "\u{feff}{top},b,IT,A\r\nIT,support,\"$1,000\",,2,,1\r\n,,,\r\nA,Revenue\r\nB,Revenue,5\r\n",
  )
  expect sheet
    == sheet_of([support("IT", 1_000_00, [0, 10_000, 20_000]), team("A"), team("B", cost: 5_00)])
}

fn reason_for(text: Str) -> Text {
  _ = read_sheet("", text) catch error { return error.reason }
  "It was read."
}

test "a file that can't be read says why" {
  expect reason_for("") == "Its first row has to begin with Department,Kind,Own cost,Unit."
  expect reason_for("{top}\n\"A") == "Line 2 isn't valid CSV."
  expect reason_for("{top},A\n,Support") == "A row has no name."
  expect reason_for("{top},B\nA,Support") == "A has a row but no column."
  expect reason_for("{top},A\nA,Both") == "In the row for A, “Both” isn't Support or Revenue."
  expect reason_for("{top},A\nA,Support,-1") == "In the row for A, “-1” isn't a cost."
  expect reason_for("{top},A\nA,Support,1,,x") == "In the row for A, “x” isn't a usage figure."
  expect reason_for("{top},A,B\nA,Support,1,,,7")
    == "In the row for A, “7” isn't in a department's column."
  expect reason_for("{top},A\nA,Support\nA,Revenue") == "Two departments can't both be called A."
  expect reason_for(top + "\nA".repeat(37)) == "A sheet holds up to 36 departments."
}

test "a cost is read as the amount that was written, or else it needed quotes" (cost: Cost) {
  (kind, sign, quote) = (each("Support", "Revenue"), each("", "$", " $ "), each("", "\""))
  full = money(cost).replace("$", sign).replace(",", each(",", ""))
  amount = if each(false, true) { full } else { full.strip_suffix(".00") else full }

  // There are columns enough for every piece of an amount to land in one.
  file = "{top},A,B,C\nA,{kind},{quote}{amount}{quote}\nB,Revenue\nC,Revenue"
  if amount.has(',') and quote.is_empty() {
    expect reason_for(file).ends_with("An amount with commas needs quotes.")
  } else {
    expect read_sheet("", file).departments[0].cost == cost
  }
}

test "a cost and a unit that can't be one amount are read as they are" {
  cells = each("1000,000", "310.5,000", ",000", "310,00", "310,0000", "310,100 m", "310,100.x")
  expect reason_for("{top},A\nA,Support,{cells}") == "It was read."
}

test "an exported sheet reads back though a unit looks like a cost's thousands" (cost: Cost) {
  unit = each("000", "310", "000.50")
  department = Department { ..team("A", cost: each(cost, cost % 1_000 * 100)), unit }
  sheet = sheet_of([Department { ..department, kind: each(Kind.support, Kind.revenue) }])
  expect read_sheet("Test", write_sheet(sheet)) == sheet
}

test "a file reads the same with dashes for its blank costs, usage and teams' units" (seed: u64) {
  sheet = random_sheet(seed)
  dash = dashes[Int(seed % u64(dashes.size))]

  // A spreadsheet fills its spare columns and rows with them too.
  var file = ""
  for line, row in csv.rows(write_sheet(sheet), ',') {
    for at, text in row {
      is_dash = text is "" | "0.00" and (at != 3 or row[1] == "Revenue")
      file += "{if is_dash { dash } else { text }},"
    }

    file += "{if line > 0 { dash } else { "" }}\n"
  }

  expect read_sheet("Test", "{file},,{dash},,{dash}") == sheet
}

test "a dash is still a name, or a support department's unit" {
  sheet = sheet_of([Department { ..support("-", 0, []), unit: "-" }, team("—")])
  expect read_sheet("Test", write_sheet(sheet)) == sheet
}

test "the results have each team's sources, and totals" {
  sheet = sheet_of([
    support("A", 8_00, [0, 1]),
    support("B", 4_00, [0, 0, 1, 3]),
    team("X", cost: 5),
    team("Y"),
  ])
  :settled(charges) = settle(Network.of(sheet)) else panic("it's blocked")
  expect csv.rows(write_results(sheet, charges), ',').map(row => row.join(",")) == [
    "Team,Final charge,Direct method,Difference,Own cost,From A,From B",
    "X,3.05,1.05,2.00,0.05,2.00,1.00",
    "Y,9.00,3.00,6.00,0.00,6.00,3.00",
    "Left with A,0.00,8.00,-8.00,0.00,0.00,0.00",
    "Total,12.05,12.05,0.00,0.05,8.00,4.00",
  ]
}

test "the exported results add up along each row, and down each column to the costs" (seed: u64) {
  sheet = random_sheet(seed)
  :settled(charges) = settle(Network.of(sheet)) else return
  var rows = csv.rows(write_results(sheet, charges), ',')[1..].map(row => {
    row[1..].map(text => text.replace(".", "").to_int() else panic("it isn't an amount"))
  })

  for row in rows {
    expect row[0] - row[1] == row[2] and row[3..].sum() == row[0]
  }

  totals = rows.pop() else panic("there's no total")
  for column, total in totals { expect rows.sum(row => row[column]) == total }

  expect totals[..2] == [sheet.total_cost(), sheet.total_cost()]
  expect totals[4..] == sheet.positions_of(:support).map(at => Int(sheet.departments[at].cost))
}

// A month that has been closed has to come out the same again, down to where each odd cent went.
// The digest was taken before a department could be idle, so it leaves out the sheets that were
// blocked then by a support department that serves nobody.
test "sheets keep the results, schedule and journal that they've always had" {
  set_time_limit(120s)
  sheets = List.filled_by(300, seed => random_sheet(u64(seed)))
    + List.filled_by(100, seed => branching_sheet(u64(seed)))
    + List.filled_by(10, seed => large_sheet(u64(seed)))
  var files = ""
  for sheet in sheets {
    if sheet.positions_of(:support).any(at => sheet.charged_row(at).sum() == 0) { continue }
    :settled(charges) = settle(Network.of(sheet)) else continue
    files += write_results(sheet, charges)
    :booked(booking) = closing_of(sheet) else continue
    files += write_schedule(sheet, booking) + write_journal(sheet, booking)
  }

  expect codec.hex(sha256.sha256(files))
    == "20e2a68f713b295dd29965299083a5e992aa96e30c52f1919d7e0bad303828db"
}
