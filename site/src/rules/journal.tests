import csv
import ./csv_files { write_journal, write_schedule }
import ./helpers {
  booked, branching_sheet, closing_of, large_sheet, random_sheet, sheet_of, support, team,
  with_codes,
}
import ./methods { settle }
import ./network { Network }
import ./sheet { Department }

// The rows under the headings.
fn read(text: Str) -> List<List<Text>> { copy csv.rows(text, ',')[1..] }

fn cents(text: Str) -> Int {
  if text.is_empty() {
    0
  } else {
    text.replace(".", "").to_int() else panic("it isn't an amount")
  }
}

fn three_by_three() -> Sheet {
  shared = List.filled_by(3, at => support("S{at}", 100_00, [0, 0, 0, 0, 1_0000, 1_0000, 1_0000]))
  sheet_of(
    [support("Free", 0, [0, 0, 0, 0, 1_0000])] + shared + ["X", "Y", "Z"].map(it => team(it))
  )
}

test "a department that passes nothing on has a row and a column, but no entry" {
  sheet = three_by_three()
  lines = write_schedule(sheet, booked(sheet)).lines()
  expect lines[0].starts_with("Department,Account,Own cost,From Free,From S0,")
  expect lines[1] == "Free,{",0.00".repeat(7)}"
  credits = read(write_journal(sheet, booked(sheet))).filter(row => row[3].is_empty())
  expect credits.map(row => "{row[0]} {row[2]} {row[4]}")
    == ["1 S0 100.00", "2 S1 100.00", "3 S2 100.00"]
}

test "only a department that's in the journal is said to lack a code" {
  sheet = three_by_three()
  booking = booked(sheet)
  expect missing_codes(sheet, booking) is none
  expect missing_codes(with_codes(sheet, ["", "1", "1", "1", "2", "2", "2"]), booking) is none
  expect missing_codes(with_codes(sheet, ["0"]), booking)
    == "The journal has no account code for S0, S1, S2, X, Y and Z."
}

test "a memo has the usage as it was typed, and a charge of under a cent has no line" {
  (unit, memo) = each(("sq ft", "1,200.5 sq ft of IT"), ("", "1,200.5 of IT"))
  sheet =
    sheet_of([Department { ..support("IT", 5_00, [0, 1, 1_200_5000]), unit }, team("A"), team("B")])
  expect read(write_journal(sheet, booked(sheet))).map(row => row.join("|"))
    == ["1||IT||5.00|Charged to users", "1||B|5.00||{memo}"]
}

test "no name or code is exported as a formula" {
  sheet = with_codes(sheet_of([support("=A1", 1, [0, 1]), team("@B")]), ["=1+1"])
  for text in [write_journal(sheet, booked(sheet)), write_schedule(sheet, booked(sheet))] {
    expect read(text).all(row => row.all(it => not it.starts_with("=") and not it.starts_with("@")))
  }
}

// This goes by the two files alone, as a bookkeeper would.
test "posting the journal clears the accounts, and each entry is a column of the schedule" (
  seed: u64,
) {
  set_time_limit(120s)
  sheet = match seed % 5 {
    0 => large_sheet(seed)
    1 => branching_sheet(seed)
    else => random_sheet(seed)
  }

  :settled(charges) = settle(Network.of(sheet)) else return
  :booked(booking) = closing_of(sheet) else return
  var schedule = read(write_schedule(sheet, booking))
  totals = schedule.pop() else panic("there's no total")
  for column in 2..totals.size {
    expect schedule.sum(row => cents(row[column])) == cents(totals[column])
  }

  journal = read(write_journal(sheet, booking))
  for at, row in schedule {
    posted = journal.filter(it => it[2] == row[0]).sum(it => cents(it[3]) - cents(it[4]))
    expect row[0] == sheet.name_of(at) and cents(row[2]) == sheet.departments[at].cost
    expect cents(row[2]) + posted == charges.reciprocal.charge_of(at)
    expect cents(row[2]) + posted == cents(row[row.size - 1])
  }

  var wanted = List<Text>(), entry = 0
  for rank, at in sheet.positions_of(:support) {
    passed_on = schedule[at][totals.size - 2]
    expect passed_on == totals[3 + rank]
    if passed_on == "0.00" { continue }
    entry += 1
    wanted.push("{entry}||{schedule[at][0]}||{passed_on}")
    for row in schedule {
      if row[3 + rank] != "0.00" { wanted.push("{entry}||{row[0]}|{row[3 + rank]}|") }
    }
  }

  expect journal.map(row => row[..5].join("|")) == wanted
}
