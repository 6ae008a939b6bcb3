import test_tabs { BrowserTab, css, open_tab }
import extra/data_table/clipboard_text
import ./rules/figures { Usage }
import ./rules/helpers { east_and_west, mill, office_of, sheet_of, support, team, thin_circle }
import ./steps { cell, codes, column, enter, exported, go_to, open_sheet, pick, press_keys, rows }

with test_tabs

// Opens the Export menu, and returns whether it offers the schedule and the journal.
fn closing_exports(tab: BrowserTab) -> List<Bool> {
  tab.click("Export")
  ["Schedule as CSV", "Journal as CSV"].map(item => tab.is_enabled(item))
}

test "the mill's schedule has a row for each department, and the totals" {
  tab = open_tab("/")
  open_sheet(tab, mill())
  expect tab.texts(css("#schedule th")).join(" | ")
    == "Department | Account | Own cost | From Power | From Repairs | Passed on | Ends with"
  expect rows(tab, "#schedule") == [
    "Power | 0410 | $9,000.00 | $0.00 | $1,000.00 | $10,000.00 | $0.00",
    "Repairs | 0420 | $4,000.00 | $1,000.00 | $0.00 | $5,000.00 | $0.00",
    "Mill | 5100-01 | $20,000.00 | $6,000.00 | $1,500.00 | $0.00 | $27,500.00",
    "Shop | 5200-01 | $10,000.00 | $3,000.00 | $2,500.00 | $0.00 | $15,500.00",
    "Total |  | $43,000.00 | $10,000.00 | $5,000.00 | $15,000.00 | $43,000.00",
  ]
}

test "the print works clears, agrees with the working, and is the same after Double row" {
  set_time_limit(120s)
  tab = open_tab("/")
  expect column(tab, "#schedule", 7)
    == ["$0.00", "$0.00", "$0.00", "$429,103.22", "$383,677.02", "$356,219.76", "$1,169,000.00"]
  expect column(tab, "#schedule", 3)[3] is "$36,519.42" | "$36,519.43"
  expect column(tab, "#schedule", 6)[0] is "$243,462.81" | "$243,462.82"
  expect tab.texts(css("#working strong")) == column(tab, "#schedule", 6)[..3]
  expect tab.count(css("#schedule .note")) == 0

  before = rows(tab, "#schedule")
  for row in 0..3 {
    go_to(tab, row, 0)
    tab.click("Double row")
    expect rows(tab, "#schedule") == before
  }
}

test "the rows keep the sheet's order when the kinds alternate, and a team may be called Total" {
  tab = open_tab("/")
  open_sheet(tab, sheet_of([
    team("Total", cost: 1_00),
    support("IT", 8_00, [1, 0, 0, 3]),
    team("South"),
    support("HR", 4_00, [1, 0, 4]),
  ]))
  expect rows(tab, "#schedule") == [
    "Total |  | $1.00 | $2.00 | $2.00 | $0.00 | $5.00",
    "IT |  | $8.00 | $0.00 | $0.00 | $8.00 | $0.00",
    "South |  | $0.00 | $0.00 | $8.00 | $0.00 | $8.00",
    "HR |  | $4.00 | $6.00 | $0.00 | $10.00 | $0.00",
    "Total |  | $13.00 | $8.00 | $10.00 | $18.00 | $13.00",
  ]
}

test "with 35 support departments, each charge is in its own column, and is copied from there" {
  set_time_limit(120s)
  usage = List<Usage>.filled(35, 0) + [1_0000]
  supports = List.filled_by(35, at => support("S{at + 1}", (at + 1) * 100, usage))
  tab = open_tab("/")
  open_sheet(tab, sheet_of(supports + [team("Shop")]))
  tab.click(cell("#schedule", 35, 0))
  press_keys(tab, "shift+end ctrl+c")
  charges = List.filled_by(35, at => "${at + 1}.00").join("|")
  expect clipboard_text.read(tab.copied() else "").map(row => row.join("|"))
    == ["Shop||$0.00|{charges}|$0.00|$630.00"]

  enter(tab, 34, 10, "3")
  expect tab.texts(css("#schedule th"))[37..] == ["From S35", "Passed on", "Ends with"]
  expect rows(tab, "#schedule")[6]
    == "S7 |  | $7.00 | {"$0.00 | ".repeat(34)}$26.25 | $33.25 | $0.00"
}

test "a tolerance of more than a cent is noted, and the working shows what's passed on" {
  tab = open_tab("/")
  open_sheet(tab, east_and_west())
  expect column(tab, "#schedule", 3)[1..3] == ["$50.05", "$50.00"]
  expect tab.texts(css("#working strong")) == ["$100.05", "$50.05", "$50.00"]
  expect tab.texts(css("#working .rate"))[1..] == ["$10.0060", "$10.0040"]
  expect tab.texts(css("#tolerance"))
    == ["The accounts can't all clear within a cent. Every amount is less than 3 cents from exact."]
}

test "a full cost of a trillion dollars is named in the schedule's place" {
  set_time_limit(120s)
  tab = open_tab("/")
  open_sheet(tab, thin_circle(999_998))
  expect rows(tab, "#schedule")[..3] == [
    "A |  | $1,000,000.00 | $0.00 | $999,998,000,000.00 | $999,999,000,000.00 | $0.00",
    "B |  | $0.00 | $999,998,000,000.00 | $0.00 | $999,998,000,000.00 | $0.00",
    "T |  | $0.00 | $1,000,000.00 | $0.00 | $0.00 | $1,000,000.00",
  ]
  expect not tab.overflows_horizontally(css("#schedule td"))

  enter(tab, 0, 5, "999,999")
  expect tab.count(css("#schedule")) == 0
  expect tab.texts(css("#no-schedule p"))
    == ["A has a full cost of a trillion dollars or more, which is too large to book."]
  expect rows(tab, "#results")[0].starts_with("T | $1,000,000.00")
  expect tab.texts(css("#working strong")) == ["$1,000,000,000,000.00", "$999,999,000,000.00"]

  expect closing_exports(tab) == [false, false] and tab.is_enabled("Results as CSV")
  tab.press("escape")

  enter(tab, 0, 5, "1,000,000")
  expect tab.has_text(css("#no-schedule"), "A and B each have a full cost")
}

test "there's no schedule with no result, or with no support department" {
  set_time_limit(120s)
  tab = open_tab("/")
  match each("Example: a closed circle", "Blank sheet", "teams") {
    "teams" => open_sheet(tab, sheet_of([team("Shop", cost: 5)]))
    item => pick(tab, "New", item)
  }

  expect tab.count(css("#schedule, #no-schedule")) == 0
  expect closing_exports(tab) == [false, false]
}

test "names stay in view as the schedule scrolls sideways" {
  set_time_limit(120s)
  name = css("#schedule .department", text: "No. 01")
  tab = open_tab("/")
  tab.resize(each(1280, 390), 800)
  open_sheet(tab, office_of(12, 24))
  left = tab.bounding_box(name).x
  tab.scroll_by(name, 5000.0, 0.0)
  last = tab.bounding_box(css("#schedule th", text: "Ends with"))
  panel = tab.bounding_box(css("#schedule"))
  expect last.x + last.width < panel.x + panel.width and tab.bounding_box(name).x == left
}

test "the mill's schedule and journal are exported" {
  tab = open_tab("/")
  open_sheet(tab, mill())
  expect exported(tab, "Schedule as CSV") == [
    "Department,Account,Own cost,From Power,From Repairs,Passed on,Ends with",
    "Power,0410,9000.00,0.00,1000.00,10000.00,0.00",
    "Repairs,0420,4000.00,1000.00,0.00,5000.00,0.00",
    "Mill,5100-01,20000.00,6000.00,1500.00,0.00,27500.00",
    "Shop,5200-01,10000.00,3000.00,2500.00,0.00,15500.00",
    "Total,,43000.00,10000.00,5000.00,15000.00,43000.00",
  ]
  expect exported(tab, "Journal as CSV") == [
    "Entry,Account,Department,Debit,Credit,Memo",
    "1,0410,Power,,10000.00,Charged to users",
    "1,0420,Repairs,1000.00,,10 kWh of Power",
    "1,5100-01,Mill,6000.00,,60 kWh of Power",
    "1,5200-01,Shop,3000.00,,30 kWh of Power",
    "2,0420,Repairs,,5000.00,Charged to users",
    "2,0410,Power,1000.00,,20 hours of Repairs",
    "2,5100-01,Mill,1500.00,,30 hours of Repairs",
    "2,5200-01,Shop,2500.00,,50 hours of Repairs",
  ]
  expect tab.downloads().map(it => it.name) == ["sheet - schedule.csv", "sheet - journal.csv"]
  expect not tab.screen().contains("no account code")
}

test "the print works has a journal of 18 lines, and nothing is said of codes when it has none" {
  tab = open_tab("/")
  expect exported(tab, "Journal as CSV").size == 1 + 18
  expect not tab.screen().contains("no account code")
}

test "a department with no code is named, and the journal is exported anyway" {
  set_time_limit(120s)
  tab = open_tab("/")
  open_sheet(tab, mill())
  enter(tab, 3, 1, "", panel: "#schedule")
  expect tab.texts(css("#missing-codes")) == ["The journal has no account code for Shop."]
  expect exported(tab, "Journal as CSV")[4] == "1,,Shop,3000.00,,30 kWh of Power"
  expect tab.is_visible("Exported. The journal has no account code for Shop.")
  tab.click("Undo")
  expect codes(tab).has("Shop 5200-01") and tab.count(css("#missing-codes")) == 0
}
