import test_tabs { BrowserTab, css, open_tab, wait }
import ./rules/helpers { random_sheet }
import ./steps { enter, final_charges, names, open_file, open_sheet, paste, pick, rows }

with test_tabs

test "a blank sheet is filled in, and the odd cent goes to one team" {
  tab = open_tab("/")
  pick(tab, "New", "Blank sheet")
  expect tab.is_visible("No usage yet") and tab.count(css("#blocked, .stuck")) == 0
  enter(tab, 0, 2, "100")
  paste(tab, 0, 4, "\t1\t1\t\n1\t\t\t1")
  expect rows(tab, "#results") == [
    "Team 1 | $66.67 | $100.00 | −$33.33",
    "Team 2 | $33.33 | $0.00 | +$33.33",
    "Total | $100.00 | $100.00 | $0.00",
  ]
}

test "Undo brings back the work that an example replaced" {
  tab = open_tab("/")
  enter(tab, 0, 0, "Mine")
  pick(tab, "New", "Example: a hospital")
  tab.click("Replace")
  expect names(tab)[0] == "Administration" and tab.count(css("#results")) == 1
  tab.click("Undo")
  expect names(tab)[0] == "Mine"
}

test "a sheet with work in it is still there tomorrow, unless its owner agreed to replace it" {
  tab = open_tab("/")
  enter(tab, 0, 0, "Mine")
  match each("Example: a hospital", "Blank sheet", "a file") {
    "a file" => open_file(tab, "a.csv", "Department,Kind,Own cost,Unit,Shop\nShop,Revenue")
    item => pick(tab, "New", item)
  }

  expect names(open_tab("/"))[0] == "Mine"
  tab.click("Cancel")
  tab.reload()
  expect names(tab)[0] == "Mine"
}

test "a blocked sheet has no results to export" {
  tab = open_tab("/")
  pick(tab, "New", "Example: a closed circle")
  expect tab.texts(css("#blocked li")) == ["Legal and Compliance serve only one another."]
  tab.click("Export")
  expect tab.is_disabled("Results as CSV") and tab.is_enabled("Sheet as CSV")
}

test "nor has a sheet with no usage yet, whatever it costs" {
  tab = open_tab("/")
  pick(tab, "New", "Blank sheet")
  enter(tab, each(0, 2), 2, "100")
  expect tab.is_visible("No usage yet") and tab.count(css("#blocked, #sheet .badge")) == 0
  tab.click("Export")
  expect tab.is_disabled("Results as CSV") and tab.is_enabled("Sheet as CSV")
}

test "an exported sheet opens in another browser, and can be opened twice" {
  (office, home) = (open_tab("/"), open_tab("/", browser: "home"))
  enter(office, 0, 7, "12.5")
  office.type("Title", "March")
  pick(office, "Export", "Sheet as CSV")
  file = office.downloads()[0]
  for _ in 0..2 {
    enter(home, 0, 0, "Changed")
    open_file(home, file.name, file.body)
    home.click("Replace")
    expect home.value("Title") == "March" and rows(home, "#sheet") == rows(office, "#sheet")
  }
}

test "the exported results have the figures that the page shows" {
  tab = open_tab("/")
  pick(tab, "Export", "Results as CSV")
  expect tab.downloads()[0].text().lines()[3]
    == "Packaging,356219.76,341000.00,15219.76,198000.00,43451.72,45389.57,69378.47"
}

test "the exports of a sheet with no title are called Cost sheet" {
  set_time_limit(120s)
  tab = open_tab("/")
  pick(tab, "New", "Blank sheet")
  enter(tab, 0, 2, "$90")
  enter(tab, 0, 6, "1")
  for what in ["Results", "Schedule", "Journal", "Sheet"] { pick(tab, "Export", "{what} as CSV") }

  expect tab.downloads().map(it => it.name) == [
    "Cost sheet - results.csv",
    "Cost sheet - schedule.csv",
    "Cost sheet - journal.csv",
    "Cost sheet.csv",
  ]
}

test "a file that isn't a sheet is refused, and changes nothing" {
  tab = open_tab("/")
  open_file(tab, "a.csv", "Department,Kind,Own cost,Unit,IT\nIT,Support,lots")
  expect tab.is_visible("a.csv wasn't opened. In the row for IT, “lots” isn't a cost.")
  open_file(tab, "b.xlsx", [0x50, 0x4b, 0xff])
  expect tab.is_visible("b.xlsx wasn't opened. Save it as “CSV UTF-8” first.")
  open_file(tab, "c.csv", ",".repeat(1_000_001))
  expect tab.is_visible("c.csv wasn't opened. It's too large to be a sheet.")
  expect tab.is_disabled("Undo")
}

fn open_with_books(tab: BrowserTab, row: Str) {
  top = "Department,Kind,Own cost,Unit,IT,Books,Maps\nIT,Support,1000,hours,,1,3"
  open_file(tab, "a.csv", "{top}\n{row}\nMaps,Revenue,245000\n")
}

fn warnings(tab: BrowserTab) -> List<Text> { tab.texts(css("#uncharged p")) }

fn warning_for(teams: Str) -> Text {
  "Usage in a revenue team's row isn't charged, and the file has some for {teams}. "
    + "What a team used goes in its column."
}

test "a file with a cost that its commas have split is refused, and changes nothing" {
  cost = each("310,000", "$310,000.50", "1,310,000")
  tab = open_tab("/")
  before = rows(tab, "#sheet")
  open_with_books(tab, "Books,Revenue,{cost}")
  expect rows(tab, "#sheet") == before and tab.is_disabled("Undo")
  expect tab.is_visible(
    "a.csv wasn't opened. In the row for Books, the cost runs on into the unit. "
      + "An amount with commas needs quotes."
  )
}

test "a cost in quotes opens, and so does an exported one whose unit is three digits" {
  (cost, charge) = each(("\"310,000\"", "$310,250.00"), ("310.00,000", "$560.00"))
  tab = open_tab("/")
  open_with_books(tab, "Books,Revenue,{cost}")
  expect final_charges(tab)[..2] == [charge, "$245,750.00"] and warnings(tab).is_empty()
}

test "usage in a team's row is kept but not charged, and the page goes on saying so" {
  tab = open_tab("/")
  open_with_books(tab, "Books,Revenue,310000,,30,,8")
  expect final_charges(tab)[..2] == ["$310,250.00", "$245,750.00"]
  wait(1m)
  expect warnings(tab) == [warning_for("Books")]
  pick(tab, "Export", "Sheet as CSV")
  expect tab.downloads()[0].text().lines()[2] == "Books,Revenue,310000.00,,30,,8"
}

test "a team's row of zeros and dashes opens with no warning" {
  tab = open_tab("/")
  open_with_books(tab, "Books,Revenue,310000,,0,-,")
  expect final_charges(tab) == ["$310,250.00", "$245,750.00", "$556,000.00"]
  expect warnings(tab).is_empty()
}

test "whatever file is opened, just the teams whose rows have a figure are named" {
  set_time_limit(120s)
  sheet = random_sheet(u64(each(0..12)))
  tab = open_tab("/")
  open_sheet(tab, sheet)
  said = warnings(tab).join("")
  for it in sheet.departments {
    expect said.contains(it.name) == (it.kind == :revenue and it.usage.sum() > 0)
  }

  expect said.is_empty() == sheet.departments.all(it => not said.contains(it.name))
}

test "the warning about teams' rows goes when it's dismissed or the sheet changes, and only then" {
  set_time_limit(120s)
  (step, stays) = each(
    ("Dismiss", false),
    ("Undo and Redo", false),
    ("an edit", false),
    ("an edit in another tab", false),
    ("a file without any", false),
    ("a refused edit", true),
    ("an edit that changes nothing", true),
    ("a file that's turned down", true),
    ("Dismiss, and the same file", true),
  )
  row = "Books,Revenue,310000,,30,,8"
  tab = open_tab("/")
  open_with_books(tab, row)
  expect warnings(tab) == [warning_for("Books")]
  match step {
    "Dismiss" => tab.click("Dismiss warning")
    "Undo and Redo" => for button in ["Undo", "Redo"] { tab.click(button) }
    "an edit" => enter(tab, 0, 2, "5")
    "an edit in another tab" => enter(open_tab("/"), 0, 2, "5")
    "a file without any" => {
      open_with_books(tab, "Books,Revenue,310000,,0,,")
      tab.click("Replace")
    }
    "a refused edit" => enter(tab, 0, 0, "Maps")
    "an edit that changes nothing" => enter(tab, 0, 2, "1000")
    "a file that's turned down" => {
      open_with_books(tab, "Books,Revenue,1")
      tab.click("Cancel")
    }
    else => {
      tab.click("Dismiss warning")
      open_with_books(tab, row)
    }
  }

  expect warnings(tab) == if stays { [warning_for("Books")] } else { [] }
}

test "a file that isn't opened after all gets no warning" {
  tab = open_tab("/")
  enter(tab, 0, 0, "Mine")
  open_with_books(tab, "Books,Revenue,310000,,30,,8")
  expect warnings(tab).is_empty()
  answer = each("Cancel", "Replace")
  tab.click(answer)
  expect warnings(tab).is_empty() == (answer == "Cancel")
}
