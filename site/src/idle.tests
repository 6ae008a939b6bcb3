import test_tabs { BrowserTab, css, open_tab, role }
import ./rules/helpers { sheet_of, support, team }
import ./steps { enter, exported, final_charges, open_july, open_sheet, paste, pick, rows }

with test_tabs

// Each name that has a badge in the grid, with its badge.
fn marks(tab: BrowserTab) -> List<Text> { tab.texts(css("#sheet .name:has(.badge)")) }

fn note(tab: BrowserTab) -> List<Text> { tab.texts(css("#results #idle")) }

test "a new support row is idle, and changes nothing until it costs a cent" {
  set_time_limit(120s)
  charges: List<Text> = ["$429,103.22", "$383,677.02", "$356,219.76", "$1,169,000.00"]
  tab = open_tab("/")
  journal = exported(tab, "Journal as CSV")
  tab.click("Add support")
  expect marks(tab) == ["Support 4 idle"] and final_charges(tab) == charges
  expect note(tab) == ["Support 4 is idle, with no cost and no other department to serve."]
  for name in ["Books", "Magazines", "Packaging"] {
    tab.click(role(:button, name))
    expect rows(tab, "#breakdown")[3] == "Support 4 0% of its cost | $0.00 | $0.00 | $0.00"
  }

  expect exported(tab, "Journal as CSV") == journal

  enter(tab, 3, 2, "$0.01")
  expect marks(tab) == ["Support 4 stuck"] and final_charges(tab).is_empty()
  expect tab.texts(css("#blocked li")) == ["Support 4 serves no other department."]
  tab.click("Undo")
  expect marks(tab) == ["Support 4 idle"] and final_charges(tab) == charges
}

test "an idle department has no rate or entry, but keeps its columns and takes a code" {
  set_time_limit(120s)
  tab = open_july()
  expect marks(tab) == ["Snow clearing idle"]
  expect rows(tab, "#working")[0] == "Snow clearing = $0.00 | $0.00 | idle"
  expect tab.texts(css("#working .rate")) == ["idle", "$100.0000", "$50.0000"]
  expect exported(tab, "Results as CSV")[..3] == [
    "Team,Final charge,Direct method,Difference,Own cost,From Snow clearing,From Power,From Repairs",
    "Mill,27500.00,27500.00,0.00,20000.00,0.00,5785.71,1714.29",
    "Shop,15500.00,15500.00,0.00,10000.00,0.00,3214.29,2285.71",
  ]

  journal = exported(tab, "Journal as CSV")
  expect journal.filter(line => line.ends_with("Charged to users"))
    == ["1,0410,Power,,10000.00,Charged to users", "2,0420,Repairs,,5000.00,Charged to users"]
  expect not journal.any(line => line.contains("Snow"))
  expect not tab.screen().contains("no account code")

  enter(tab, 0, 1, "0430", panel: "#schedule")
  tab.reload()
  expect exported(tab, "Schedule as CSV")[..3] == [
    "Department,Account,Own cost,From Snow clearing,From Power,From Repairs,Passed on,Ends with",
    "Snow clearing,0430,0.00,0.00,0.00,0.00,0.00,0.00",
    "Power,0410,9000.00,0.00,0.00,1000.00,10000.00,0.00",
  ]
}

test "a department stops being idle once it serves a team, even at no cost" {
  set_time_limit(120s)
  tab = open_july()
  enter(tab, 0, 1, "0430", panel: "#schedule")
  enter(tab, 0, 2, "$600")
  paste(tab, 0, 7, "1\t2")
  expect marks(tab).is_empty() and note(tab).is_empty()
  expect final_charges(tab) == ["$27,700.00", "$15,900.00", "$43,600.00"]
  expect tab.texts(css("#working .rate"))[0] == "$200.0000"
  expect exported(tab, "Journal as CSV")[1] == "1,0430,Snow clearing,,600.00,Charged to users"

  enter(tab, 0, 2, "")
  expect marks(tab).is_empty() and note(tab).is_empty()
  expect tab.texts(css("#working .rate"))[0] == "$0.0000"
}

test "an idle department isn't listed with a closed circle, which blocks even at no cost" {
  set_time_limit(120s)
  tab = open_tab("/")
  pick(tab, "New", "Example: a closed circle")
  tab.click("Add support")
  for is_free in [false, true] {
    if is_free { paste(tab, 0, 2, "0\n0") }
    expect marks(tab) == ["Legal stuck", "Compliance stuck", "Support 4 idle"]
    expect tab.texts(css("#blocked li")) == ["Legal and Compliance serve only one another."]
    expect tab.count(css("#charged-idle")) == 0
    expect tab.has_text(
      css("#way-out"),
      "Give Legal and Compliance a way out. In a row that's marked",
    )
  }
}

test "an idle department that's charged for a service is stuck, and the page says why" {
  set_time_limit(120s)
  tab = open_july()
  tab.click("Add support")
  enter(tab, 1, 4, "5")
  expect marks(tab) == ["Snow clearing stuck", "Support 4 idle"] and final_charges(tab).is_empty()
  expect tab.texts(css("#blocked li")) == ["Snow clearing serves no other department."]
  expect tab.texts(css("#charged-idle")) == [
    "Snow clearing would be idle, but can't pass on the charge for what it used. "
      + "If it used nothing, clear its column.",
  ]
  expect tab.texts(css("#way-out"))
    == ["Give Snow clearing a way out. In its row, type what a revenue team used."]

  enter(tab, 1, 4, "")
  expect marks(tab) == ["Snow clearing idle", "Support 4 idle"]
  expect final_charges(tab) == ["$27,500.00", "$15,500.00", "$43,000.00"]
}

test "two idle departments that are charged are both named, and so is their way out" {
  set_time_limit(120s)
  tab = open_july()
  tab.click("Add support")
  for user in [4, 7] { enter(tab, 1, user, "5") }

  expect tab.texts(css("#blocked p")) == [
    "Snow clearing and Support 4 would be idle, but can't pass on the charge for what they used. "
      + "If they used nothing, clear their columns.",
    "Give Snow clearing and Support 4 a way out. "
      + "In a row that's marked as stuck, type what a revenue team used.",
  ]
}

test "a blank sheet marks nothing, and its spare support row is idle once there's usage" {
  tab = open_tab("/")
  pick(tab, "New", "Blank sheet")
  expect tab.is_visible("No usage yet") and marks(tab).is_empty()
  enter(tab, 0, 2, "$90")
  paste(tab, 0, 6, "1\t2")
  expect marks(tab) == ["Support 2 idle"]
  expect rows(tab, "#results") == [
    "Team 1 | $30.00 | $30.00 | $0.00",
    "Team 2 | $60.00 | $60.00 | $0.00",
    "Total | $90.00 | $90.00 | $0.00",
  ]
}

// What each of three support departments charges each team, in its breakdown and in the schedule.
fn thirds(tab: BrowserTab) -> List<Text> {
  var all = List<Text>()
  for name in ["X", "Y", "Z"] {
    tab.click(role(:button, name))
    all.extend(rows(tab, "#breakdown")[..3])
    line =
      rows(tab, "#schedule").first_where(it => it.starts_with(name)) else panic("it has no row")
    all.push(line.split_text(" | ").list()[3..6].join(" "))
  }

  all
}

test "two new rows are both named, and move no odd cent" {
  set_time_limit(120s)
  shared = List.filled_by(3, at => support("S{at}", 100_00, [0, 0, 0, 1_0000, 1_0000, 1_0000]))
  tab = open_tab("/")
  open_sheet(tab, sheet_of(shared + [team("X"), team("Y"), team("Z")]))
  before = thirds(tab)
  expect before.count(it => it.contains("$33.34")) >= 6
  for _ in 0..2 { tab.click("Add support") }

  expect note(tab)
    == ["Support 4 and Support 5 are idle, with no cost and no other department to serve."]
  expect thirds(tab) == before
}

test "a sheet with no team, and nothing to charge one, still shows the schedule that it exports" {
  tab = open_tab("/")
  open_sheet(tab, sheet_of([support("Snow", 0, [8_0000])]))
  expect marks(tab) == ["Snow idle"] and tab.count(css("#blocked")) == 0
  expect rows(tab, "#schedule")[0] == "Snow |  | $0.00 | $0.00 | $0.00 | $0.00"
  expect exported(tab, "Journal as CSV") == ["Entry,Account,Department,Debit,Credit,Memo"]
}

test "a long name wraps in what's said of an idle department" {
  (used, id) = each((0, "#idle"), (1, "#charged-idle"))
  tab = open_tab("/")
  tab.resize(390, 800)
  open_sheet(tab, sheet_of([
    support("Snow".repeat(20), 0, []),
    support("Power", 1, [used, 0, 1]),
    team("Shop"),
  ]))
  expect tab.has_text(css(id), "SnowSnow") and not tab.overflows_horizontally(css(id))
}
