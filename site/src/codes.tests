import test_tabs { BrowserTab, css, open_blank_tab, open_tab }
import extra/data_table/clipboard_text
import ./rules/helpers { mill }
import ./steps {
  begin_typing, codes, enter, exported, go_to, grid, open_file, open_july, open_sheet, paste, pick,
  rename_unheard, rows,
}

with test_tabs

const mill_codes: List<Text> = ["Power 0410", "Repairs 0420", "Mill 5100-01", "Shop 5200-01"]

test "codes are typed, pasted and cleared, keep their zeros, and may be shared" {
  set_time_limit(120s)
  tab = open_tab("/")
  before = rows(tab, "#sheet")
  enter(tab, 0, 1, " 007 ", panel: "#schedule")
  paste(tab, 2, 1, "1.50\r\n\r\n007\r\n1e3\r\n", panel: "#schedule")
  all: List<Text> = [
    "Computer support 007",
    "Building staff 1.50",
    "Magazines 007",
    "Packaging 1e3",
  ]
  expect codes(tab) == all and rows(tab, "#sheet") == before

  go_to(tab, 0, 1, panel: "#schedule")
  tab.press("delete")
  expect codes(tab) == all[1..]
  tab.press("ctrl+z")
  expect codes(tab) == all
  tab.click("Undo")
  expect codes(tab) == all[..1]
}

test "a paste that runs into the totals is refused whole, unless it has nothing for them" {
  set_time_limit(120s)
  (last, is_kept) = each(("3", false), (" ", true))
  tab = open_tab("/")
  paste(tab, 4, 1, "1\n2\n{last}", panel: "#schedule")
  expect codes(tab) == if is_kept { ["Magazines 1", "Packaging 2"] } else { [] }
  expect tab.is_visible("The row of totals takes no code.") == not is_kept
  expect tab.has_text(css("#schedule"), "Changed") == is_kept
}

test "the schedule's names and amounts can be copied, and can't be changed" {
  set_time_limit(120s)
  tab = open_tab("/")
  open_sheet(tab, mill())
  before = rows(tab, "#schedule")
  tab.press_in(grid("#schedule"), "shift+end")
  tab.press("ctrl+c")
  expect clipboard_text.read(tab.copied() else "").map(row => row.join(" | ")) == before[..1]
  go_to(tab, 0, 1, panel: "#schedule")
  tab.press(each("left", "right"))
  for key in ["enter", "delete"] { tab.press(key) }

  tab.paste(grid("#schedule"), "5")
  expect tab.count(css("#schedule input")) == 0 and rows(tab, "#schedule") == before
}

test "a code lasts through a rename, a spell with no result, a reload and a file" {
  set_time_limit(120s)
  tab = open_tab("/")
  open_sheet(tab, mill())
  enter(tab, 1, 0, "Upkeep")
  tab.click("Add support")
  enter(tab, 2, 2, "1")
  expect tab.count(css("#schedule")) == 0
  go_to(tab, 2, 0)
  tab.click("Remove row")
  tab.reload()
  pick(tab, "Export", "Sheet as CSV")
  pick(tab, "New", "Blank sheet")
  tab.click("Replace")
  open_file(tab, "mill.csv", tab.downloads()[0].body)
  expect codes(tab) == mill_codes.map(it => it.replace("Repairs", "Upkeep"))
}

test "a code stays with its department when its row is pasted over, or one above it goes" {
  set_time_limit(120s)
  tab = open_tab("/")
  open_sheet(tab, mill())
  paste(tab, 1, 1, "Revenue\t5")
  tab.click("Add team")
  go_to(tab, 2, 0)
  tab.click("Remove row")
  expect codes(tab) == ["Power 0410", "Repairs 0420", "Shop 5200-01"]
}

test "a table that's pasted in another order is booked to the same accounts" {
  set_time_limit(120s)
  tab = open_july()
  july = exported(tab, "Sheet as CSV")
  table = """
    Snow clearing|Support||hours|8||||
    Power|Support|9000|kWh||5|10|30|60
    Repairs|Support|4000|hours||20||50|30
    Shop|Revenue|10000||||||
    Mill|Revenue|20000||||||
    """
  paste(tab, 0, 0, table.replace("|", "\t"))
  expect exported(tab, "Journal as CSV").filter(line => line.contains("00-01")) == [
    "1,5200-01,Shop,3000.00,,30 kWh of Power",
    "1,5100-01,Mill,6000.00,,60 kWh of Power",
    "2,5200-01,Shop,2500.00,,50 hours of Repairs",
    "2,5100-01,Mill,1500.00,,30 hours of Repairs",
  ]

  tab.click("Undo")
  expect exported(tab, "Sheet as CSV") == july
}

test "names that are swapped keep their codes, whatever their capitals" {
  set_time_limit(120s)
  tab = open_july()
  paste(tab, 3, 0, "SHOP\nmill")
  expect codes(tab)[2..] == ["SHOP 5200-01", "mill 5100-01"]
}

test "a new name has no code if its row's old name has only moved" {
  set_time_limit(120s)
  tab = open_july()
  paste(tab, 3, 0, "Shop\nYard")
  expect codes(tab)[2..] == ["Shop 5200-01"]
  expect tab.is_visible("The journal has no account code for Yard.")
}

test "a new name that's typed or pasted over one that goes takes its code" {
  set_time_limit(120s)
  tab = open_july()
  if each(false, true) { paste(tab, 3, 0, "Works\nShop") } else { enter(tab, 3, 0, "Works") }
  expect codes(tab)[2..] == ["Works 5100-01", "Shop 5200-01"]
}

test "one code makes an example someone's own" {
  tab = open_tab("/")
  enter(tab, 3, 1, "5100", panel: "#schedule")
  pick(tab, "New", "Blank sheet")
  tab.click("Cancel")
  expect codes(tab) == ["Books 5100"]
}

test "two tabs share their codes, and an entry that's open doesn't go to another department" {
  set_time_limit(120s)
  (first, second) = (open_tab("/"), open_tab("/"))
  enter(first, 0, 1, "1", panel: "#schedule")
  enter(second, 5, 1, "6", panel: "#schedule")
  begin_typing(first, 3, 1, "4", panel: "#schedule")
  go_to(second, 3, 0)
  second.click("Remove row")
  expect first.count(css("#schedule input")) == 0
  expect codes(first) == ["Computer support 1", "Packaging 6"] and codes(second) == codes(first)
}

test "a code isn't saved over a change that this tab hasn't heard of" {
  tab = open_tab("/")
  enter(tab, 0, 1, "1", panel: "#schedule")
  newer = rename_unheard(tab)
  enter(tab, 3, 1, "4", panel: "#schedule")
  expect tab.stored(:unsent, "sheet") == newer and codes(tab) == ["Computer support 1"]
  expect tab.is_visible("Another tab has changed the sheet. Check it, and then try again.")
}

test "the browser asks before the page goes with a code half typed" {
  is_finished = each(false, true)
  tab = open_tab("/")
  begin_typing(tab, 0, 1, "04", panel: "#schedule")
  if is_finished { tab.press("enter") }
  tab.reload()
  expect tab.browser_messages().has("Leave site?") == not is_finished
}

test "on a touch screen, a button opens the code of the row that was tapped" {
  tab = open_blank_tab()
  tab.add_touch_screen()
  tab.visit("/")
  tab.tap(css("#schedule .department", text: "Books"))
  tab.tap("Edit code")
  tab.type(css("#schedule input"), "05")
  tab.press("enter")
  expect codes(tab) == ["Books 05"]
}
