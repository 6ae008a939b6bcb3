// The arrows and Tab, as they end an entry and move the cursor.
import test_tabs { css, open_tab }
import ./steps { cell, has_cursor, names, press_keys, rows }

with test_tabs

test "an arrow keeps a figure or a code that was begun by typing, and moves on" {
  set_time_limit(120s)
  tab = open_tab("/")
  tab.click(cell("sheet", 0, 2))
  press_keys(tab, "1 0 0 down 2 0 0 enter")
  expect tab.texts(css("#sheet td:nth-child(3)"))[..2] == ["$100.00", "$200.00"]

  tab.click(cell("sheet", 0, 7))
  press_keys(tab, "7 right 8 enter")
  expect rows(tab, "#sheet")[0].ends_with("0.8% 7 | 0.9% 8 | 10.9% 100")

  tab.click(cell("schedule", 0, 1))
  press_keys(tab, "0 4 1 0 down 0 4 2 0 enter")
  expect tab.texts(css("#schedule td:nth-child(2)"))[..3] == ["0410", "0420", ""]
}

test "an arrow refuses a bad entry, as Enter does" {
  tab = open_tab("/")
  tab.click(cell("sheet", 0, 2))
  press_keys(tab, "a b c down")
  expect tab.has_text(css("#sheet"), "Own cost: must be an amount such as 1,250.50")
  expect has_cursor(tab, "sheet", 0, 2) and tab.value(css("#sheet input")) == "abc"
  expect tab.is_disabled("Undo")
}

test "the arrows move the caret in an entry that was opened in any other way" {
  set_time_limit(120s)
  way = each("enter", "F2", "a double click")
  tab = open_tab("/")

  // The entry before it was typed.
  tab.click(cell("sheet", 2, 0))
  press_keys(tab, "Q enter")
  if way == "a double click" { tab.double_click(cell("sheet", 3, 0)) } else { tab.press(way) }
  press_keys(tab, "end left x enter")
  expect names(tab)[2..4] == ["Q", "Bookxs"]
}

test "the arrows choose in the list of kinds, though it was opened by typing" {
  tab = open_tab("/")
  tab.click(cell("sheet", 3, 1))
  press_keys(tab, "R up")
  expect tab.value(css("#sheet select")) == "support" and has_cursor(tab, "sheet", 3, 1)
}
