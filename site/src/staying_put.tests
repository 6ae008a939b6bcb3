// Only the person moves the cursor and the window.
import test_tabs { css, open_tab }
import ./steps { cell, has_cursor, open_july, pick, press_keys, rows, scrolled }

with test_tabs

test "a first visit opens at the top" {
  tab = open_tab("/")
  expect scrolled(tab) == 0.0
  expect tab.bounding_box(css("#sheet h2", text: "Costs and usage")).y < 200.0
}

test "a blank sheet's first usage brings the schedule, and the next figure isn't made a code" {
  set_time_limit(120s)
  tab = open_tab("/")
  pick(tab, "New", "Blank sheet")
  tab.click(cell("sheet", 0, 2))
  press_keys(tab, "9 0 enter")
  tab.click(cell("sheet", 0, 6))
  before = scrolled(tab)
  press_keys(tab, "1 enter")
  expect scrolled(tab) == before and has_cursor(tab, "sheet", 1, 6)
  press_keys(tab, "right 2 enter")
  expect tab.texts(css("#schedule td:nth-child(2)")) == ["", "", "", "", ""]
  expect rows(tab, "#sheet")[1].ends_with("100% 2")
}

test "the figure after the one that ends a block goes to the next cell" {
  set_time_limit(120s)
  tab = open_july()
  tab.click(cell("sheet", 0, 2))
  press_keys(tab, "6 0 0 enter")
  tab.click(cell("sheet", 0, 7))
  press_keys(tab, "1 tab 2 enter")
  expect tab.texts(css("#results td:nth-child(2)"))[..2] == ["$27,700.00", "$15,900.00"]
}
