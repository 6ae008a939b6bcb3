// A click selects the cell that's pressed, and nothing moves under it.
import test_tabs { BrowserTab, css, open_tab }
import ./steps { cell, has_cursor, open_july, press_keys, rows, scroll_to, scrolled }

with test_tabs

// These are pixels from the window's corner, since a hand doesn't follow a page that jumps.
fn point(tab: BrowserTab, x: F64, y: F64) { tab.point_at(css("html"), x, y + scrolled(tab)) }

// The pointer slips a pixel sideways before it's let go.
fn click_at(tab: BrowserTab, x: F64, y: F64) {
  point(tab, x, y)
  tab.pointer_down()
  point(tab, x + 1.0, y)
  tab.pointer_up()
}

fn click_lower_half(tab: BrowserTab, target: Str) {
  box = tab.bounding_box(target)
  click_at(tab, box.x + box.width / 2.0, box.y + box.height * 0.75)
}

fn selected_cells(tab: BrowserTab, panel: Str) -> Int {
  tab.count(css("#{panel} td[aria-selected=true]"))
}

test "a cost goes to the department that was clicked, in a sheet that's partly above the window" {
  tab = open_tab("/")
  scroll_to(tab, 255.0)
  click_lower_half(tab, cell("sheet", 3, 2))
  expect scrolled(tab) == 255.0
  press_keys(tab, "3 2 0 0 0 0 enter")
  expect rows(tab, "#results")[0].starts_with("Books | $439,103.22")
  expect tab.texts(cell("sheet", 0, 2)) == ["$180,000.00"]
}

test "a code goes to the department that was clicked, in a schedule that's partly below it" {
  set_time_limit(120s)
  tab = open_july()
  tab.click(cell("sheet", 0, 0))
  repairs = tab.bounding_box(cell("schedule", 2, 0))
  pixels = (scrolled(tab) + repairs.y + repairs.height - 800.0).round()
  scroll_to(tab, pixels)
  click_lower_half(tab, cell("schedule", 1, 1))
  expect scrolled(tab) == pixels
  press_keys(tab, "0 4 9 9 enter")
  expect tab.texts(css("#schedule td:nth-child(2)"))
    == ["", "0499", "0420", "5100-01", "5200-01", ""]
}

test "a drag selects a block" {
  panel = each("sheet", "schedule")
  tab = open_tab("/")
  tab.drag(cell(panel, 1, 1), cell(panel, 3, 2))
  expect selected_cells(tab, panel) == 6 and has_cursor(tab, panel, 3, 2)
}
