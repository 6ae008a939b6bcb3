// Only the person moves the cursor and the window.
import test_tabs { css, open_tab }
import ./steps {
  cell, codes, enter, final_charges, go_to, grid, has_cursor, open_july, pick, press_keys, rows,
  scroll_to, scrolled,
}

with test_tabs

test "a first visit opens at the top" {
  tab = open_tab("/")
  expect scrolled(tab) == 0.0
  expect tab.bounding_box(css("#sheet h2", text: "Costs and usage")).y < 200.0
}

test "a blank sheet's first usage brings the schedule, and the next figure isn't made a code" {
  set_time_limit(120s)
  tab = open_tab("/")
  pick(tab, "New", "Blank sheet")
  tab.click(cell("#sheet", 0, 2))
  press_keys(tab, "9 0 enter")
  tab.click(cell("#sheet", 0, 6))
  before = scrolled(tab)
  press_keys(tab, "1 enter")
  expect scrolled(tab) == before and has_cursor(tab, "#sheet", 1, 6)
  press_keys(tab, "right 2 enter")
  expect rows(tab, "#schedule").size == 5 and codes(tab).is_empty()
  expect rows(tab, "#sheet")[1].ends_with("100% 2")
}

test "the figure after the one that ends a block goes to the next cell" {
  set_time_limit(120s)
  tab = open_july()
  tab.click(cell("#sheet", 0, 2))
  press_keys(tab, "6 0 0 enter")
  tab.click(cell("#sheet", 0, 7))
  press_keys(tab, "1 tab 2 enter")
  expect final_charges(tab)[..2] == ["$27,700.00", "$15,900.00"]
}

// Each way to give Snow clearing a cost, which blocks the result, and then to take it away again.
type Way = typing | pasting | undoing | another_tab

test "however the schedule goes and comes, the cursor and the window stay where they are" {
  set_time_limit(120s)

  // At 160 pixels the grid's headings are partly off the screen, and its first row is still whole.
  (way, pixels) = (each(Way.all), each(0.0, 160.0))
  tab = open_july()
  other = if way == :another_tab { open_tab("/") } else { tab }
  tab.click(cell("#sheet", 0, 2))
  scroll_to(tab, pixels)
  for (cost, schedules) in [("6", 0), ("0", 1)] {
    match way {
      :typing => press_keys(tab, "{cost} enter up")
      :pasting => tab.paste(grid("#sheet"), cost)
      :undoing => press_keys(tab, if cost == "6" { "6 enter up" } else { "ctrl+z" })
      :another_tab => enter(other, 0, 2, cost)
    }

    expect tab.count(css("#schedule")) == schedules
    expect has_cursor(tab, "#sheet", 0, 2) and scrolled(tab) == pixels
  }
}

test "whatever becomes of an entry that's left, the keys go to the cell that was chosen next" {
  set_time_limit(120s)

  // These are kept, refused by the cell, and refused by the sheet.
  (column, keys) = each((3, "W"), (2, "x"), (0, "S h o p"))
  tab = open_july()
  tab.click(cell("#sheet", 1, column))
  press_keys(tab, keys)
  go_to(tab, 1, 1, panel: "#schedule")
  before = tab.bounding_box(cell("#schedule", 1, 1)).y
  press_keys(tab, "7 enter 8 enter")
  expect codes(tab) == ["Power 7", "Repairs 8", "Mill 5100-01", "Shop 5200-01"]
  expect has_cursor(tab, "#schedule", 3, 1)
  expect (tab.bounding_box(cell("#schedule", 1, 1)).y - before).abs() < 1.0
}
