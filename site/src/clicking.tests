// A click selects the cell that's pressed, and nothing moves under it.
import random
import test_tabs { BoundingBox, BrowserTab, css, open_tab }
import ./rules/helpers { office_of }
import ./steps {
  cell, codes, has_cursor, open_july, open_sheet, press_keys, rows, scroll_to, scrolled,
}

with test_tabs

// These are pixels from the window's corner, since a hand doesn't follow a page that jumps.
fn point(tab: BrowserTab, x: F64, y: F64) { tab.point_at(css("html"), x, y + scrolled(tab)) }

// The pointer slips a pixel sideways before it's let go.
fn click_at(tab: BrowserTab, x: F64, y: F64) {
  point(tab, x, y)
  tab.pointer_down()
  point(tab, x + 1.0, y)
  tab.pointer_up()
}

fn click_lower_half(tab: BrowserTab, target: Str) {
  box = tab.bounding_box(target)
  click_at(tab, box.x + box.width / 2.0, box.y + box.height * 0.75)
}

fn selected_cells(tab: BrowserTab, panel: Str) -> Int {
  tab.count(css("{panel} td[aria-selected=true]"))
}

test "a cost goes to the department that was clicked, in a sheet that's partly above the window" {
  tab = open_tab("/")
  scroll_to(tab, 255.0)
  click_lower_half(tab, cell("#sheet", 3, 2))
  expect scrolled(tab) == 255.0
  press_keys(tab, "3 2 0 0 0 0 enter")
  expect rows(tab, "#results")[0].starts_with("Books | $439,103.22")
  expect tab.texts(cell("#sheet", 0, 2)) == ["$180,000.00"]
}

test "a code goes to the department that was clicked, in a schedule that's partly below it" {
  set_time_limit(120s)
  tab = open_july()
  tab.click(cell("#sheet", 0, 0))
  repairs = tab.bounding_box(cell("#schedule", 2, 0))
  pixels = (scrolled(tab) + repairs.y + repairs.height - 800.0).round()
  scroll_to(tab, pixels)
  click_lower_half(tab, cell("#schedule", 1, 1))
  expect scrolled(tab) == pixels
  press_keys(tab, "0 4 9 9 enter")
  expect codes(tab) == ["Power 0499", "Repairs 0420", "Mill 5100-01", "Shop 5200-01"]
}

test "a drag selects a block" {
  panel = each("#sheet", "#schedule")
  tab = open_tab("/")
  tab.drag(cell(panel, 1, 1), cell(panel, 3, 2))
  expect selected_cells(tab, panel) == 6 and has_cursor(tab, panel, 3, 2)
}

test "a slow drag selects the next cell, even from the very edge of the first" {
  tab = open_tab("/")
  box = tab.bounding_box(cell("#sheet", 1, 2))
  point(tab, box.x + 20.0, box.y + box.height - 2.0)
  tab.pointer_down()
  for pixels in [1.0, 10.0] { point(tab, box.x + 20.0, box.y + box.height + pixels) }

  tab.pointer_up()
  expect selected_cells(tab, "#sheet") == 2 and has_cursor(tab, "#sheet", 2, 2)
}

// The part of a grid's rows that's in the window, which has any cells that are cut off at its
// edges.
fn rows_in_view(tab: BrowserTab, panel: Str) -> BoundingBox {
  box = tab.bounding_box(css("{panel} .data-grid"))
  heading = tab.bounding_box(css("{panel} .data-grid th:first-child"))
  top = max(heading.y + heading.height, 0.0)

  // This leaves room for scroll bars.
  bottom = min(box.y + box.height - 16.0, 800.0)
  BoundingBox { x: box.x, y: top, width: box.width - 16.0, height: bottom - top }
}

fn has_point(box: BoundingBox, x: F64, y: F64) -> Bool {
  box.x <= x < box.x + box.width and box.y <= y < box.y + box.height
}

test "any click selects just the cell that's pressed, and that cell doesn't move" {
  set_time_limit(5m)
  (panel, seed) = each(("#sheet", u64(1)), ("#schedule", u64(2)))
  var dice = random.new(seed)
  tab = open_tab("/")
  open_sheet(tab, office_of(9, 11))
  columns = tab.count(css("{panel} .data-grid th"))
  for round in 0..8 {
    // The grid is scrolled both ways in its box, which is partly out of the window.
    if round % 3 == 0 { tab.focus("Title") }
    tab.scroll_by(css("{panel} .data-grid"), F64(dice.below(200) - 50), F64(dice.below(40)))
    top = scrolled(tab) + tab.bounding_box(css("{panel} .data-grid")).y
    pixels = top + F64(if panel == "#sheet" { dice.below(300) } else { -250 - dice.below(300) })
    scroll_to(tab, pixels.round())

    // Each corner comes up, since its cell is the likeliest to be cut off.
    room = rows_in_view(tab, panel)
    x = room.x + [3.0, room.width - 3.0, F64(dice.below(1000)), 230.0][round % 4]
    y = room.y + [3.0, room.height - 3.0, F64(dice.below(100))][round % 3]
    boxes = tab.bounding_boxes(css("{panel} .data-grid td"))
    at = boxes.find_where(box => has_point(box, x, y)) else panic("no cell is there")

    // A row's edge can fall inside a pixel, which then belongs to either row.
    click_at(tab, x, y.clamp(boxes[at].y + 1.0, boxes[at].y + boxes[at].height - 1.0))
    expect has_cursor(tab, panel, at / columns, at % columns) and selected_cells(tab, panel) == 1
    expect tab.bounding_box(cell(panel, at / columns, at % columns)) == boxes[at]
  }
}

test "a click that slips over the cell's edge is still a click" {
  tab = open_tab("/")
  box = tab.bounding_box(cell("#sheet", 1, 2))
  click_at(tab, box.x + box.width - 1.0, box.y + 10.0)
  expect selected_cells(tab, "#sheet") == 1 and has_cursor(tab, "#sheet", 1, 2)
}

test "a click selects its own cell though the entry that it ends changes the page" {
  set_time_limit(120s)

  // These rename the clicked row, widen a column to its left, and change the picture's height.
  (column, keys, panel, target) = each(
    (0, "Q", "#sheet", 3),
    (2, "9 9 9 9 9 9 9 9 9 9 9 9", "#sheet", 3),
    (2, "5", "#schedule", 1),
  )
  tab = open_july()
  tab.resize(1280, 2000)
  tab.click(cell("#sheet", 1, column))
  press_keys(tab, keys)
  click_lower_half(tab, cell(panel, 1, target))
  expect selected_cells(tab, panel) == 1 and has_cursor(tab, panel, 1, target)
}
