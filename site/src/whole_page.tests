import random
import test_tabs { css, open_tab }
import ./rules/figures { max_cost, max_usage }
import ./rules/helpers { office_of, sheet_of, support, team }
import ./steps { enter, open_sheet, rows }

with test_tabs

test "the fullest sheet, with the largest figures, is solved and shown in full" {
  set_time_limit(120s)
  var dice = random.new(1)
  sheet = sheet_of(List.filled_by(36, at => {
    if at >= 26 { return team("Team {at}", cost: max_cost) }
    support("Support {at}", max_cost, List.filled_by(36, _ => dice.below(max_usage)))
  }))

  tab = open_tab("/")
  open_sheet(tab, sheet)
  enter(tab, 0, 2, "0")
  expect rows(tab, "#results")[10]
    == "Total | $34,999,999,999,999.65 | $34,999,999,999,999.65 | $0.00"
  expect rows(tab, "#breakdown").size == 28 and rows(tab, "#working").size == 26
  tab.click("Add team")
  expect tab.is_visible("A sheet holds up to 36 departments.")
}

test "the page fits a laptop and a phone, with no total cut short" {
  tab = open_tab("/")
  tab.resize(each(1280, 390), 800)
  tab.click("New")
  tab.click("Example: a hospital")
  expect not tab.overflows_horizontally(css("html"))
  expect not tab.overflows_horizontally(css("#results tr:has(.total) td:nth-child(2)"))
}

test "the names cover the left edge of a grid that's scrolled to its last column" {
  set_time_limit(120s)
  tab = open_tab("/")
  tab.resize(each(1280, 390), 800)
  open_sheet(tab, office_of(12, 24))
  for grid in [".sheet-grid", ".schedule-grid"] {
    tab.scroll_by(css("{grid} .department", text: "No. 01"), 9000.0, 0.0)
    (box, last) = (tab.bounding_box(css(grid)), tab.bounding_box(css("{grid} th:last-child")))
    expect last.x + last.width <= box.x + box.width + 1.0
    pinned = tab.bounding_boxes(css("{grid} th:first-child, {grid} td:has(.department)"))
    expect pinned.size > 12 and pinned.all(cell => cell.x == box.x)
  }
}

test "clicking and typing at random never breaks the page" {
  set_time_limit(120s)
  open_tab("/").run_random_steps(120)
}
