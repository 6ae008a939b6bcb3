// The arrows and Tab, as they end an entry and move the cursor.
import random
import test_tabs { css, open_tab }
import ./rules/helpers { office_of, sheet_of, support, team }
import ./steps { cell, codes, column, has_cursor, names, open_sheet, press_keys, rows, shown_cells }

with test_tabs

test "an arrow keeps a figure or a code that was begun by typing, and moves on" {
  set_time_limit(120s)
  tab = open_tab("/")
  tab.click(cell("#sheet", 0, 2))
  press_keys(tab, "1 0 0 down 2 0 0 enter")
  expect column(tab, "#sheet", 2)[..2] == ["$100.00", "$200.00"]

  tab.click(cell("#sheet", 0, 7))
  press_keys(tab, "7 right 8 enter")
  expect rows(tab, "#sheet")[0].ends_with("0.8% 7 | 0.9% 8 | 10.9% 100")

  tab.click(cell("#schedule", 0, 1))
  press_keys(tab, "0 4 1 0 down 0 4 2 0 enter")
  expect codes(tab) == ["Computer support 0410", "Personnel office 0420"]
}

test "an arrow with Ctrl keeps a typed entry too, and moves just one cell" {
  tab = open_tab("/")
  before = column(tab, "#sheet", 2)
  tab.click(cell("#sheet", 0, 2))
  press_keys(tab, "1 0 0 ctrl+down 2 0 0 enter")
  after = column(tab, "#sheet", 2)
  expect after[..2] == ["$100.00", "$200.00"] and after[2..] == before[2..]
}

test "an arrow refuses a bad entry, as Enter does" {
  tab = open_tab("/")
  tab.click(cell("#sheet", 0, 2))
  press_keys(tab, "a b c down")
  expect tab.has_text(css("#sheet"), "Own cost: must be an amount such as 1,250.50")
  expect has_cursor(tab, "#sheet", 0, 2) and tab.value(css("#sheet input")) == "abc"
  expect tab.is_disabled("Undo")
}

test "the arrows move the caret in an entry that was opened in any other way" {
  set_time_limit(120s)
  way = each("enter", "F2", "a double click")
  tab = open_tab("/")

  // The entry before it was typed.
  tab.click(cell("#sheet", 2, 0))
  press_keys(tab, "Q enter")
  if way == "a double click" { tab.double_click(cell("#sheet", 3, 0)) } else { tab.press(way) }
  press_keys(tab, "end left x enter")
  expect names(tab)[2..4] == ["Q", "Bookxs"]
}

test "the arrows choose in the list of kinds, though it was opened by typing" {
  tab = open_tab("/")
  tab.click(cell("#sheet", 3, 1))
  press_keys(tab, "R up")
  expect tab.value(css("#sheet select")) == "support" and has_cursor(tab, "#sheet", 3, 1)
}

test "Shift+Tab goes back to correct a figure, and Tab skips a cell" {
  set_time_limit(120s)
  tab = open_tab("/")
  tab.click(cell("#sheet", 0, 7))
  press_keys(tab, "1 0 0 tab shift+tab 2 0 0 enter")
  expect names(tab).size == 6
  expect shown_cells(tab, "#sheet")[0][7..] == ["200", "800", "100"]

  tab.click(cell("#sheet", 1, 4))
  press_keys(tab, "1 1 tab tab 3 3 enter")
  expect shown_cells(tab, "#sheet")[1][4..7] == ["11", "", "33"]
}

test "Tab goes on from a row's end to the next row, and leaves the grid from its last cell" {
  tab = open_tab("/")
  tab.click(cell("#sheet", 0, 9))
  tab.press("tab")
  expect has_cursor(tab, "#sheet", 1, 0)
  tab.click(cell("#sheet", 5, 9))
  tab.press("tab")
  expect tab.count(css("#results :focus")) == 1
}

// Where a key leads in a spreadsheet whose last cell is `last`.
fn after_key(key: Str, from: (Int, Int), last: (Int, Int)) -> (Int, Int) {
  (row, column) = from
  match key {
    "up" | "shift+up" => (max(row - 1, 0), column)
    "down" | "enter" => (min(row + 1, last.0), column)
    "left" => (row, max(column - 1, 0))
    "right" => (row, min(column + 1, last.1))
    "tab" => if column < last.1 { (row, column + 1) } else { (row + 1, 0) }
    else => if column > 0 { (row, column - 1) } else { (row - 1, last.1) }
  }
}

test "whatever keys lead from cell to cell, each figure goes to its own cell and no other" {
  set_time_limit(5m)
  (panel, seed) = each(("#sheet", u64(1)), ("#schedule", u64(2)))
  var dice = random.new(seed)
  tab = open_tab("/")
  open_sheet(tab, office_of(2, 1))
  var wanted = shown_cells(tab, panel), at = (0, 0)
  last = (wanted.size - 1, wanted[0].size - 1)
  for figure in 10..60 {
    // Now and then it starts again at an edge, or in the column of codes.
    if figure % 5 == 0 {
      at = (dice.below(last.0 + 1), [0, 1, last.1][figure % 3])
      tab.click(cell(panel, at.0, at.1))
    }

    (row, column) = at
    takes_figure = if panel == "#sheet" {
      column is 0 | 2 or (column > 2 and row < 2)
    } else {
      column == 1 and row < 3
    }

    var keys: List<Text> = ["up", "down", "left", "right"]
    if at != last { keys.push("tab") }
    if at != (0, 0) { keys.push("shift+tab") }
    if takes_figure and dice.below(4) > 0 {
      press_keys(tab, "{figure / 10} {figure % 10}")
      wanted[row][column] = if column == 2 { "${figure}.00" } else { "{figure}" }
      keys += ["enter", "shift+up"]
    }

    key = keys[dice.below(keys.size)]
    tab.press(key)
    at = after_key(key, at, last)
    expect has_cursor(tab, panel, at.0, at.1) and tab.count(css("{panel} input")) == 0
  }

  expect shown_cells(tab, panel) == wanted
}

test "Tab and Shift+Tab visit every cell in turn, and only then leave the grid" {
  set_time_limit(120s)
  (panel, key) = (each("#sheet", "#schedule"), each("tab", "shift+tab"))
  tab = open_tab("/")
  open_sheet(tab, office_of(1, 1))
  shown = shown_cells(tab, panel)
  width = shown[0].size
  var order = List.filled_by(shown.size * width, at => (at / width, at % width))
  if key == "shift+tab" { order.reverse() }
  tab.click(cell(panel, order[0].0, order[0].1))
  for (row, column) in order {
    expect has_cursor(tab, panel, row, column)
    tab.press(key)
  }

  expect tab.count(css("{panel} [role=grid]:focus-within")) == 0
}

test "an entry in the first or the last cell is kept as Tab leaves, and a bad one holds it back" {
  set_time_limit(120s)
  (row, column, bad, key, next) =
    each((0, 0, "space", "shift+tab", "#sheet button"), (1, 5, "x", "tab", "#results *"))
  tab = open_tab("/")
  open_sheet(tab, sheet_of([team("Shop"), support("Power", 1, [1])]))
  tab.click(cell("#sheet", row, column))
  press_keys(tab, "{bad} {key}")
  expect has_cursor(tab, "#sheet", row, column) and tab.count(css("#sheet input")) == 1
  press_keys(tab, "escape 7 {key}")
  expect shown_cells(tab, "#sheet")[row][column] == "7" and tab.count(css("{next}:focus")) == 1
}
