import random
import test_tabs { BrowserTab, css, open_blank_tab, open_tab }
import ./steps { enter, final_charges, go_to, names, paste, rows, shown_cells }

with test_tabs

const computer_row = "Computer support | Support | $180,000.00 | hours |  | 30% 600 | 10% 200 | 15% 300 | 40% 800 | 5% 100"

test "the page opens on an example, with each figure's share of its row" {
  tab = open_tab("/")
  expect rows(tab, "#sheet")[0] == computer_row
  expect rows(tab, "#sheet")[3] == "Books | Revenue | $310,000.00 |  |  |  |  |  |  | "
}

test "a cost, a unit and usage are typed over, and a department's own use has no share" {
  tab = open_tab("/")
  enter(tab, 1, 2, "1250.5")
  enter(tab, 1, 3, "people")
  enter(tab, 1, 4, "110")
  enter(tab, 1, 5, "7.5")
  expect rows(tab, "#sheet")[1]
    == "Personnel office | Support | $1,250.50 | people | 55% 110 | 7.5 | 15% 30 | 10% 20 | 5% 10 | 15% 30"
}

test "the page says that a department's own use isn't charged, with no need for a mouse" {
  tab = open_tab("/")
  enter(tab, 1, 5, "7.5")
  expect tab.has_text(css("#sheet"), "Its own use isn't charged.")
}

test "a figure that isn't one is explained, and Escape puts the old one back" {
  tab = open_tab("/")
  enter(tab, 0, 2, each("-5", "1,5", "lots"))
  expect tab.has_text(css("#sheet"), "Own cost: must be an amount such as 1,250.50")
  tab.press("escape")
  expect rows(tab, "#sheet")[0] == computer_row
}

test "a new name heads the department's column too" {
  tab = open_tab("/")
  enter(tab, 0, 0, " IT ")
  expect names(tab)[0] == "IT" and tab.texts(css("#sheet th"))[4] == "IT"
}

test "a name can't be blank or another department's" {
  tab = open_tab("/")
  enter(tab, 0, 0, "books")
  expect tab.is_visible("Two departments can't both be called Books.")
  enter(tab, 0, 0, " ")
  expect tab.has_text(css("#sheet"), "Department: This can't be blank.")
  tab.press("escape")
  expect rows(tab, "#sheet")[0] == computer_row
}

test "a block is pasted from a spreadsheet, and Delete clears a cell" {
  tab = open_tab("/")
  paste(tab, 0, 7, "1,000\t\t200\r\n0\t60\t\r\n")
  go_to(tab, 1, 4)
  tab.press("delete")
  expect rows(tab, "#sheet")[0].ends_with("30% 600 | 10% 200 | 50% 1,000 |  | 10% 200")
  expect rows(tab, "#sheet")[1].ends_with("desks |  |  | 33.3% 30 |  | 66.7% 60 | ")
}

test "a paste with one bad cell changes nothing" {
  tab = open_tab("/")
  paste(tab, 0, 7, "1\t2\n3\tfour")
  expect rows(tab, "#sheet")[0] == computer_row
}

test "a department that's made a revenue team and changed back still has its figures" {
  tab = open_tab("/")
  enter(tab, 0, 1, "Revenue")
  expect rows(tab, "#sheet")[0] == "Computer support | Revenue | $180,000.00 |  |  |  |  |  |  | "
  paste(tab, 0, 2, "1\t\t0\t0\t\t")
  enter(tab, 0, 2, "180000")
  enter(tab, 0, 1, "Support")
  expect rows(tab, "#sheet")[0] == computer_row
}

test "a whole square table can be pasted, with the teams' empty rows" {
  tab = open_tab("/")
  paste(tab, 0, 4, "0\t0\t0\t1\t0\t0\n".repeat(3) + "\t\t\t\t\t\n".repeat(3))
  expect rows(tab, "#results")[0] == "Books | $726,000.00 | $726,000.00 | $0.00"
}

test "a support department that's pasted over a team gets its unit and its usage too" {
  tab = open_tab("/")
  paste(tab, 3, 0, "Legal\tSupport\t500\tcases\t1\t\t\t\t3\t")
  expect rows(tab, "#sheet")[3] == "Legal | Support | $500.00 | cases | 25% 1 |  |  |  | 75% 3 | "
}

test "a block of usage that runs into a team's row is refused whole" {
  tab = open_tab("/")
  before = rows(tab, "#sheet")
  paste(tab, 2, 7, "1\t2\n3\t4")
  expect rows(tab, "#sheet") == before
  expect tab.is_visible("Books is a revenue team, so its row takes no unit or usage.")
}

test "any paste shows in full, or else it has usage for a team and changes nothing" {
  set_time_limit(120s)
  var dice = random.new(u64(each(0..16)))
  tab = open_tab("/")
  before = shown_cells(tab, "#sheet")
  (top, left) = (dice.below(6), [0, 1, dice.below(10)][dice.below(3)])
  (bottom, right) = (top + dice.below(6 - top), left + dice.below(10 - left))

  var after = copy before, block = ""
  for line in top..=bottom {
    kind = ["Support", "Revenue"][dice.below(2)]
    var row: List<Text> = ["New {line}", "{kind}", "${line}.50"]
    for _ in 3..10 {
      row.push(if kind == "Support" { "{1 + dice.below(999)}" } else { "" })
    }

    for column in left..=right { after[line][column] = row[column] }

    block += "{row[left..right + 1].join("\t")}\n"

    // A row that's made a team hides what it had.
    for column in right + 1..10 {
      if column >= 3 and after[line][1] == "Revenue" { after[line][column] = "" }
    }
  }

  paste(tab, top, left, block)
  fits = after.all(row => row[1] == "Support" or row[3..].all(cell => cell.is_empty()))
  expect shown_cells(tab, "#sheet") == if fits { after } else { before }
  expect tab.screen().contains("its row takes no unit or usage") == not fits
}

test "the grid says that a paste changed its cells only if it did" {
  // The last two are each way that the sheet can refuse an edit.
  (column, block, is_kept) = each((0, "A\nB", true), (0, "A\nA", false), (7, "1\n2", false))
  tab = open_tab("/")
  paste(tab, 2, column, block)
  expect tab.is_enabled("Undo") == is_kept
  expect tab.has_text(css("#sheet"), "Changed 2 cells") == is_kept
}

test "on a touch screen, a button opens the cell that was tapped" {
  tab = open_blank_tab()
  tab.add_touch_screen()
  tab.visit("/")
  tab.tap(css("#sheet td", text: "$96,000.00"))
  tab.tap("Edit cell")
  tab.type(css("#sheet input"), "5")
  tab.press("enter")
  expect rows(tab, "#sheet")[1].starts_with("Personnel office | Support | $5.00")
}

test "a paste from a spreadsheet in accounting format has its dashes taken for blanks" {
  tab = open_tab("/")
  paste(tab, 0, 4, "-\t600\t200\t300\t800\t $ - ")
  expect rows(tab, "#sheet")[0].ends_with("42.1% 800 | ")
  expect final_charges(tab)[..3] == ["$432,608.80", "$389,931.38", "$346,459.82"]
}

test "typed dashes clear a cost and a usage figure" {
  tab = open_tab("/")
  enter(tab, 0, 2, "$ –")
  enter(tab, 0, 9, "—")
  expect rows(tab, "#sheet")[0]
    == "Computer support | Support | $0.00 | hours |  | 31.6% 600 | 10.5% 200 | 15.8% 300 | 42.1% 800 | "
}

test "dashes over a team's row are taken, and change nothing" {
  tab = open_tab("/")
  before = rows(tab, "#sheet")
  (column, cells) = each((4, 6), (3, 7))
  paste(tab, 3, column, List<Text>.filled(cells, "-").join("\t"))
  expect rows(tab, "#sheet") == before and tab.is_disabled("Undo")
  expect not tab.has_text(css("body"), "must be") and not tab.has_text(css("body"), "takes no")
}

test "a paste with a negative figure or a percentage is refused whole" {
  tab = open_tab("/")
  paste(tab, 0, 4, "-\t1\t{each("-5", "25%")}")
  expect rows(tab, "#sheet")[0] == computer_row
  expect tab.has_text(css("#sheet"), "must be a number")
}
