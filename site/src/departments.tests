import test_tabs { css, open_tab }
import ./steps { begin_typing, enter, go_to, names, rows }

with test_tabs

test "a new support department is ready to be named, and blocks the result while it has a cost but no users" {
  tab = open_tab("/")
  tab.click("Add support")
  tab.press("Q")
  tab.press("A")
  tab.press("enter")
  expect names(tab)[2..5] == ["Building staff", "QA", "Books"]
  enter(tab, 3, 2, "1000")
  expect tab.texts(css("#blocked li")) == ["QA serves no other department."]
  enter(tab, 3, 8, "5")
  expect rows(tab, "#results")[0] == "Books | $430,103.22 | $428,000.00 | +$2,103.22"
}

test "a new team bears nothing" {
  tab = open_tab("/")
  tab.click("Add team")
  expect rows(tab, "#results")[3] == "Team 4 | $0.00 | $0.00 | $0.00"
}

test "doubling a row changes its figures and nobody's charge" {
  tab = open_tab("/")
  before = (rows(tab, "#results"), rows(tab, "#breakdown"))
  go_to(tab, 1, 0)
  tab.click("Double row")
  expect rows(tab, "#sheet")[1].ends_with("10% 20 |  | 30% 60 | 20% 40 | 10% 20 | 30% 60")
  expect (rows(tab, "#results"), rows(tab, "#breakdown")) == before
  expect tab.screen().contains("no charge has changed")
  go_to(tab, 3, 0)
  expect tab.is_disabled("Double row")
}

test "a row that's too large to double is left alone, and isn't said to be doubled" {
  tab = open_tab("/")
  enter(tab, 1, 9, "500,000,000,000")
  before = (rows(tab, "#sheet"), rows(tab, "#results"))
  go_to(tab, 1, 0)
  tab.click("Double row")
  expect tab.is_visible("Those figures are too large to double.")
  expect not tab.screen().contains("no charge has changed")
  expect (rows(tab, "#sheet"), rows(tab, "#results")) == before
}

test "a figure that's still being typed is kept before a button acts" {
  tab = open_tab("/")
  begin_typing(tab, 1, 4, "110")
  tab.click("Double row")
  expect rows(tab, "#sheet")[1].contains("desks | 55% 220 |")
}

test "a refused entry is dropped when the columns move, so it can't land in the wrong one" {
  tab = open_tab("/")
  enter(tab, 0, 7, "oops")
  expect tab.count(css("#sheet input")) == 1
  tab.click("Add support")
  expect tab.count(css("#sheet input")) == 0
  expect rows(tab, "#sheet")[0].ends_with("10% 200 |  | 15% 300 | 40% 800 | 5% 100")
}

test "departments can be removed until there are none" {
  tab = open_tab("/")
  go_to(tab, 4, 0)
  tab.click("Remove row")
  expect names(tab)[3..] == ["Books", "Packaging"]
  expect rows(tab, "#sheet")[0].ends_with("50% 600 | 16.7% 200 | 25% 300 | 8.3% 100")
  for _ in 0..2 { tab.click("Remove row") }

  expect tab.is_visible("Add a revenue team, and type what it used.")
  for _ in 0..3 { tab.click("Remove row") }

  expect tab.is_visible("Add a support department and a team to begin.")
  tab.click("Add team")
  expect names(tab) == ["Team 1"]
}
