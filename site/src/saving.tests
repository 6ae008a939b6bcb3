import test_tabs { BrowserTab, css, open_tab }
import ./steps { begin_typing, enter, exported, go_to, names, paste, rename_unheard, rows }

with test_tabs

test "the sheet and its title are there after a reload" {
  tab = open_tab("/")
  enter(tab, 3, 2, "7")
  tab.type("Title", "March")
  tab.press("enter")
  tab.reload()
  expect tab.value("Title") == "March"
  expect rows(tab, "#results")[0] == "Books | $119,110.22 | $117,007.00 | +$2,103.22"
}

test "the largest figures keep their last digits after a reload, and Undo starts afresh" {
  tab = open_tab("/")
  enter(tab, 0, 2, "999,999,999,999.99")
  enter(tab, 0, 9, "999,999,999,999.9999")
  tab.reload()
  expect rows(tab, "#sheet")[0].contains("| $999,999,999,999.99 |")
  expect rows(tab, "#sheet")[0].ends_with(" 999,999,999,999.9999")
  expect tab.is_disabled("Undo")
}

test "a sheet that's in the browser opens with its codes, and is saved in the same form" {
  it = `{"name":"IT","kind":"support","cost":100,"unit":"hours","usage":[0,30000],"account":"0410"}`
  shop = `{"name":"Shop","kind":"revenue","cost":50,"unit":"","usage":[0,0],"account":"5200"}`
  may = "\{\"title\":\"May\",\"departments\":[{it},{shop}]}"
  tab = open_tab("/")
  tab.store(:unsent, "sheet", may)
  tab.reload()
  expect exported(tab, "Journal as CSV")[1..]
    == ["1,0410,IT,,1.00,Charged to users", "1,5200,Shop,1.00,,3 hours of IT"]
  enter(tab, 1, 0, "Yard")
  expect tab.stored(:unsent, "sheet") == may.replace("Shop", "Yard")
}

test "Undo takes back a whole paste or a removal, and Redo repeats it" {
  tab = open_tab("/")
  at_first = rows(tab, "#sheet")
  paste(tab, 0, 7, "1\t2\n3\t4")
  pasted = rows(tab, "#sheet")
  tab.click("Remove row")
  tab.click("Undo")
  expect rows(tab, "#sheet") == pasted
  go_to(tab, 0, 0)
  tab.press("ctrl+z")
  expect rows(tab, "#sheet") == at_first and tab.is_disabled("Undo")
  tab.press("ctrl+shift+z")
  expect rows(tab, "#sheet") == pasted
  tab.click("Redo")
  expect names(tab).size == 5 and tab.is_disabled("Redo")
}

test "Undo goes back 200 steps" {
  set_time_limit(5m)
  tab = open_tab("/")
  for step in 0..=200 {
    tab.type("Title", "{step}")
    tab.press("enter")
  }

  for _ in 0..200 { tab.press_in("Undo", "enter") }

  expect tab.value("Title") == "0" and tab.is_disabled("Undo")
}

test "a refused change, or one that changes nothing, leaves nothing to undo" {
  tab = open_tab("/")
  enter(tab, 0, 0, "Books")
  enter(tab, 0, 2, "180000")
  expect tab.is_disabled("Undo")
}

test "two tabs keep each other's changes, and Undo can't erase the other's" {
  (first, second) = (open_tab("/"), open_tab("/"))
  enter(first, 0, 0, "IT")
  enter(second, 1, 0, "HR")
  expect names(first)[..2] == ["IT", "HR"] and names(second)[..2] == ["IT", "HR"]
  expect first.is_disabled("Undo")
}

test "a tab that hasn't heard of another's change doesn't erase it" {
  tab = open_tab("/")
  enter(tab, 0, 0, "IT")
  _ = rename_unheard(tab)
  enter(tab, 1, 0, "HR")
  tab.reload()
  expect names(tab)[3] == "Novels"
}

test "any change to a sheet that's out of date is refused, and can be made to the newer one" {
  set_time_limit(120s)
  tab = open_tab("/")
  enter(tab, 0, 0, "IT")
  enter(tab, 0, 2, "5")
  tab.click("Undo")
  newer = rename_unheard(tab)
  match each("a paste", "a title", "Undo", "Redo", "Add team", "Double row", "Remove row") {
    "a paste" => paste(tab, 0, 7, "1\t2")
    "a title" => {
      tab.type("Title", "March")
      tab.press("enter")
    }
    button => tab.click(button)
  }

  expect tab.stored(:unsent, "sheet") == newer
  expect tab.is_visible("Another tab has changed the sheet. Check it, and then try again.")
  expect names(tab)[3] == "Novels" and tab.is_disabled("Undo") and tab.is_disabled("Redo")
  enter(tab, 1, 0, "HR")
  expect names(tab)[..4] == ["IT", "HR", "Building staff", "Novels"]
}

test "an entry that's open when another tab moves the columns isn't saved in the wrong one" {
  (first, second) = (open_tab("/"), open_tab("/"))
  enter(first, 0, 7, "9 oops")
  go_to(second, 1, 0)
  second.click("Remove row")
  expect first.count(css("#sheet input")) == 0
  expect rows(first, "#sheet") == rows(second, "#sheet")
}

test "a damaged save is reported, and the page goes on with what it had or the example" {
  team = `{"name":"A","kind":"revenue","cost":0,"unit":"","usage":[0,0]}`

  // The table isn't square, two names are the same, or it isn't JSON.
  damaged = each("{team}", "{team},{team}", "?")
  tab = open_tab("/")
  tab.store(:unsent, "sheet", "\{\"title\":\"\",\"departments\":[{team},{team.replace("A", "B")}]}")
  expect names(tab) == ["A", "B"]
  tab.store(:unsent, "sheet", "\{\"title\":\"\",\"departments\":[{damaged}]}")
  expect tab.is_visible(
    "The sheet saved in this browser couldn't be read. Your next change will replace it."
  )
  expect names(tab) == ["A", "B"]
  tab.reload()
  expect names(tab).size == 6
}

test "the next change replaces a damaged save" {
  tab = open_tab("/")
  enter(tab, 0, 0, "IT")
  tab.store(:unsent, "sheet", "?")
  if each(false, true) { tab.reload() }
  enter(tab, 1, 0, "HR")
  shown = names(tab)
  tab.reload()
  expect shown[1] == "HR" and names(tab) == shown
}

test "changes build up while the storage is full, and are all saved once there's room" {
  tab = open_tab("/")
  tab.set_storage_full(true)
  enter(tab, 0, 0, "IT")
  enter(tab, 1, 0, "HR")
  expect tab.screen().contains("Your changes couldn't be saved on this device.")
  tab.set_storage_full(false)
  enter(tab, 2, 0, "Site")
  tab.reload()
  expect names(tab)[..3] == ["IT", "HR", "Site"]
}

type Work = in_cell | in_title | not_stored

test "the browser asks before the page goes, just while that would lose something" {
  set_time_limit(120s)
  (work, is_finished) = (each(Work.in_cell, Work.in_title, Work.not_stored), each(false, true))
  tab = open_tab("/")
  match work {
    :in_cell => begin_typing(tab, 0, 2, "777")
    :in_title => tab.type("Title", "March")
    :not_stored => {
      tab.set_storage_full(true)
      enter(tab, 0, 0, "IT")
      tab.set_storage_full(false)
    }
  }

  if is_finished {
    if work == :not_stored { enter(tab, 1, 0, "HR") } else { tab.press("enter") }
  }

  tab.reload()
  expect tab.browser_messages().has("Leave site?") == not is_finished
}
