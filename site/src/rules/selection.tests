import ./helpers { mill }
import ./sheet { Department }

// The mill, with these names pasted down its rows.
fn renamed(names: Str) -> Sheet {
  (before, pasted) = (mill(), names.words().list())
  before.with_edits(List.filled_by(4, at => {
    (before.name_of(at), Department { ..before.departments[at], name: pasted[at] })
  }))
}

// In the mill, Repairs is picked in row 1 and Shop is selected in row 3. Returns their rows after a
// change.
fn rows_after(after: Sheet, is_own: Bool) -> (Int?, Int?) {
  var selection = Selection(mill())
  selection.toggle_pick("Repairs")
  selection.select("Shop")
  if is_own {
    selection.follow_own_change(mill(), after)
  } else {
    selection.follow_other_tab(after)
  }

  (selection.pick_in(after), selection.team_in(after))
}

test "both choices keep their rows when names are changed or swapped, in any tab" {
  after = renamed(each("Power Upkeep Mill SHOP", "Repairs Power Shop Mill"))
  expect rows_after(after, is_own: each(true, false)) == (1, 3)
}

test "they keep their names when a row goes, in any tab" {
  var after = mill()
  after.remove(0)
  expect rows_after(after, is_own: each(true, false)) == (0, 2)
}

test "a swap with another change keeps the rows in this tab, and the names if it's another's" {
  var after = renamed("Repairs Power Shop Mill")
  if each(false, true) { after.double_usage(0) } else { after.set_code(0, "9") }
  expect rows_after(after, is_own: true) == (1, 3) and rows_after(after, is_own: false) == (0, 2)
}
