// Which team is selected, and where its breakdown shows. flow.tests has the pick in the picture.
import test_tabs { BrowserTab, css, open_tab, role }
import ./rules/helpers { office_of }
import ./steps { enter, go_to, open_july, open_sheet, paste, picked }

with test_tabs

test "the first team is broken down until another is selected" {
  tab = open_tab("/")
  expect tab.is_visible("Books, by original source")
  tab.click(role(:button, "Packaging"))
  expect tab.texts(css("#results [aria-current=true]")) == ["Packaging"]
  expect tab.is_visible("Packaging, by original source")
}

const window_height = 800

fn is_in_window(tab: BrowserTab, target: Str) -> Bool {
  box = tab.bounding_boxes(target)[0]
  box.y >= 0.0 and box.y + box.height <= F64(window_height)
}

fn expect_breakdown_in_view(tab: BrowserTab, team: Str) {
  expect tab.texts(css("#breakdown h2")) == ["{team}, by original source"]
  expect is_in_window(tab, css("#breakdown h2"))
  expect is_in_window(tab, css("#breakdown tbody tr:has(td)"))
  panel = tab.bounding_box(css("#breakdown"))
  expect not panel.overlaps(tab.bounding_box(css("#working")))
  if panel.x > tab.bounding_box(css("#results")).x {
    expect is_in_window(tab, role(:button, team))
    expect is_in_window(tab, css("#breakdown td:has(.total)"))
  }
}

test "the last of 24 teams has its breakdown in view, on a laptop and on a phone" {
  set_time_limit(120s)
  tab = open_tab("/")
  tab.resize(each(1280, 390), window_height)
  open_sheet(tab, office_of(12, 24))
  tab.click(role(:button, "No. 36"))
  expect_breakdown_in_view(tab, "No. 36")
}

test "the breakdown's Total stays in view as it scrolls, and every line can be read above it" {
  set_time_limit(120s)
  total = css("#breakdown td:has(.total)")
  tab = open_tab("/")
  tab.resize(1280, window_height)
  open_sheet(tab, office_of(24, 12))
  tab.click(role(:button, "No. 36"))
  for distance in [0.0, 200.0, 5000.0] {
    tab.scroll_by(css("#breakdown .total"), 0.0, distance)
    expect is_in_window(tab, total)
  }

  own = tab.bounding_box(css("#breakdown .detail", text: "its own cost"))
  expect own.y + own.height <= tab.bounding_box(total).y
}

test "any team's breakdown comes into view, whichever list is longer and wherever the page was" {
  set_time_limit(5m)
  (supports, teams, width) =
    each((2, 34, 1280), (18, 18, 1280), (33, 3, 1280), (18, 18, 1230), (18, 18, 1190), (30, 6, 390))
  tab = open_tab("/")
  tab.resize(width, window_height)
  open_sheet(tab, office_of(supports, teams))
  for rank in [teams, 1, teams / 2 + 1] {
    team = "No. {(supports + rank).zero_pad(2)}"
    for place in [20.0, F64(window_height) - 80.0] {
      // The last breakdown has been read to its end, and the team is at an edge of the window.
      tab.scroll_by(css("#breakdown h2"), 0.0, 5000.0)
      tab.hover(css("#breakdown .total"))
      tab.hover(role(:button, team))
      tab.scroll_by(role(:button, team), 0.0, tab.bounding_box(role(:button, team)).y - place)
      tab.click(role(:button, team))
      expect_breakdown_in_view(tab, team)
    }
  }
}

test "the selection follows a team that's renamed, and leaves one that stops being a team" {
  tab = open_tab("/")
  tab.click(role(:button, "Packaging"))
  enter(tab, 5, 0, "Boxes")
  expect tab.is_visible("Boxes, by original source")
  enter(tab, 5, 1, "Support")
  enter(tab, 5, 7, "1")
  expect tab.is_visible("Books, by original source")
}

test "the selection stays with its team when a new name is undone and redone" {
  name = each("Boxes", "PACKAGING")
  tab = open_tab("/")
  tab.click(role(:button, "Packaging"))
  enter(tab, 5, 0, name)
  tab.click("Undo")
  expect tab.is_visible("Packaging, by original source")
  tab.click("Redo")
  expect tab.is_visible("{name}, by original source")
}

test "the selection and the pick both follow a paste of names, and its Undo and Redo" {
  set_time_limit(120s)
  tab = open_tab("/")
  tab.click(role(:button, "Packaging"))
  tab.click("Only the arrows of Personnel office")
  paste(tab, 1, 0, "HR\nBuilding staff\nBooks\nMagazines\nCartons")
  expect tab.is_visible("Cartons, by original source") and picked(tab) == ["HR"]
  tab.press("ctrl+z")
  expect tab.is_visible("Packaging, by original source") and picked(tab) == ["Personnel office"]
  tab.press("ctrl+y")
  expect tab.is_visible("Cartons, by original source") and picked(tab) == ["HR"]
}

test "the selection follows a team that's renamed in another tab" {
  (first, second) = (open_tab("/"), open_tab("/"))
  first.click(role(:button, "Packaging"))
  enter(second, 5, 0, "Cartons")
  expect first.texts(css("#breakdown h2")) == ["Cartons, by original source"]
}

// Makes changes to the print works, and returns what Packaging is then called.
fn change_around_packaging(tab: BrowserTab, change: Str) -> Text {
  match change {
    "capitals" => enter(tab, 5, 0, "PACKAGING")
    "two names" => for name in ["Boxes", "Cartons"] { enter(tab, 5, 0, name) }
    "a name and a cost" => paste(tab, 5, 0, "Cartons\tRevenue\t5")
    "a swap" => paste(tab, 4, 0, "Packaging\nMagazines")
    "Undo" => {
      enter(tab, 5, 0, "Cartons")
      tab.click("Undo")
    }
    else => {
      go_to(tab, 3, 0)
      tab.click("Remove row")
      tab.click("Add team")
    }
  }

  match change {
    "capitals" => "PACKAGING"
    "two names" | "a name and a cost" => "Cartons"
    "a swap" => "Magazines"
    else => "Packaging"
  }
}

test "the selection stays with its team through another tab's changes, heard at once or late" {
  set_time_limit(5m)
  change =
    each("capitals", "two names", "a name and a cost", "a swap", "Undo", "one team for another")
  is_heard = each(true, false)
  first = open_tab("/")
  first.click(role(:button, "Packaging"))
  second = open_tab("/", browser: if is_heard { "tab" } else { "elsewhere" })
  name = change_around_packaging(second, change)
  if not is_heard {
    // A tab that was frozen finds all the changes together, when it next tries to save.
    first.store(:unsent, "sheet", second.stored(:unsent, "sheet"), is_heard: false)
    first.click("Double row")
  }

  expect first.texts(css("#breakdown h2")) == ["{name}, by original source"]
}

test "a rename in another tab is followed after this tab has moved the rows" {
  (first, second) = (open_tab("/"), open_tab("/"))
  go_to(first, 3, 0)
  first.click("Remove row")
  if each(false, true) { first.reload() }
  first.click(role(:button, "Packaging"))
  enter(second, 4, 0, "Cartons")
  expect first.texts(css("#breakdown h2")) == ["Cartons, by original source"]
}

test "the selection stays in its row when another tab swaps two names, and their codes with them" {
  set_time_limit(120s)
  (first, second) = (open_july(), open_tab("/"))
  first.click(role(:button, "Shop"))
  paste(second, 3, 0, "Shop\nMill")
  expect first.texts(css("#breakdown h2")) == ["Mill, by original source"]
}
