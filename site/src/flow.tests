import test_tabs { BrowserTab, css, open_tab }
import ./rules/helpers { office_of }
import ./steps { enter, go_to, open_sheet, picked }

with test_tabs

test "the picture labels each support cost, and what each team is charged for support" {
  tab = open_tab("/")
  enter(tab, 5, 0, "Étiquettes et emballages")
  expect tab.texts(css("#flow .name"))[2..]
    == ["Building staff", "Books", "Magazines", "Étiquettes et em…"]
  expect tab.texts(css("#flow .amount"))
    == ["$180,000.00", "$96,000.00", "$140,000.00", "$119,103.22", "$138,677.02", "$158,219.76"]
  bars = tab.bounding_boxes(css("#flow .bar"))
  expect (bars[3].height / bars[0].height - 119.1 / 180.0).abs() < 0.01
}

test "a click on a team selects it, and picks out its ribbons" {
  tab = open_tab("/")
  tab.click(css("#flow .name", text: "Packaging"))
  expect tab.is_visible("Packaging, by original source")
  expect tab.count(css("#flow .ribbon.selected")) == 3
  expect tab.attribute(css("#flow .ribbon.selected.tone-2"), "data-tip")
    == "Packaging bears $45,389.57 of Personnel office"
}

test "a ribbon runs from its share of the source's bar to its share of the team's" {
  tab = open_tab("/")
  bars = tab.bounding_boxes(css("#flow .bar"))
  (computer, packaging) = (bars[0], bars[5])

  // This is the last to leave Computer support, and the first to reach Packaging.
  ribbon = tab.bounding_boxes(css("#flow .ribbon.tone-1"))[2]
  thickness = computer.height * 43_451.72 / 180_000.0
  expect (ribbon.y + thickness - computer.y - computer.height).abs() < 0.5
  expect (ribbon.y + ribbon.height - thickness - packaging.y).abs() < 0.5
}

test "an arrow points from a provider to its user, and goes when that usage does" {
  tab = open_tab("/")
  expect tab.count(css("#flow .arrow")) == 6
  enter(tab, 0, 5, "0")
  expect tab.attribute(css("#flow .arrow.tone-1"), "data-tip")
    == "Building staff uses 14.3% of Computer support"
  head = tab.bounding_box(css("#flow .arrow.tone-1 .head"))
  building = tab.bounding_box(css("#flow .source.tone-3 .box"))
  expect building.y < head.y < building.y + building.height
}

fn arrows(tab: BrowserTab) -> Int { tab.count(css("#flow .arrow")) }

test "picking one of 12 support departments leaves its 22 arrows, and picking it again all 132" {
  set_time_limit(120s)
  tab = open_tab("/")
  open_sheet(tab, office_of(12, 24))
  expect arrows(tab) == 132
  for name in ["No. 03", "No. 12"] {
    tab.click(css("#flow .name", text: name))
    expect arrows(tab) == 22 and picked(tab) == [name]
    expect tab.count(css("#flow .arrow[data-tip^='{name}']")) == 11
    expect tab.count(css("#flow .arrow[data-tip$='{name}']")) == 11
  }

  tab.click(css("#flow .name", text: "No. 12"))
  expect arrows(tab) == 132 and picked(tab).is_empty()
}

test "Tab reaches a support department in the picture, and Enter or Space picks it" {
  key = each("enter", "space")
  tab = open_tab("/")
  tab.focus(css("#results button", text: "Packaging"))

  // The breakdown's table comes first, and then Computer support.
  for _ in 0..3 { tab.press("tab") }

  tab.press(key)
  expect arrows(tab) == 4 and picked(tab) == ["Personnel office"]
  tab.press(key)
  expect arrows(tab) == 6
}

test "the pick follows its department, and all the arrows show once that's gone" {
  set_time_limit(120s)
  (step, name) = each(
    ("a new name", "HR"),
    ("a new name in another tab", "HR"),
    ("a row goes above it", "Personnel office"),
    ("it's removed", ""),
    ("it's made a team", ""),
    ("another sheet", ""),
  )
  tab = open_tab("/")
  tab.click("Only the arrows of Personnel office")
  match step {
    "a new name" => enter(tab, 1, 0, "HR")
    "a new name in another tab" => enter(open_tab("/"), 1, 0, "HR")
    "it's made a team" => enter(tab, 1, 1, "Revenue")
    "another sheet" => open_sheet(tab, office_of(2, 4))
    else => {
      go_to(tab, if step == "it's removed" { 1 } else { 0 }, 0)
      tab.click("Remove row")
    }
  }

  expect picked(tab).join("") == name and arrows(tab) == if name == "HR" { 4 } else { 2 }
}
