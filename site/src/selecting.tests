import test_tabs { BrowserTab, css, open_tab, role }
import ./rules/helpers { office_of }
import ./steps { enter, open_sheet }

with test_tabs

const window_height = 800

fn is_in_window(tab: BrowserTab, target: Str) -> Bool {
  box = tab.bounding_boxes(target)[0]
  box.y >= 0.0 and box.y + box.height <= F64(window_height)
}

fn expect_breakdown_in_view(tab: BrowserTab, team: Str) {
  expect tab.texts(css("#breakdown h2")) == ["{team}, by original source"]
  expect is_in_window(tab, css("#breakdown h2"))
  expect is_in_window(tab, css("#breakdown tbody tr:has(td)"))
  panel = tab.bounding_box(css("#breakdown"))
  expect not panel.overlaps(tab.bounding_box(css("#working")))
  if panel.x > tab.bounding_box(css("#results")).x { expect is_in_window(tab, role(:button, team)) }
}

test "the last of 24 teams has its breakdown in view, on a laptop and on a phone" {
  set_time_limit(120s)
  tab = open_tab("/")
  tab.resize(each(1280, 390), window_height)
  open_sheet(tab, office_of(12, 24))
  tab.click(role(:button, "No. 36"))
  expect_breakdown_in_view(tab, "No. 36")
}

test "any team's breakdown comes into view, whichever list is longer and wherever the page was" {
  set_time_limit(5m)
  (supports, teams, width) =
    each((2, 34, 1280), (18, 18, 1280), (33, 3, 1280), (18, 18, 1230), (18, 18, 1190), (30, 6, 390))
  tab = open_tab("/")
  tab.resize(width, window_height)
  open_sheet(tab, office_of(supports, teams))
  for rank in [teams, 1, teams / 2 + 1] {
    team = "No. {(supports + rank).zero_pad(2)}"
    for place in [20.0, F64(window_height) - 80.0] {
      // The last breakdown has been read to its end, and the team is at an edge of the window.
      tab.scroll_by(css("#breakdown h2"), 0.0, 5000.0)
      tab.hover(css("#breakdown .total"))
      tab.hover(role(:button, team))
      tab.scroll_by(role(:button, team), 0.0, tab.bounding_box(role(:button, team)).y - place)
      tab.click(role(:button, team))
      expect_breakdown_in_view(tab, team)
    }
  }
}

test "the selection follows a team that's renamed in another tab" {
  (first, second) = (open_tab("/"), open_tab("/"))
  first.click(role(:button, "Packaging"))
  enter(second, 5, 0, "Cartons")
  expect first.texts(css("#breakdown h2")) == ["Cartons, by original source"]
}
