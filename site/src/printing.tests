import random
import test_tabs { BoundingBox, BrowserTab, css, open_tab }
import ./rules/booking { Booking }
import ./rules/figures { Usage, max_cost, max_usage, money, quantity }
import ./rules/helpers {
  closing_of, east_and_west, large_sheet, office_of, random_sheet, sheet_of, support, team,
}
import ./rules/schedule
import ./rules/sheet { Department, Sheet }
import ./steps { enter, open_sheet }

with test_tabs

// Landscape Letter, inside its margins. A4 is wider.
const paper_width = 980

type Cell { text: Text, box: BoundingBox }

const sheet_panel = "[aria-labelledby$=sheet-heading]"

fn cells(tab: BrowserTab, panel: Str, tag: Str) -> List<Cell> {
  target = css("{panel} {tag}")
  (texts, boxes) = (tab.texts(target), tab.bounding_boxes(target))
  List.filled_by(texts.size, at => Cell { text: texts[at], box: boxes[at] })
}

// What an auditor can read off the paper, each as "row / column / text", by where it stands.
fn read_printout(tab: BrowserTab, panel: Str = sheet_panel) -> List<Text> {
  headers = cells(tab, panel, "th")
  var found = List<Text>(), row = ""
  for cell in cells(tab, panel, "td") {
    box = cell.box
    header = headers.last_where(it => it.box.y < box.y and (it.box.x - box.x).abs() < 1.0)
      else panic("a cell has no header")
    if header.text == "Department" {
      row = cell.text.replace(" stuck", "").replace(" idle", "")
    } else if not cell.text.is_empty() and box.x + box.width <= F64(paper_width) {
      found.push("{row} / {header.text} / {cell.text}")
    }
  }

  found
}

fn expect_schedule_in_full(tab: BrowserTab, sheet: Sheet, booking: Booking) {
  var wanted = List<Text>()
  for line in schedule.lines(sheet, booking) {
    if not line.code.is_empty() { wanted.push("{line.name} / Account / {line.code}") }
    wanted.push("{line.name} / Own cost / {money(line.own_cost)}")
    for rank, at in sheet.positions_of(:support) {
      wanted.push("{line.name} / From {sheet.name_of(at)} / {money(line.charges[rank])}")
    }

    wanted.push("{line.name} / Passed on / {money(line.passed_on)}")
    wanted.push("{line.name} / Ends with / {money(line.ends_with)}")
  }

  expect read_printout(tab, panel: "#schedule").sorted() == wanted.sorted()
  expect not tab.overflows_horizontally(css("#schedule :is(td, th, td *)"))
}

fn expect_printed_in_full(tab: BrowserTab, sheet: Sheet) {
  var wanted = List<Text>()
  for it in sheet.departments {
    wanted.push("{it.name} / Kind / {it.kind.label}")
    wanted.push("{it.name} / Own cost / {money(it.cost)}")
    if it.kind == :revenue { continue }
    if not it.unit.is_empty() { wanted.push("{it.name} / Unit / {it.unit}") }
    for user, figure in it.usage {
      if figure > 0 {
        wanted.push("{it.name} / {sheet.name_of(user)} / {quantity(figure)}")
      }
    }
  }

  tab.resize(paper_width, 700)
  tab.set_printing(true)
  printed = read_printout(tab)
  expect printed.size == wanted.size
  expect printed.sorted() == wanted.sorted()

  if closing_of(sheet) is :booked(booking) { expect_schedule_in_full(tab, sheet, booking) }

  // Nothing is cut short in its cell, and nothing is so wide that the browser would shrink the
  // page.
  expect not tab.overflows_horizontally(css("[aria-labelledby$=sheet-heading] :is(td, th, td *)"))
  expect not tab.overflows_horizontally(css("html"))
}

test "all 420 usage figures and charges of 12 support departments and 24 teams are on the paper" {
  set_time_limit(120s)
  (stem, figure) = each(("No. ", Usage(1_000_0000)), ("W".repeat(28), Usage(max_usage)))
  sheet = office_of(12, 24, stem: stem, figure: figure)
  tab = open_tab("/")
  open_sheet(tab, sheet)
  expect tab.count(css("#results strong", text: "$150,000.00")) == 24
  expect_printed_in_full(tab, sheet)
  expect tab.texts(css("#schedule td")).count(it => it is "$4,166.66" | "$4,166.67") == 420
}

test "any sheet is printed in full, whatever its size, its figures, its names and its units" {
  set_time_limit(120s)
  seed = u64(each(0..8))
  var dice = random.new(seed)
  words = ["IT", "Personnel office ", "W".repeat(12), "W".repeat(90), "of the ".repeat(20)]
  drawn = if seed % 2 == 0 { large_sheet(seed) } else { random_sheet(seed) }
  sheet = sheet_of(drawn.departments.map(it => Department {
    ..it,
    name: "{words[dice.below(words.size)]}{it.name}",
    unit: words[dice.below(words.size)].trim(),
    code: words[it.cost % words.size].trim(),
  }))

  tab = open_tab("/")
  open_sheet(tab, sheet)
  expect_printed_in_full(tab, sheet)
}

test "the printed sheet is for paper alone, in type four fifths the size of the screen's" {
  name = css("[aria-labelledby$=sheet-heading] .department", text: "Computer support")
  tab = open_tab("/")
  on_screen = tab.bounding_box(name)
  tab.set_printing(true)
  expect tab.bounding_box(name).width > 0.79 * on_screen.width

  // A line of that type is 15.1 pixels high.
  for figure in tab.bounding_boxes(css(".usage:not(.own)")) { expect figure.height > 15.0 }
}

test "a printout has the latest change" {
  tab = open_tab("/")
  enter(tab, 2, 9, "12.5")
  tab.set_printing(true)
  expect read_printout(tab).has("Building staff / Packaging / 12.5")
}

test "the widest schedule is printed in full" {
  set_time_limit(120s)
  usage = List<Usage>.filled(35, 0) + [1]
  sheet = sheet_of(
    List.filled_by(35, at => support("S{at}", max_cost, usage)) + [team("Shop", cost: max_cost)]
  )
  tab = open_tab("/")
  open_sheet(tab, sheet)
  expect_printed_in_full(tab, sheet)
  expect read_printout(tab, panel: "#schedule").has("Total / Ends with / $35,999,999,999,999.64")
}

test "a printed schedule has its note on the tolerance" {
  set_time_limit(120s)
  tab = open_tab("/")
  open_sheet(tab, east_and_west())
  expect_printed_in_full(tab, east_and_west())
  expect tab.has_text(css("#schedule"), "less than 3 cents from exact")
}
