// The figures that these tests expect were worked out apart from this program, in exact fractions.
import test_tabs { css, open_tab, role }
import ./rules/helpers { sheet_of, support, team, thin_chain }
import ./steps { enter, open_sheet, paste, rows }

with test_tabs

test "each team's final charge is beside the direct method's" {
  tab = open_tab("/")
  expect tab.texts(css("#results th"))
    == ["Select a team", "Final charge", "Direct method", "Difference"]
  expect rows(tab, "#results") == [
    "Books | $429,103.22 | $427,000.00 | +$2,103.22",
    // This is 383,677.0256. Rounding all three up would add a cent, and its fraction is the least.
    "Magazines | $383,677.02 | $401,000.00 | −$17,322.98",
    "Packaging | $356,219.76 | $341,000.00 | +$15,219.76",
    "Total | $1,169,000.00 | $1,169,000.00 | $0.00",
  ]
  expect tab.is_visible("Adds up to the original costs of $1,169,000.00, to the cent.")
}

test "a cost that the direct method can't pass on gets a line of its own" {
  tab = open_tab("/")
  paste(tab, 0, 7, "0\t0\t0")
  expect rows(tab, "#results")[3..] == [
    "Left with Computer support | $0.00 | $180,000.00 | −$180,000.00",
    "Total | $1,169,000.00 | $1,169,000.00 | $0.00",
  ]
  expect tab.has_text(css("#results"), "serves no team directly")
}

test "departments that serve only one another are named, and block the result until one has a way out" {
  tab = open_tab("/")
  paste(tab, 0, 6, "0\t0\t0\t0\n0\t0\t0\t0")
  expect tab.texts(css("#blocked li"))
    == ["Computer support and Personnel office serve only one another."]
  expect tab.texts(css("#sheet .stuck .department")) == ["Computer support", "Personnel office"]
  expect tab.count(css("#results")) == 0

  // Books now gets both their costs, and half of Building staff's.
  enter(tab, 1, 7, "1")
  expect tab.count(css("#blocked, .stuck")) == 0
  expect rows(tab, "#results")[0] == "Books | $656,000.00 | $446,000.00 | +$210,000.00"
}

test "a circle of three, a department that serves nobody and those that feed it are all named" {
  tab = open_tab("/")
  paste(tab, 0, 7, "0\t0\t0\n0\t0\t0\n0\t0\t0")
  expect tab.texts(css("#blocked li"))
    == ["Computer support, Personnel office and Building staff serve only one another."]
  paste(tab, 2, 4, "0\t0")
  expect tab.texts(css("#blocked li")) == [
    "Building staff serves no other department.",
    "Computer support serves only departments that are stuck.",
    "Personnel office serves only departments that are stuck.",
  ]
}

test "two circles whose rows are mixed are each named apart, and marked in the grid" {
  tab = open_tab("/")
  open_sheet(tab, sheet_of([
    team("Shop"),
    support("A", 1, [0, 0, 0, 0, 1]),
    support("B", 1, [0, 0, 0, 0, 0, 1]),
    support("Free", 1, [1, 1, 1]),
    support("C", 1, [0, 1]),
    support("D", 1, [0, 0, 1]),
  ]))
  expect tab.texts(css("#blocked li"))
    == ["A and C serve only one another.", "B and D serve only one another."]
  expect tab.texts(css("#sheet .stuck .department")) == ["A", "B", "C", "D"]
}

test "every figure goes with the right name when teams and support departments alternate" {
  // IT = 700 + HR / 4 and HR = 140 + 70 + IT / 2, which makes them 860 and 640. North bears 4/7 of
  // each dollar of IT's, and 1/7 of each of HR's or Legal's.
  tab = open_tab("/")
  open_sheet(tab, sheet_of([
    team("North", cost: 1_00),
    support("IT", 700_00, [10_000, 0, 0, 0, 10_000]),
    support("Legal", 70_00, [0, 0, 0, 0, 10_000]),
    team("South", cost: 2_00),
    support("HR", 140_00, [0, 10_000, 0, 30_000]),
  ]))
  expect rows(tab, "#results") == [
    "North | $431.00 | $701.00 | −$270.00",
    "South | $482.00 | $142.00 | +$340.00",
    "Left with Legal | $0.00 | $70.00 | −$70.00",
    "Total | $913.00 | $913.00 | $0.00",
  ]
  expect tab.is_visible("Adds up to the original costs of $913.00, to the cent.")
  tab.click(role(:button, "South"))
  expect rows(tab, "#breakdown") == [
    "IT 42.9% of its cost | $300.00 | $0.00 | +$300.00",
    "Legal 85.7% of its cost | $60.00 | $0.00 | +$60.00",
    "HR 85.7% of its cost | $120.00 | $140.00 | −$20.00",
    "South its own cost | $2.00 | $2.00 | $0.00",
    "Total | $482.00 | $142.00 | +$340.00",
  ]
  expect tab.is_visible("It's charged $480.00 for support, on top of its own cost.")
  expect tab.texts(css("#flow .name")) == ["IT", "Legal", "HR", "North", "South"]
  expect tab.texts(css("#flow .amount")) == ["$700.00", "$70.00", "$140.00", "$430.00", "$480.00"]
  expect tab.texts(css("#working strong")) == ["$860.00", "$70.00", "$640.00"]
}

test "a team's charge is broken down by source" {
  tab = open_tab("/")
  tab.click(role(:button, "Packaging"))
  expect tab.is_visible("It's charged $158,219.76 for support, on top of its own cost.")
  expect rows(tab, "#breakdown") == [
    "Computer support 24.1% of its cost | $43,451.72 | $15,000.00 | +$28,451.72",
    "Personnel office 47.3% of its cost | $45,389.57 | $48,000.00 | −$2,610.43",
    "Building staff 49.6% of its cost | $69,378.47 | $80,000.00 | −$10,621.53",
    "Packaging its own cost | $198,000.00 | $198,000.00 | $0.00",
    "Total | $356,219.76 | $341,000.00 | +$15,219.76",
  ]
}

test "a team's bar has a piece for each source, to the scale of the largest charge" {
  tab = open_tab("/")
  full = tab.bounding_boxes(css("#results .bar"))[0].width
  pieces = tab.bounding_boxes(css("#results .bar span"))
  expect pieces.size == 12

  // These are Magazines' sources, in thousands. Books has the largest charge.
  for at, amount in [87.5, 20.6, 30.6, 245.0] {
    expect (pieces[4 + at].width - full * amount / 429.1).abs() < 0.5
  }
}

test "the working has each department's equation, full cost and rate" {
  tab = open_tab("/")
  expect tab.texts(css("#working .department + .detail")) == [
    "= $180,000.00 + 10% of Personnel office + 20% of Building staff",
    "= $96,000.00 + 30% of Computer support + 10% of Building staff",
    "= $140,000.00 + 10% of Computer support + 30% of Personnel office",
  ]
  expect tab.texts(css("#working strong")) == ["$243,462.82", "$191,209.77", "$221,709.21"]
  expect tab.texts(css("#working td:last-child"))
    == ["$121.7314 × 2,000 hours", "$1,912.0977 × 100 desks", "$11.0855 × 20,000 sq ft"]
}

test "a small rate has four significant digits" {
  (dollars, units, shown) = each(
    (7_400, 50_000_000, "$0.0001480 × 50,000,000"),
    (100_000, 5_000_000_000, "$0.00002000 × 5,000,000,000"),
    (1, 30, "$0.03333 × 30"),
    (1_000, 8_000, "$0.1250 × 8,000"),
    (0, 10, "$0.0000 × 10"),
  )
  tab = open_tab("/")
  open_sheet(tab, sheet_of([support("IT", dollars * 100, [0, units * 10_000]), team("Shop")]))
  expect tab.texts(css("#working td:last-child")) == [shown]
}

test "a rate with hundreds of decimals is shown whole, inside its panel" {
  set_time_limit(120s)
  tab = open_tab("/")
  tab.resize(each(1280, 390), 800)
  open_sheet(tab, thin_chain(12))
  expect tab.texts(css("#working td:last-child"))[11] == "$0.{"0".repeat(173)}1000 × 0.0001"
  expect not tab.overflows_horizontally(css("#working, #working div"))
}

test "a circle with the thinnest way out still has exact charges" {
  tab = open_tab("/")
  paste(tab, 0, 4, "0\t1\t0\t0\t0\t0\n999,999,999,999\t0\t0\t0.0001\t0\t0")
  expect rows(tab, "#results")[0] == "Books | $656,000.00 | $446,000.00 | +$210,000.00"
  expect tab.texts(css("#working strong"))
    == ["too large to show", "too large to show", "$140,000.00"]
}
