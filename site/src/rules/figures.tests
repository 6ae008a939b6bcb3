import ./helpers { dashes }

test "a cost is read as a controller would type it" {
  expect read_cost("1200") == 120_000
  expect read_cost(" $ 1,200.5 ") == 120_050
  expect read_cost(".07") == 7
  expect read_cost("3.") == 300
  expect read_cost("3.1000") == 310
  expect read_cost("  ") == 0
  expect read_cost("999,999,999,999.99") == max_cost
}

test "a cost that would have to be guessed at, rounded or cut is refused" {
  text =
    each("1,5", "0,500", "1.234,50", "12,34,567", ",100", "1.005", "1.2.3", "1 200", "1e3", "1.é")
  expect read_cost(text) is none
}

test "a cost has to be a number in range" {
  text = each("-5", "(5)", "+5", "$", ".", "ten", "1,000,000,000,000", "99999999999999999999999")
  expect read_cost(text) is none
}

test "usage has up to four decimals" {
  expect read_usage("37.5") == 375_000
  expect read_usage("0.0001") == 1
  expect read_usage("") == 0
  expect read_usage(each("0.00001", "-1", "$5", "1,000,000,000,000")) is none
}

test "a lone dash is a blank, and a dash with anything else is refused" {
  for dash in dashes {
    expect read_cost(dash) == 0 and read_usage(dash) == 0
    for text in ["{dash}5", "5{dash}", "{dash}{dash}", "$${dash}", "({dash})", "{dash}%"] {
      expect read_cost(text) is none and read_usage(text) is none
    }
  }
}

test "what is shown reads back as the same figure" (cost: Cost, usage: Usage) {
  expect read_cost(money(cost)) == cost
  expect read_usage(quantity(usage)) == usage
}

test "no text makes a reader panic" (text: Text) {
  _ = read_cost(text)
  _ = read_usage(text)
}

test "figures are written with commas and no spare decimals" {
  expect money(123_456_705) == "$1,234,567.05"
  expect fine_money(Rate { digits: 110_805, decimals: 4 }) == "$11.0805"
  expect [5, -5, 0].map(signed_money) == ["+$0.05", "−$0.05", "$0.00"]
  expect [12_000_000, 375_000, 1, 0].map(quantity) == ["1,200", "37.5", "0.0001", "0"]
}

test "a share is never rounded to nothing or to everything" {
  expect [0, 1, 7_500, 20_000, 29_999, 30_000].map(part => percent(part, 30_000))
    == ["0%", "<0.1%", "25%", "66.7%", ">99.9%", "100%"]
  expect percent(0, 0) == "0%"
}
