// Costs and usage figures, as people type them and as the page shows them. Both are kept as whole
// numbers, so that nothing is rounded on the way in.
import unicode

// $999,999,999,999.99.
pub const max_cost = 99_999_999_999_999

// 999,999,999,999.9999 hours, desks or whatever the service is measured in.
pub const max_usage = 9_999_999_999_999_999

const cost_places = 2
const usage_places = 4

// One hour, desk or square foot.
pub const usage_unit = 10_000

// An amount of money, in cents.
pub type Cost = Int where 0 <= it <= max_cost

// How much of a service was used, in ten-thousandths of its unit.
pub type Usage = Int where 0 <= it <= max_usage

// A spreadsheet in accounting format shows zero as a dash, as in " $ - ", so that's a blank too.
pub fn is_nothing(text: Str) -> Bool {
  text.is_blank() or unicode.trim(text.replace_first("$", "")) is "-" | "–" | "—"
}

// Reads an amount such as "1200" or "$1,200.50". A blank is zero.
pub fn read_cost(text: Str) -> Cost? {
  if is_nothing(text) { return 0 }
  number = text.trim().strip_prefix("$") else text
  Cost.of(try read_number(number.trim(), cost_places))
}

// Reads a figure such as "1,200" or "37.5". A blank is zero.
pub fn read_usage(text: Str) -> Usage? {
  if is_nothing(text) { return 0 }
  Usage.of(try read_number(text.trim(), usage_places))
}

// Reads a number as a count of its last decimal place. One that would need rounding is refused.
fn read_number(text: Str, places: Size) -> Int? {
  (whole, after_point) = text.cut('.')
  decimals = after_point else ""
  if whole.is_empty() and decimals.is_empty() { return none }
  if not has_regular_commas(whole) { return none }

  kept = decimals.first_bytes(places)
  if decimals.bytes[kept.size..].any(digit => digit != '0') { return none }
  "{whole.replace(",", "")}{kept}{"0".repeat(places - kept.size)}".parse_digits(10)
}

// A comma has to mark thousands. Otherwise "1,5", meant as one and a half, would be read as 15.
fn has_regular_commas(whole: Str) -> Bool {
  (first, some(rest)) = whole.cut(',') else return true
  1 <= first.size <= 3
    and not first.starts_with("0")
    and rest.split(',').list().all(group => group.size == 3)
}

// Writes cents as "$1,200.50".
pub fn money(cents: Int) -> Text {
  require cents >= 0

  "${(cents / 100).with_commas()}.{(cents % 100).zero_pad(2)}"
}

// An amount of dollars, as a count of its last decimal place. There may be hundreds of decimals.
pub data Rate { digits: Int, decimals: Int }

// Writes a rate as "$1,912.0977" or "$0.0001480".
pub fn fine_money(rate: Rate) -> Text {
  require rate.digits >= 0

  digits = rate.digits.zero_pad(rate.decimals + 1)
  dollars = digits.first_bytes(digits.size - rate.decimals)
  "${dollars.with_commas()}.{digits.last_bytes(rate.decimals)}"
}

// Writes a difference as "+$5.00", "−$5.00" or "$0.00".
pub fn signed_money(cents: Int) -> Text {
  sign = if cents > 0 { "+" } else if cents < 0 { "−" } else { "" }
  "{sign}{money(cents.abs())}"
}

// Writes usage as "1,200" or "37.5".
pub fn quantity(usage: Int) -> Text {
  require usage >= 0

  whole = (usage / usage_unit).with_commas()
  var decimals = (usage % usage_unit).zero_pad(usage_places)
  while decimals.ends_with("0") { decimals.truncate(decimals.size - 1) }

  if decimals.is_empty() { whole } else { "{whole}.{decimals}" }
}

// Writes a share to a tenth of a percent. Only nothing is "0%", and only everything is "100%".
pub fn percent(part: Int, whole: Int) -> Text {
  require 0 <= part <= whole

  if part == 0 { return "0%" }
  tenths = Int((i128(part) * 2000 + whole) / (i128(whole) * 2))
  if tenths == 0 { return "<0.1%" }
  if tenths == 1000 and part < whole { return ">99.9%" }
  if tenths % 10 == 0 { "{tenths / 10}%" } else { "{tenths / 10}.{tenths % 10}%" }
}
