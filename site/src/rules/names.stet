// What makes two names the same, in a sheet or in a file's headings.
import unicode

// Names are the same if their keys are, so capitals don't make another name.
fn key_of(name: Str) -> Text { unicode.name_key(name) }

pub fn names_match(one: Str, other: Str) -> Bool { key_of(one) == key_of(other) }

// The first name that's the same as an earlier one.
pub fn first_repeat(names: [Text]) -> Text? {
  var seen = Set<Text>()
  for name in names {
    name_key = key_of(name)
    if seen.has(name_key) { return name }
    seen.add(name_key)
  }

  none
}

expect first_repeat(["IT", "HR", "Shop"]) is none
expect first_repeat(["IT", "HR", "hr", "it"]) == "hr"
