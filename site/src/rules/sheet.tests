import random
import ./helpers { dashes, mill, sheet_of, support, team }

fn office() -> Sheet {
  sheet_of([support("IT", 100, [1, 2, 3]), support("HR", 200, [4, 5, 6]), team("Team 2", 50)])
}

fn usage_table(sheet: Sheet) -> List<List<Usage>> { sheet.departments.map(it => it.usage) }

test "a new support department goes before the teams, and every figure stays with its user" {
  var sheet = office()
  expect sheet.add(:support) == 2
  expect sheet.departments[2].name == "Support 3"
  expect usage_table(sheet) == [[1, 2, 0, 3], [4, 5, 0, 6], [0, 0, 0, 0], [0, 0, 0, 0]]
}

test "a new team goes last, and skips a name that's taken" {
  var sheet = office()
  expect sheet.add(:revenue) == 3
  expect sheet.departments[3].name == "Team 3"
}

test "a department's column is removed with its row" {
  var sheet = office()
  sheet.remove(1)
  expect usage_table(sheet) == [[1, 3], [0, 0]]
  expect sheet.total_cost() == 150
}

test "a full sheet takes no more" {
  var sheet = sheet_of([])
  for _ in 0..36 { _ = sheet.add(:support) }

  expect sheet.add(:revenue) fails Refusal.too_many
}

test "names have to differ by more than their capitals" {
  expect Sheet("", [support("IT", 0, [0, 0]), support("it", 0, [0, 0])]) fails Refusal.same_name(
    "it"
  )
}

test "nobody is charged for their own service, or for a revenue team's" {
  sheet = sheet_of([support("IT", 0, [7, 2]), Department { ..team("Shop"), usage: [5, 5] }])
  expect sheet.charged_row(0) == [0, 2] and sheet.charged_row(1) == [0, 0]
}

test "doubling changes one row, or nothing if a figure would be too large" {
  var sheet = office()
  sheet.double_usage(1)
  expect usage_table(sheet) == [[1, 2, 3], [8, 10, 12], [0, 0, 0]]

  var full = sheet_of([support("IT", 0, [1, max_usage]), team("Shop")])
  expect full.double_usage(0) fails Refusal.too_large
  expect full.departments[0].usage == [1, max_usage]
}

test "a dash that's typed for a team's unit does just what a blank does" (was: Kind) {
  before = Department { name: "IT", kind: was, unit: "hours", usage: [3] }
  blank = Department { ..before, kind: :revenue, unit: "" }
  for unit in dashes {
    expect before.edited_to(Department { ..blank, unit }) == before.edited_to(blank)
    expect before.edited_to(Department { ..before, kind: :support, unit }).unit == unit
  }
}

test "a code stays with its department through every edit" (was: Kind, kind: Kind) {
  var sheet = office()
  sheet = sheet.with_edits([("HR", Department { ..sheet.departments[1], kind: was })])
  sheet.set_code(1, "0420")
  sheet = sheet.with_edits([("HR", Department { name: "People", kind, cost: 7, usage: [0, 0, 0] })])
  sheet.double_usage(1)
  _ = sheet.add(:support)
  sheet.remove(0)
  expect sheet.departments.filter_map(it => if it.code.is_empty() {
    none
  } else {
    some("{it.name} {it.code}")
  }) == ["People 0420"]
}

test "whatever names are pasted, none gets the code of another that's still there" (seed: u64) {
  var dice = random.new(seed)
  var names: List<Text> = ["Power", "REPAIRS", "Mill", "shop", "Works", "Yard"]
  dice.shuffle(edit names)
  before = mill()
  after = before.with_edits(List.filled_by(4, at => {
    (before.name_of(at), Department { ..before.departments[at], name: names[at], code: "" })
  }))

  for was in before.departments {
    holders = after.departments.filter(it => it.code == was.code).map(it => "{it.name}")
    kept = names[..4].filter(name => name.lower_ascii() == was.name.lower_ascii())
    expect if kept.is_empty() { holders.all(it => it is "Works" | "Yard") } else { holders == kept }
  }
}

test "a sheet that was saved before there were codes opens with none" {
  it = `{"name":"IT","kind":"support","cost":100,"unit":"","usage":[0,3]}`
  shop = `{"name":"Shop","kind":"revenue","cost":50,"unit":"","usage":[0,0]}`
  expect read_saved("\{\"title\":\"Test\",\"departments\":[{it},{shop}]}")
    == sheet_of([support("IT", 100, [0, 3]), team("Shop", 50)])
}
