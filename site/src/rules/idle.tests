import ./csv_files { write_journal }
import ./helpers {
  booked, branching_sheet, closing_of, large_sheet, random_sheet, sheet_of, support, team,
}
import ./methods { Outcome, settle }
import ./sheet { Department, Sheet, max_departments }

fn outcome_of(departments: List<Department>) -> Outcome {
  settle(Network.of(sheet_of(departments)))
}

test "an idle department blocks nothing, even if it uses its own service, until it costs a cent" {
  own_use = each(0, 8)
  expect outcome_of([support("Snow", 0, [own_use]), team("Shop", cost: 5)]) is :settled(_)
  expect outcome_of([support("Snow", 1, [own_use]), team("Shop")]) == :blocked([:no_users(0)])
}

test "an idle department that a cost reaches is stuck, however little of it gets there" {
  snow = support("Snow", 0, [])
  expect outcome_of([snow, support("Power", 1, [1, 0, 999_999]), team("Shop")])
    == :blocked([:no_users(0)])
  expect outcome_of([
    snow,
    support("Salt", 0, [1]),
    support("Power", 1, [0, 1, 0, 1]),
    team("Shop"),
  ]) == :blocked([:no_users(0), :feeder(1)])
}

test "a service that costs nothing may have an idle user, or only that one" {
  sheet = sheet_of([
    support("Snow", 0, []),
    support("Salt", 0, [1, 0, 0, each(0, 1)]),
    support("Power", 7, [0, 0, 0, 1]),
    team("Shop"),
  ])
  expect booked(sheet).charges == [[0, 0, 0, 0], [0, 0, 0, 0], [0, 0, 0, 7], [0, 0, 0, 0]]
}

test "a closed circle is named without the idle department beside it" {
  cost = each(0, 1)
  expect outcome_of([
    support("Snow", 0, []),
    support("A", cost, [0, 0, 1]),
    support("B", 0, [0, 1]),
  ]) == :blocked([:circle([1, 2])])
}

test "a sheet whose support departments are all idle still has a schedule" {
  expect booked(sheet_of([support("Snow", 0, [8]), team("Shop", cost: 5)])).charges
    == [[0, 0], [0, 0]]
}

fn with_empty_row(sheet: Sheet, at: Int) -> Sheet {
  var departments = copy sheet.departments
  for edit department in departments { department.usage.insert(at, 0) }

  departments.insert(at, support("New", 0, []))
  sheet_of(departments)
}

// Every part of every charge by both methods, and then every booked amount, among these
// departments.
fn amounts(sheet: Sheet, among: [Int]) -> List<Int> {
  :settled(charges) = settle(Network.of(sheet)) else return []
  var all = List<Int>()
  for method in [charges.reciprocal, charges.direct] {
    all.append(among.flat_map(user => among.map(source => method.part_of(user, source))))
  }

  :booked(booking) = closing_of(sheet) else return all
  all + among.flat_map(from => among.map(to => booking.charges[from][to])) + [booking.tolerance]
}

fn expect_unchanged_by_empty_row(sheet: Sheet, at: Int) {
  if sheet.positions_of(:support).is_empty() { return }
  larger = with_empty_row(sheet, at)
  everyone = List.filled_by(sheet.size(), it => it)
  expect amounts(larger, everyone.map(it => if it < at { it } else { it + 1 }))
    == amounts(sheet, everyone)
  :booked(booking) = closing_of(sheet) else return
  expect write_journal(larger, booked(larger)) == write_journal(sheet, booking)
}

test "an empty support row moves no cent, wherever it goes" (seed: u64) {
  set_time_limit(120s)
  sheet = if seed % 2 == 0 { random_sheet(seed) } else { branching_sheet(seed) }
  for at in 0..=sheet.size() { expect_unchanged_by_empty_row(sheet, at) }
}

test "nor when every odd cent is a tie" {
  set_time_limit(120s)
  (supports, teams) = (each(1..=5), each(2, 3, 7))
  shared =
    List.filled_by(supports, at => support("S{at}", 100_00, List.filled(supports + teams, 1)))
  sheet = sheet_of(shared + List.filled_by(teams, at => team("T{at}")))
  for at in 0..=sheet.size() { expect_unchanged_by_empty_row(sheet, at) }
}

test "nor in a large sheet" {
  set_time_limit(120s)
  sheet = large_sheet(u64(each(0..30)))
  if sheet.size() < max_departments { expect_unchanged_by_empty_row(sheet, sheet.size() / 2) }
}
