import ./helpers { random_sheet, sheet_of, support, team }
import ./sheet { Department }

fn dead_ends_of(departments: List<Department>) -> List<DeadEnd> {
  network = Network.of(sheet_of(departments))
  explain(network, stuck(network))
}

test "a circle with one thin way out isn't stuck" {
  expect dead_ends_of([
    support("A", 1, [0, 9]),
    support("B", 1, [0, 0, 9]),
    support("C", 1, [999_999, 0, 0, 1]),
    team("Shop"),
  ]) == []
}

test "two circles are named apart, before the department that feeds them" {
  expect dead_ends_of([
    support("Feeder", 1, [0, 1, 1]),
    support("A", 1, [0, 0, 0, 1]),
    support("B", 0, [0, 0, 0, 0, 1]),
    support("C", 1, [0, 1]),
    support("D", 0, [0, 0, 1]),
    support("Free", 1, [1, 1, 0, 0, 0, 0, 1]),
    team("Shop"),
  ]) == [:circle([1, 3]), :circle([2, 4]), :feeder(0)]
}

test "a department that serves nobody, or only itself, is idle" {
  expect dead_ends_of([support("A", 1, []), support("B", 1, [0, 5]), team("Shop")])
    == [:idle(0), :idle(1)]
}

fn reaches_a_team(network: Network, from: Int, steps: Int) -> Bool {
  if network.is_team(from) { return true }
  steps > 0 and network.positions().any(user => {
    network.serves(from, user) and reaches_a_team(network, user, steps - 1)
  })
}

test "each department with no path to a team is named once, and no other is" (seed: u64) {
  network = Network.of(random_sheet(seed))
  named = explain(network, stuck(network)).flat_map(dead_end => dead_end.departments())
  expect named.sorted()
    == network.positions().filter(at => not reaches_a_team(network, at, network.size() - 1))
}
