import ./helpers { out_of_season, random_sheet, sheet_of, support, tangled_sheet, team }
import ./sheet { Department, Sheet }

fn dead_ends_of(departments: List<Department>) -> List<DeadEnd> {
  network = Network.of(sheet_of(departments))
  explain(network, stuck(network))
}

test "a circle with one thin way out isn't stuck" {
  expect dead_ends_of([
    support("A", 1, [0, 9]),
    support("B", 1, [0, 0, 9]),
    support("C", 1, [999_999, 0, 0, 1]),
    team("Shop"),
  ]) == []
}

test "two circles are named apart, before the department that feeds them" {
  expect dead_ends_of([
    support("Feeder", 1, [0, 1, 1]),
    support("A", 1, [0, 0, 0, 1]),
    support("B", 0, [0, 0, 0, 0, 1]),
    support("C", 1, [0, 1]),
    support("D", 0, [0, 0, 1]),
    support("Free", 1, [1, 1, 0, 0, 0, 0, 1]),
    team("Shop"),
  ]) == [:circle([1, 3]), :circle([2, 4]), :feeder(0)]
}

test "a department that serves nobody, or only itself, has no users" {
  expect dead_ends_of([support("A", 1, []), support("B", 1, [0, 5]), team("Shop")])
    == [:no_users(0), :no_users(1)]
}

fn has_a_cost(network: Network, user: Int, steps: Int) -> Bool {
  if network.costs[user] > 0 { return true }
  steps > 0 and network.positions().any(from => {
    network.serves(from, user) and has_a_cost(network, from, steps - 1)
  })
}

// A path may end at a team, or where there's no cost to pass on and nobody to pass it to.
fn has_a_way_out(network: Network, from: Int, steps: Int) -> Bool {
  if network.is_team(from) { return true }
  if network.usage[from].sum() == 0 { return not has_a_cost(network, from, network.size() - 1) }
  steps > 0 and network.positions().any(user => {
    network.serves(from, user) and has_a_way_out(network, user, steps - 1)
  })
}

test "each department with no way out is named once, and no other is" (seed: u64, is_quiet: Bool) {
  sheet = random_sheet(seed)
  network = Network.of(if is_quiet { out_of_season(sheet, seed) } else { sheet })
  named = explain(network, stuck(network)).flat_map(dead_end => dead_end.departments())
  expect named.sorted()
    == network.positions().filter(at => not has_a_way_out(network, at, network.size() - 1))
}

// A slow model that makes no search. It joins chains of service through each department in turn.
fn model(sheet: Sheet) -> List<DeadEnd> {
  everyone = List.filled_by(sheet.size(), at => at)
  var leads =
    sheet.departments.map(it => it.usage.map(figure => it.kind == :support and figure > 0))
  for via in everyone {
    for from in everyone {
      for to in everyone {
        if leads[from][via] and leads[via][to] { leads[from][to] = true }
      }
    }
  }

  resting = sheet.positions_of(:support).filter(at => everyone.all(other => {
    (other == at or not leads[at][other])
      and (sheet.departments[other].cost == 0 or (other != at and not leads[other][at]))
  }))

  ends = sheet.positions_of(:revenue) + resting
  var causes = List<DeadEnd>(), feeders = List<DeadEnd>()
  for at in sheet.positions_of(:support) {
    if ends.any(to => to == at or leads[at][to]) { continue }
    mates = everyone.filter(to => to == at or (leads[at][to] and leads[to][at]))
    if everyone.any(to => leads[at][to] and not mates.has(to)) {
      feeders.push(:feeder(at))
    } else if mates.size == 1 {
      causes.push(:no_users(at))
    } else if not causes.has(:circle(mates)) {
      causes.push(:circle(mates))
    }
  }

  causes + feeders
}

test "each stuck department is in the same circle as in the model, or else a dead end alone" (
  seed: u64,
) {
  sheet = tangled_sheet(seed)
  for it in [out_of_season(sheet, seed), sheet] { expect dead_ends_of(it.departments) == model(it) }
}

test "tangled sheets often have several circles, and something that feeds them" {
  found = List.filled_by(40, seed => model(tangled_sheet(u64(seed))))
  expect found.count(
    all => all.count(it => it is :circle(_)) > 1 and all.any(it => it is :feeder(_))
  ) >= 5
}

test "a circle that drains into another is only a feeder" {
  expect dead_ends_of([
    support("A", 1, [0, 1]),
    support("B", 1, [1, 0, 1]),
    support("C", 1, [0, 0, 0, 1]),
    support("D", 1, [0, 0, 1]),
    team("Shop"),
  ]) == [:circle([2, 3]), :feeder(0), :feeder(1)]
}
