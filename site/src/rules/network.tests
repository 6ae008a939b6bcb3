import ./helpers { random_sheet, sheet_of, support, team }

test "each row is in lowest terms, without the department's use of itself" {
  sheet = sheet_of([support("IT", 5, [7, 20, 30]), support("HR", 6, []), team("Shop")])
  expect Network.of(sheet).usage == [[0, 2, 3], [0, 0, 0], [0, 0, 0]]
}

test "doubling a service leaves the network as it was" (seed: u64) {
  sheet = random_sheet(seed)
  for service in 0..sheet.size() {
    var doubled = copy sheet
    doubled.double_usage(service)
    expect Network.of(doubled) == Network.of(sheet)
  }
}
