import ../rules/figures { Cost, Usage }

test "a department comes back from its row unchanged" (kind: Kind, cost: Cost, usage: [Usage; 36]) {
  department = Department { name: "IT", kind, cost, unit: "hours", usage: usage.map(it => it) }
  expect SheetRow(0, department).department(36) == department
}

test "each usage field holds the figure for its own position" {
  usage: List<Usage> = List.filled_by(36, at => (at + 1) * 10_000)
  values = fields.values(SheetRow(0, Department { name: "IT", kind: :support, usage }))
  for at, field in usage_fields {
    expect values.first_where(value => value.name == field)?.text == "{at + 1}"
  }
}
