part of methods

proof fn every_cost_gets_out(network: Network) {
  require every group: List<Bool> {
    if is_closed(network, group) { not group.has(true) }
  }

  claim has_no_trap(network.usage)

  // A support department with no users would be a closed group by itself, unless it's at rest.
  claim every at in 0..network.size() {
    has_no_users(network.usage[at]) == (network.is_team(at) or is_at_rest(network, at))
  } by {
    prove not is_closed(network, List.filled_by(network.size(), other => other == at))
  }
}

proof fn nothing_is_left_at_rest(network: Network, final: Allocation, department: Int) {
  require final.follows(network.usage) and final.splits.map(split => split.cost) == network.costs
  require is_at_rest(network, department)
  claim final.charge_of(department) == 0

  prove every group: List<Bool> {
    if is_costless(network, group) and group.get(department) == true {
      final.charge_of(department) == 0
    }
  } by {
    costless_group_bears_nothing(network, final, group, department)
  }
}

proof fn costless_group_bears_nothing(
  network: Network,
  final: Allocation,
  group: [Bool],
  member: Int,
) {
  require final.follows(network.usage) and final.splits.map(split => split.cost) == network.costs
  require is_costless(network, group) and group.get(member) == true
  claim final.charge_of(member) == 0

  if final.bearers.find(member) is some(at) {
    shares.outsiders_have_no_share(
      network.usage,
      member,
      final.shares_at(at),
      final.splits[0].whole.value(),
      group,
    )
    prove every source, it in final.splits { it.parts[at] == 0 }
  }
}
