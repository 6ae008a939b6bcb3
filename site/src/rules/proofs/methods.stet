part of methods

proof fn every_cost_gets_out(network: Network) {
  require every group: List<Bool> {
    if is_closed(network, group) { not group.has(true) }
  }

  claim has_no_trap(network.usage)

  // A support department with no users would be a closed group by itself.
  claim every at in 0..network.size() {
    has_no_users(network.usage[at]) == network.is_team(at)
  } by {
    prove not is_closed(network, List.filled_by(network.size(), other => other == at))
  }
}
