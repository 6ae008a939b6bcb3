// The two ways of charging, and the three rules of the brief, which are claimed here.
import ./allocation { Allocation, allocate }
import ./dead_ends { DeadEnd, has_no_way_out, is_closed }
import ./figures { Usage, max_usage }
import ./idle { is_at_rest, is_costless }
import ./network { Network }
import ./shares { has_no_trap, has_no_users, is_square }
import ./sheet { Refusal, Sheet, has_one_service_doubled }

part proofs/methods

// Both allocations, of which `reciprocal` is the final one.
pub data Charges { reciprocal: Allocation, direct: Allocation }

// Each method passes on the network's own costs: one by all of its usage, and one by the teams'
// alone.
pub spec fn Charges.are_for(self, network: Network) -> Bool {
  @reciprocal.splits.map(split => split.cost) == network.costs
    and @direct.splits.map(split => split.cost) == network.costs
    and @reciprocal.follows(network.usage)
    and @direct.follows(direct_usage(network))
    and @are_borne_by_teams(network)
}

// The final method leaves not a cent with a support department, though an idle one has no users.
pub spec fn Charges.are_borne_by_teams(self, network: Network) -> Bool {
  every at in 0..network.size() {
    @reciprocal.bearers.has(at) == (network.is_team(at) or network.is_idle(at))
      and (network.is_team(at) or @reciprocal.charge_of(at) == 0)
  }
}

pub spec fn direct_usage(network: Network) -> [[Usage]] {
  network.usage.map(row => range_list(0, row.size)
    .map(user => if network.kinds[user] == :support { Usage(0) } else { row[user] }))
}

pub type Outcome = settled(Charges) | blocked(List<DeadEnd>)

pub fn Outcome.is_stuck(self, department: Int) -> Bool {
  self is :blocked(all) and all.any(dead_end => dead_end.departments().has(department))
}

pub fn settle(network: Network) -> Outcome {
  // The final charges add up to the original costs to the cent.
  claim if result is :settled(charges) {
    charges.reciprocal.charges.sum() == network.costs.sum()
      and charges.direct.charges.sum() == network.costs.sum()
  }

  // Each cost is shared out as the usage says. fairness.stet spells out what that means for a team.
  claim if result is :settled(charges) { charges.are_for(network) }

  // The revenue teams bear it all, and nothing is left with a support department.
  claim if result is :settled(charges) { charges.are_borne_by_teams(network) }

  // The result is blocked just when some group of support departments serves nobody outside itself.
  // That may be a circle, or one department that serves nobody, unless it's idle and no cost
  // reaches it.
  claim (result is :blocked(_))
    == any group: List<Bool> { is_closed(network, group) and group.has(true) }

  // Each of them is named once, and nobody else is.
  claim if result is :blocked(all) {
    every at in 0..network.size() {
      all.count(dead_end => dead_end.named().has(at))
        == if has_no_way_out(network, at) { 1 } else { 0 }
    }
  }

  // Those that are said to serve only one another do, and so on for the other dead ends.
  claim if result is :blocked(all) {
    every dead_end in all { dead_end.is_true_of(network) }
  }

  // The grid marks the same ones.
  claim every at in 0..network.size() { result.is_stuck(at) == has_no_way_out(network, at) }

  // It always ends, and only the solver can give up.
  claim never panics except [equations.zero_pivot, equations.wrong_answer, "deep recursion"]
  claim terminates

  is_stuck = dead_ends.stuck(network)
  if is_stuck.has(true) { return :blocked(dead_ends.explain(network, is_stuck)) }

  proof every_cost_gets_out(network)
  reciprocal = allocate(network.costs, network.usage)
  prove every at in 0..network.size() {
    if is_at_rest(network, at) { reciprocal.charge_of(at) == 0 }
  } by {
    nothing_is_left_at_rest(network, reciprocal, at)
  }

  :settled(Charges { reciprocal, direct: allocate(network.costs, usage_by_teams(network)) })
}

// The direct method ignores what support departments use. One that serves no team directly is then
// left with no users, and keeps its own cost.
fn usage_by_teams(network: Network) -> List<List<Usage>> {
  claim result == direct_usage(network)
  claim is_square(result) and has_no_trap(result)

  network.usage.map(row => List.filled_by(row.size, user => if network.is_team(user) {
    row[user]
  } else {
    0
  }))
}

// An idle department that uses no service is never named, or marked as stuck.
pub proof fn being_idle_is_no_dead_end(network: Network, at: Int) {
  require 0 <= at < network.size() and network.is_idle(at)
  require every provider in 0..network.size() { not network.serves(provider, at) }
  claim if settle(network) returns outcome { not outcome.is_stuck(at) }

  prove is_costless(network, List.filled_by(network.size(), other => other == at))
}

// A cent with nowhere to go is never passed over.
pub proof fn a_cost_with_no_users_is_stuck(network: Network, at: Int) {
  require 0 <= at < network.size() and not network.is_team(at)
  require network.costs[at] > 0 and has_no_users(network.usage[at])
  claim if settle(network) returns outcome { outcome.is_stuck(at) }

  prove is_closed(network, List.filled_by(network.size(), other => other == at))
}

// Nor is a closed circle, whatever it costs.
pub proof fn a_closed_circle_is_stuck(network: Network, circle: [Bool], at: Int) {
  require shares.is_trap(network.usage, circle) and circle.get(at) == true
  claim if settle(network) returns outcome { outcome.is_stuck(at) }
}

// Doubling every usage figure for one service changes nobody's charge, nor any part of one.
pub proof fn doubling_changes_nothing(before: Sheet, after: Sheet, service: Int) {
  require 0 <= service < before.size() and has_one_service_doubled(after, before, service)
  claim settle(Network.of(after)) == settle(Network.of(before))

  network.doubling_keeps_the_network(before, after, service)
}

// What Double row does. It then says that no charge has changed, and this is why it can.
pub fn double_service(edit sheet: Sheet, service: Size) fails Refusal {
  require service < sheet.size()
  claim fails == (old sheet).departments[service].usage.any(figure => 2 * figure > max_usage)
  claim if fails { identical(sheet, old sheet) }
  claim if succeeds { has_one_service_doubled(sheet, old sheet, service) }
  claim settle(Network.of(sheet)) == settle(Network.of(old sheet))

  sheet.double_usage(service)
  proof doubling_changes_nothing(old sheet, sheet, service)
}
