// Finds the support departments whose costs can never reach a revenue team.
import graph
import ./network { Network }

// Why costs are stuck. Each stuck department is in just one of these.
pub type DeadEnd =
  // These departments serve only one another.
  | circle(List<Int>)
  // This department serves nobody else.
  | idle(Int)
  // This department's costs all end up in a circle or an idle department.
  | feeder(Int)

// The group has only support departments, and none of them serves anyone outside it.
pub spec fn is_closed(network: Network, group: [Bool]) -> Bool {
  group.size == network.size() and every member in 0..group.size {
    if group[member] {
      not network.is_team(member) and every user in 0..group.size {
        if network.serves(member, user) { group[user] }
      }
    }
  }
}

// Flags the members of the largest closed group, which holds every other.
pub fn stuck(network: Network) -> List<Bool> {
  claim is_closed(network, result)
  claim every group: List<Bool> {
    if is_closed(network, group) { is_within(group, result) }
  }

  var is_stuck = List.filled_by(network.size(), at => not network.is_team(at))
  loop {
    invariant is_stuck.size == network.size()
    invariant every at in 0..is_stuck.size {
      if is_stuck[at] { not network.is_team(at) }
    }

    // A member of a closed group is never freed, since everyone that it serves is still flagged.
    invariant every group: List<Bool> {
      if is_closed(network, group) { is_within(group, is_stuck) }
    }

    freed = one_with_a_way_out(network, is_stuck) else return is_stuck
    is_stuck[freed] = false
  }
}

pub spec fn is_within(inner: [Bool], outer: [Bool]) -> Bool {
  inner.size == outer.size and every at in 0..inner.size {
    if inner[at] { outer[at] }
  }
}

fn one_with_a_way_out(network: Network, group: [Bool]) -> Int? {
  for member in 0..group.size {
    for user in 0..group.size {
      if group[member] and network.serves(member, user) and not group[user] { return member }
    }
  }

  none
}

// Sorts the stuck departments into dead ends. The causes come before the departments that only feed
// them.
pub fn explain(network: Network, is_stuck: [Bool]) -> List<DeadEnd> {
  everyone = network.positions()
  users = everyone.map(provider => everyone.filter(user => network.serves(provider, user)))
  services = graph.Graph.of_lists(users)

  // allow(slow-guard): The list that is checked has one item.
  reaches = everyone.map(at => services.reached([at]))

  var causes = List<DeadEnd>(), feeders = List<DeadEnd>()
  for department in everyone.filter(at => is_stuck[at]) {
    reached = everyone.filter(other => reaches[department][other])
    if reached.size == 1 {
      causes.push(:idle(department))
    } else if reached.any(other => not reaches[other][department]) {
      feeders.push(:feeder(department))
    } else if reached[0] == department {
      causes.push(:circle(reached))
    }
  }

  causes + feeders
}

pub fn DeadEnd.departments(self) -> List<Int> {
  match self {
    :circle(members) => members
    :idle(department) | :feeder(department) => [department]
  }
}
