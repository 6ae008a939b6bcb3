// Finds the idle departments that can be left as they are. One that's charged for a service can't,
// since it has nobody to pass the charge on to, and the teams have to bear every cost.
import ./network { Network }
import ./reach { is_within }

// Nobody in the group has a cost, or uses a service from outside it.
pub spec fn is_costless(network: Network, group: [Bool]) -> Bool {
  group.size == network.size() and every member in 0..group.size {
    if group[member] {
      network.costs[member] == 0 and every provider in 0..group.size {
        if network.serves(provider, member) { group[provider] }
      }
    }
  }
}

// The department is idle, and no cost reaches it.
pub spec fn is_at_rest(network: Network, department: Int) -> Bool {
  opaque

  0 <= department < network.size() and network.is_idle(department) and any group: List<Bool> {
    is_costless(network, group) and group.get(department) == true
  }
}

pub proof fn only_the_idle_rest(network: Network, department: Int) {
  about is_at_rest(network, department)

  require is_at_rest(network, department)

  claim 0 <= department < network.size() and network.is_idle(department)
}

pub fn at_rest(network: Network) -> List<Bool> {
  claim result.size == network.size()
  claim every at in 0..network.size() { result[at] == is_at_rest(network, at) }
  claim never panics
  claim terminates

  is_free = costless(network)
  List.filled_by(network.size(), at => is_free[at] and network.is_idle(at))
}

// Flags the members of the largest costless group, which holds every other.
fn costless(network: Network) -> List<Bool> {
  claim is_costless(network, result)
  claim every group: List<Bool> {
    if is_costless(network, group) { is_within(group, result) }
  }

  claim never panics
  claim terminates

  var is_free = network.costs.map(cost => cost == 0)
  loop {
    invariant every at in 0..is_free.size {
      if is_free[at] { network.costs[at] == 0 }
    }

    // A member of a costless group is never dropped, since all who serve it are still flagged.
    invariant every group: List<Bool> {
      if is_costless(network, group) { is_within(group, is_free) }
    }

    decreases is_free.count(it => it)

    charged = one_served_from_outside(network, is_free) else return is_free
    is_free[charged] = false
  }
}

fn one_served_from_outside(network: Network, group: [Bool]) -> Int? {
  for member in 0..group.size {
    for provider in 0..group.size {
      if group[member] and network.serves(provider, member) and not group[provider] {
        return member
      }
    }
  }

  none
}
