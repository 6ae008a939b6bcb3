// Finds the support departments whose costs can never reach a revenue team. An idle department that
// no cost reaches isn't one of them, and nor is anyone for serving it.
import ./idle { is_at_rest }
import ./network { Network }
import ./reach { is_within }

part proofs/dead_ends

// Why costs are stuck. Each stuck department is in just one of these.
pub type DeadEnd =
  // These departments serve only one another.
  | circle(List<Int>)
  // This department serves nobody else.
  | no_users(Int)
  // This department's costs all end up in a circle, or with one that has no users.
  | feeder(Int)

// The group has only support departments that aren't at rest, and none of them serves anyone
// outside it.
pub spec fn is_closed(network: Network, group: [Bool]) -> Bool {
  group.size == network.size() and every member in 0..group.size {
    if group[member] {
      not network.is_team(member)
        and not is_at_rest(network, member)
        and every user in 0..group.size {
          if network.serves(member, user) { group[user] }
        }
    }
  }
}

// The department is in a closed group, so its cost can never reach a team.
pub spec fn has_no_way_out(network: Network, department: Int) -> Bool {
  any group: List<Bool> { is_closed(network, group) and group.get(department) == true }
}

// No closed group has `from` without `to`. For a department with no way out, that means that some
// of its cost reaches `to`.
pub spec fn drains_into(network: Network, from: Int, to: Int) -> Bool {
  opaque

  every group: List<Bool> {
    if is_closed(network, group) and group.get(from) == true { group.get(to) == true }
  }
}

// What the page says of this dead end is true.
pub spec fn DeadEnd.is_true_of(self, network: Network) -> Bool {
  (every at in @named() { 0 <= at < network.size() and not network.is_team(at) }) and match self {
    // Nobody is listed twice, left out, or there with the members of some other circle.
    :circle(members) => members.size > 1
      and (every at in 1..members.size { members[at - 1] < members[at] })
      and every member in members {
        (every user in 0..network.size() {
          if network.serves(member, user) { members.has(user) }
        }) and every other in members { drains_into(network, member, other) }
      }
    :no_users(at) => every user in 0..network.size() {
      if network.serves(at, user) { user == at }
    }
    :feeder(at) => is_feeder(network, at) and every user in 0..network.size() {
      if network.serves(at, user) { has_no_way_out(network, user) }
    }
  }
}

// Some of its cost goes where it can't come back from, so it has users, and isn't in a closed
// circle.
pub spec fn is_feeder(network: Network, department: Int) -> Bool {
  any other in 0..network.size() {
    drains_into(network, department, other) and not drains_into(network, other, department)
  }
}

pub spec fn DeadEnd.named(self) -> [Int] {
  match self {
    :circle(members) => members
    :no_users(department) | :feeder(department) => [department]
  }
}

// Flags the members of the largest closed group, which holds every other.
pub fn stuck(network: Network) -> List<Bool> {
  claim is_closed(network, result)
  claim every group: List<Bool> {
    if is_closed(network, group) { is_within(group, result) }
  }

  claim never panics
  claim terminates

  is_resting = idle.at_rest(network)
  var is_stuck =
    List.filled_by(network.size(), at => not network.is_team(at) and not is_resting[at])
  loop {
    invariant is_stuck.size == network.size()
    invariant every at in 0..is_stuck.size {
      if is_stuck[at] { not network.is_team(at) and not is_resting[at] }
    }

    // A member of a closed group is never freed, since everyone that it serves is still flagged.
    invariant every group: List<Bool> {
      if is_closed(network, group) { is_within(group, is_stuck) }
    }

    decreases is_stuck.count(it => it)

    freed = one_with_a_way_out(network, is_stuck) else return is_stuck
    is_stuck[freed] = false
  }
}

fn one_with_a_way_out(network: Network, group: [Bool]) -> Int? {
  for member in 0..group.size {
    for user in 0..group.size {
      if group[member] and network.serves(member, user) and not group[user] { return member }
    }
  }

  none
}

// Sorts the stuck departments into dead ends. The causes come before the departments that only feed
// them.
pub fn explain(network: Network, is_stuck: [Bool]) -> List<DeadEnd> {
  proved require is_closed(network, is_stuck)
  claim every dead_end in result { dead_end.is_true_of(network) }
  claim every at in 0..network.size() {
    result.count(dead_end => dead_end.named().has(at)) == if is_stuck[at] { 1 } else { 0 }
  }

  claim never panics
  claim terminates

  reaches = drainage(network)
  var causes = List<DeadEnd>(), feeders = List<DeadEnd>()
  var is_named = List.filled(network.size(), false)
  for department in 0..network.size() {
    invariant is_named.size == network.size()
    invariant every it in causes { it.is_true_of(network) }
    invariant every it in feeders { it.is_true_of(network) }
    invariant every at in 0..network.size() {
      causes.count(it => it.named().has(at)) + feeders.count(it => it.named().has(at))
        == if is_named[at] { 1 } else { 0 }
    }

    invariant every at in 0..network.size() {
      if is_named[at] { is_stuck[at] }
    }

    invariant every at in 0..department {
      if is_stuck[at] { is_named[at] }
    }

    invariant every at in 0..network.size() {
      every other in 0..network.size() {
        if is_named[at] and are_together(network, at, other) { is_named[other] }
      }
    }

    if is_named[department] or not is_stuck[department] { continue }
    dead_end = dead_end_of(network, reaches, department)
    members = dead_end.departments()
    is_named = List.filled_by(network.size(), at => is_named[at] or members.has(at))
    if dead_end is :feeder(_) { feeders.push(dead_end) } else { causes.push(dead_end) }
  }

  causes + feeders
}

fn dead_end_of(network: Network, reaches: [List<Bool>], department: Int) -> DeadEnd {
  proved require is_drainage(network, reaches)
  proved require 0 <= department < network.size() and has_no_way_out(network, department)
  claim result.is_true_of(network)
  claim every at in 0..network.size() {
    result.named().has(at) == are_together(network, department, at)
  }

  claim never panics
  claim terminates

  reached = network.positions().filter(other => reaches[department][other])
  prove every other in 0..network.size() {
    reached.has(other) == drains_into(network, department, other)
  }

  prove every other in reached {
    0 <= other < network.size() and has_no_way_out(network, other)
  } by {
    drains_to_no_way_out(network, department, other)
  }

  if reached.size == 1 {
    :no_users(department)
  } else if reached.any(other => not reaches[other][department]) {
    :feeder(department)
  } else {
    :circle(reached)
  }
}

// For each department, flags those that its cost reaches, which include itself.
fn drainage(network: Network) -> List<List<Bool>> {
  claim is_drainage(network, result)

  users = users_of_each(network)
  List.filled_by(network.size(), at => reached_from(network, users, at))
}

fn users_of_each(network: Network) -> List<List<Int>> {
  claim are_users(network, result)

  everyone = network.positions()
  everyone.map(provider => everyone.filter(user => network.serves(provider, user)))
}

fn reached_from(network: Network, users: [List<Int>], from: Int) -> List<Bool> {
  proved require are_users(network, users) and 0 <= from < network.size()
  claim result.size == network.size()
  claim if has_no_way_out(network, from) {
    every to in 0..network.size() { result[to] == drains_into(network, from, to) }
  }

  found = reach.search(users, from)
  proof if has_no_way_out(network, from) { search_finds_drainage(network, users, from, found) }
  found.is_reached
}

pub fn DeadEnd.departments(self) -> List<Int> {
  claim result == @named()

  match self {
    :circle(members) => members
    :no_users(department) | :feeder(department) => [department]
  }
}
