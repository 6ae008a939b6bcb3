part of dead_ends

spec fn are_users(network: Network, users: [List<Int>]) -> Bool {
  users.size == network.size() and reach.are_links(users) and every provider in 0..users.size {
    every user in 0..users.size { users[provider].has(user) == network.serves(provider, user) }
  }
}

spec fn is_drainage(network: Network, reaches: [List<Bool>]) -> Bool {
  reaches.size == network.size() and every from in 0..reaches.size {
    reaches[from].size == reaches.size
      and if has_no_way_out(network, from) {
        every to in 0..reaches.size { reaches[from][to] == drains_into(network, from, to) }
      }
  }
}

// The two belong in the same dead end.
spec fn are_together(network: Network, one: Int, other: Int) -> Bool {
  one == other or (drains_into(network, one, other) and not is_feeder(network, one))
}

proof fn drains_into_users(network: Network, from: Int, to: Int) {
  about drains_into(network, from, to)

  require 0 <= from < network.size() and 0 <= to < network.size()

  claim if from == to or network.serves(from, to) { drains_into(network, from, to) }
}

proof fn drains_onward(network: Network, from: Int, via: Int, to: Int) {
  about drains_into(network, from, via), drains_into(network, via, to)

  require drains_into(network, from, via) and drains_into(network, via, to)

  claim drains_into(network, from, to)
}

proof fn drains_to_no_way_out(network: Network, from: Int, to: Int) {
  require has_no_way_out(network, from) and drains_into(network, from, to)
  claim has_no_way_out(network, to)
}

// What a search reaches is a closed group, and is inside every other that has its start.
proof fn search_finds_drainage(
  network: Network,
  users: [List<Int>],
  from: Int,
  found: reach.Search,
) {
  require are_users(network, users) and 0 <= from < network.size() and has_no_way_out(network, from)
  require found.is_sound(users, from)
    and found.is_reached[from]
    and reach.has_no_exit(users, found.is_reached)
  claim every to in 0..network.size() {
    found.is_reached[to] == drains_into(network, from, to)
  } by {
    unfold drains_into(network, from, to)
  }

  prove every group: List<Bool> {
    if is_closed(network, group) and group[from] { is_within(found.is_reached, group) }
  }
}
