// What each support department charges each of its users, in whole cents that clear the accounts.
import ./allocation { Allocation }
import ./clearing { Transfer }
import ./full_costs { FullCost }
import ./methods { settle }
import ./network { Network }
import ./sheet { Sheet, has_one_service_doubled, max_departments }

// charges[provider][user] is in cents. Each charge, and the sum of each row, is less than
// `tolerance` cents from exact.
pub type Booking { pub readonly charges: List<List<Int>>, pub readonly tolerance: Int }
  claim every row in @charges {
    row.size == @charges.size and every cents in row { cents >= 0 }
  }

pub fn Booking.passed_on(self, provider: Int) -> Int { @charges[provider].sum() }

pub fn Booking.received(self, user: Int) -> Int { @charges.sum(row => row[user]) }

// Only users are charged, and every department then ends with its final charge.
pub spec fn Booking.clears(self, network: Network, final: Allocation) -> Bool {
  @charges.size == network.size() and every at, row in @charges {
    network.costs[at] + @charges.sum(it => it[at]) - row.sum() == final.charge_of(at)
      and every user, cents in row { cents == 0 or network.usage[at][user] > 0 }
  }
}

// The department's total and each of its charges are within the tolerance.
pub spec fn Booking.follows(self, network: Network, full: FullCost) -> Bool {
  0 <= full.department < @charges.size and @charges.size == network.size() and {
    (row, usage) = (@charges[full.department], network.usage[full.department])
    full.share_is_near(1, 1, row.sum(), @tolerance) and every user, cents in row {
      full.share_is_near(usage[user], usage.sum(), cents, @tolerance)
    }
  }
}

// `too_large` has the departments whose full costs are a trillion dollars or more.
pub type Closing = booked(Booking) | too_large(List<Int>) | nothing_to_book

// `final` and `solved` are the network's final allocation and its full costs. The cents are checked
// before they're returned.
pub fn close(network: Network, final: Allocation, solved: [FullCost]) -> Closing {
  claim if result is :booked(booking) {
    booking.clears(network, final) and every full in solved { booking.follows(network, full) }
  }

  // Nothing else stands in the way of a booking.
  claim (result is :nothing_to_book) == not network.kinds.has(:support)
  claim (result is :too_large(_))
    == (network.kinds.has(:support) and any full in solved { full.is_too_large() })
  claim if result is :too_large(named) {
    named == solved.filter(full => full.is_too_large()).map(full => full.department)
  }

  if not network.kinds.has(:support) { return :nothing_to_book }
  too_large = solved.filter(full => full.is_too_large())
  if not too_large.is_empty() { return :too_large(too_large.map(full => full.department)) }

  booking = propose(network, final, solved)
  if not is_clear(booking, network, final) { wrong_booking() }
  for full in solved {
    if not is_near(booking, network, full) { wrong_booking() }
  }

  :booked(booking)
}

// What the page books for a sheet, once any usage is typed.
spec fn closing_for(sheet: Sheet) -> Closing {
  network = Network.of(sheet)
  :settled(charges) = settle(network) else return :nothing_to_book
  close(network, charges.reciprocal, full_costs.of(network))
}

// Doubling every usage figure for one service changes no booked amount.
pub proof fn doubling_changes_no_booking(before: Sheet, after: Sheet, service: Int) {
  require 0 <= service < before.size() and has_one_service_doubled(after, before, service)
  claim closing_for(after) == closing_for(before)

  network.doubling_keeps_the_network(before, after, service)
}

// A support department's total is rounded too, so it's a transfer of its own: from the department
// to a second account, out of which its users are charged.
fn propose(network: Network, final: Allocation, solved: [FullCost]) -> Booking {
  // An idle department gets no account, so it can't sway which of two equal roundings is chosen.
  active = network.positions().filter(at => not network.is_idle(at))
  size = active.size
  var transfers = List<Transfer>()
  for full in solved {
    provider = active.find(full.department) else panic("an idle department has no full cost")
    (outgoing, usage) = (size + provider, network.usage[full.department])
    total = usage.sum()
    transfers.push(Transfer { from: provider, to: outgoing, exact: full.share(1, 1) })
    for user, used in active.map(at => usage[at]) {
      if used > 0 {
        transfers.push(Transfer { from: outgoing, to: user, exact: full.share(used, total) })
      }
    }
  }

  // Each team's final charge is under a cent from exact, so no transfer has to carry more odd cents
  // than there are teams.
  balances = active.map(at => network.costs[at] - final.charge_of(at))
  cleared =
    clearing.clear(balances + List.filled(size, 0), transfers, max_departments) else wrong_booking()

  var charges = List.filled(network.size(), List.filled(network.size(), 0))
  for at, transfer in transfers {
    if transfer.from >= size {
      charges[active[transfer.from - size]][active[transfer.to]] = cleared.amounts[at]
    }
  }

  if not charges.all(row => row.size == charges.size and row.all(cents => cents >= 0)) {
    wrong_booking()
  }

  Booking { charges, tolerance: cleared.tolerance }
}

fn is_clear(booking: Booking, network: Network, final: Allocation) -> Bool {
  claim if result { booking.clears(network, final) }

  if booking.charges.size != network.size() { return false }
  for at, row in booking.charges {
    ends_with = network.costs[at] + booking.received(at) - booking.passed_on(at)
    if ends_with != final.charge_of(at) { return false }
    for user, cents in row {
      if cents > 0 and not network.serves(at, user) { return false }
    }
  }

  true
}

fn is_near(booking: Booking, network: Network, full: FullCost) -> Bool {
  require booking.charges.size == network.size()
  claim if result { booking.follows(network, full) }

  (row, usage) = (booking.charges[full.department], network.usage[full.department])
  total = usage.sum()
  for user, cents in row {
    if not full.is_near(usage[user], total, cents, booking.tolerance) { return false }
  }

  full.is_near(1, 1, row.sum(), booking.tolerance)
}

fn wrong_booking() -> never { panic("the booked charges don't clear the accounts") }
