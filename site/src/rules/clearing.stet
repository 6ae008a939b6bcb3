// Rounds the transfers among some accounts to whole cents, in such a way that every account still
// clears. Each goes to its nearest cent first. That leaves some accounts a few cents over and
// others short, and moving those cents along the transfers is a problem of flow in a network.
import big { Integer }
import graph

// An amount of cents that needn't be whole.
pub data Exact { numerator: Integer, denominator: Integer }

pub data Transfer { from: Int, to: Int, exact: Exact }

// There's an amount for each transfer, and each is less than `tolerance` cents from exact.
pub data Cleared { amounts: List<Int>, tolerance: Int }

// Roundings are compared by their errors, in millionths of a cent.
const cent = 1_000_000

// A transfer's exact amount is from `floor` to `ceiling`, and `fraction` is how far it's above the
// first.
type Rounded { from: Int, to: Int, floor: Int, ceiling: Int, fraction: Int }

// A way to change one transfer by `step`, up to `room` times, at a `cost` in error each time.
type Nudge { transfer: Int, step: Int, room: Int, cost: Int }

// `balances` is what each account has to send on, beyond what it receives. This finds the least
// tolerance at which they all clear, and then the amounts with the least error in all. It's none
// if `max_tolerance` isn't enough.
pub fn clear(balances: [Int], transfers: [Transfer], max_tolerance: Int) -> Cleared? {
  rounded = transfers.map(round)
  for tolerance in 1..=max_tolerance {
    if clear_within(balances, rounded, tolerance) is some(amounts) {
      return Cleared { amounts, tolerance }
    }
  }

  none
}

fn round(transfer: Transfer) -> Rounded {
  Transfer { from, to, exact } = transfer
  division = exact.numerator.mul_int(cent).div_rem_floor(exact.denominator)
    else panic("a denominator is positive")
  millionths = division.quotient.to_i128() else panic("a transfer is of a size that's booked")
  (floor, fraction) = (Int(millionths / cent), Int(millionths % cent))
  is_whole = fraction == 0 and division.remainder.is_zero()
  Rounded { from, to, floor, ceiling: if is_whole { floor } else { floor + 1 }, fraction }
}

fn Rounded.nearest(self) -> Int {
  if 2 * @fraction < cent { @floor } else { @ceiling }
}

// A transfer can be rounded the other way, and can then go as much further as the tolerance allows.
fn Rounded.nudges(self, transfer: Int, tolerance: Int) -> List<Nudge> {
  all: List<Nudge> = [
    Nudge {
      transfer,
      step: if @nearest() == @floor { 1 } else { -1 },
      room: @ceiling - @floor,
      cost: (cent - 2 * @fraction).abs(),
    },
    Nudge { transfer, step: 1, room: tolerance - 1, cost: cent },
    Nudge { transfer, step: -1, room: min(tolerance - 1, @floor), cost: cent },
  ]
  all.filter(nudge => nudge.room > 0)
}

fn clear_within(balances: [Int], rounded: [Rounded], tolerance: Int) -> List<Int>? {
  var amounts = rounded.map(it => it.nearest()), left_over = balances.map(it => it)
  var nudges = List<Nudge>()
  for at, transfer in rounded {
    left_over[transfer.from] -= amounts[at]
    left_over[transfer.to] += amounts[at]
    nudges.append(transfer.nudges(at, tolerance))
  }

  moved = try move_cents(left_over, rounded, nudges)
  for at, nudge in nudges { amounts[nudge.transfer] += nudge.step * Int(moved[at]) }

  amounts
}

// Returns how often to use each nudge, or none if they can't move all the cents that are left over.
fn move_cents(left_over: [Int], rounded: [Rounded], nudges: [Nudge]) -> List<u32>? {
  var edges = nudges.map(nudge => {
    Rounded { from, to, .. } = rounded[nudge.transfer]
    if nudge.step > 0 { (from, to) } else { (to, from) }
  })

  var rooms = nudges.map(it => u32(it.room)), costs = nudges.map(it => u32(it.cost))
  (source, sink) = (left_over.size, left_over.size + 1)
  for account, cents in left_over {
    edges.push(if cents > 0 { (source, account) } else { (account, sink) })
    rooms.push(u32(cents.abs()))
    costs.push(0)
  }

  wanted = left_over.sum(cents => max(cents, 0))
  network = graph.Network.from_edges(sink + 1, edges) else panic("a transfer is between accounts")
  flow = network.min_cost_flow(source, sink, rooms, costs, wanted)
  if flow.total == wanted { flow.edge_flows } else { none }
}
