// The journal that books the schedule.
import ./booking { Booking }
import ./figures { quantity }
import ./methods { Charges }
import ./network { Network }
import ./sheet { Sheet }

// One line of an entry, which books what `provider` passes on. Just one of its sides isn't zero.
pub data Posting { entry: Int, provider: Int, department: Int, debit: Int, credit: Int }

// It credits all that the provider passes on, or debits what the provider charges one user.
pub spec fn Posting.agrees_with(self, booking: Booking) -> Bool {
  0 <= @provider < booking.charges.size and 0 <= @department < booking.charges.size and {
    row = booking.charges[@provider]
    (@debit == 0 and @credit > 0 and @credit == row.sum() and @department == @provider)
      or (@credit == 0 and @debit > 0 and @debit == row[@department])
  }
}

// The entries count from 1, in the order of the departments that pass anything on.
pub spec fn Posting.is_numbered(self, booking: Booking) -> Bool {
  0 <= @provider < booking.charges.size
    and @entry == 1 + booking.charges[..@provider].count(row => row.sum() > 0)
}

// What these lines add to one department's account.
pub spec fn posted_to(lines: [Posting], department: Int) -> Int {
  lines.sum(it => if it.department == department { it.debit - it.credit } else { 0 })
}

// How far one entry's debits exceed its credits.
pub spec fn imbalance(lines: [Posting], entry: Int) -> Int {
  lines.sum(it => if it.entry == entry { it.debit - it.credit } else { 0 })
}

// Each department that passes anything on has an entry, which credits it and debits its users.
pub fn postings(booking: Booking) -> List<Posting> {
  claim every line in result { line.agrees_with(booking) and line.is_numbered(booking) }
  claim every entry: Int { imbalance(result, entry) == 0 }
  claim every at, row in booking.charges {
    posted_to(result, at) == booking.charges.sum(it => it[at]) - row.sum()
  }

  var all = List<Posting>(), entry = 0
  for provider in 0..booking.charges.size {
    invariant entry == booking.charges[..provider].count(row => row.sum() > 0)
    invariant every at, own in booking.charges {
      posted_to(all, at)
        == booking.charges[..provider].sum(it => it[at]) - if at < provider { own.sum() } else { 0 }
    }

    if booking.passed_on(provider) == 0 { continue }
    entry += 1
    all.append(entry_for(booking, entry, provider))
  }

  all
}

fn entry_for(booking: Booking, entry: Int, provider: Int) -> List<Posting> {
  proved require 0 <= provider < booking.charges.size and booking.charges[provider].sum() > 0

  spec row = booking.charges[provider]
  claim every line in result {
    line.entry == entry and line.provider == provider and line.agrees_with(booking)
  }

  claim every number: Int { imbalance(result, number) == 0 }
  claim every at, cents in row {
    posted_to(result, at) == cents - if at == provider { row.sum() } else { 0 }
  }

  charges = booking.charges[provider]
  var lines: List<Posting> = [
    Posting { entry, provider, department: provider, debit: 0, credit: charges.sum() },
  ]
  for user, debit in charges {
    invariant every number: Int {
      imbalance(lines, number)
        == if number == entry { charges[..user].sum() - charges.sum() } else { 0 }
    }

    invariant every at, cents in charges {
      posted_to(lines, at)
        == (if at < user { cents } else { 0 }) - if at == provider { charges.sum() } else { 0 }
    }

    if debit > 0 {
      lines.push(Posting { entry, provider, department: user, debit, credit: 0 })
    }
  }

  lines
}

// Posting the journal on top of the own costs leaves every support department at zero, and every
// team at its final charge.
pub proof fn posting_clears_the_accounts(
  sheet: Sheet,
  charges: Charges,
  booking: Booking,
  at: Int,
) {
  require charges.are_for(Network.of(sheet))
    and booking.clears(Network.of(sheet), charges.reciprocal)
  require 0 <= at < sheet.size()
  claim sheet.departments[at].cost + posted_to(postings(booking), at)
    == if sheet.has_kind(at, :support) { 0 } else { charges.reciprocal.charge_of(at) }
}

// An idle department has no entry, and isn't debited in another's.
pub proof fn the_idle_are_not_posted(
  network: Network,
  charges: Charges,
  booking: Booking,
  at: Int,
) {
  require charges.are_for(network) and booking.clears(network, charges.reciprocal)
  require 0 <= at < network.size() and network.is_idle(at)
  claim every line in postings(booking) { line.provider != at and line.department != at }
}

pub fn Posting.memo(self, sheet: Sheet) -> Text {
  if @credit > 0 { return "Charged to users" }
  used =
    "{quantity(sheet.charged_usage(@provider, @department))} {sheet.departments[@provider].unit}"
  "{used.trim()} of {sheet.name_of(@provider)}"
}

// What to say if the sheet has codes, but some departments in the journal have none.
pub fn missing_codes(sheet: Sheet, booking: Booking) -> Text? {
  if not sheet.has_codes() { return none }
  all = postings(booking)
  missing = List
    .filled_by(sheet.size(), at => at)
    .filter(at => sheet.departments[at].code.is_empty() and all.any(it => it.department == at))
  if missing.is_empty() { return none }
  "The journal has no account code for {sheet.list_names(missing)}."
}
