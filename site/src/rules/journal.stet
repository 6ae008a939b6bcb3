// The journal that books the schedule.
import ./booking { Booking }
import ./figures { quantity }
import ./report { list_names }
import ./sheet { Sheet }

// One line of an entry, which books what `provider` passes on. Just one of its sides isn't zero.
pub data Posting { entry: Int, provider: Int, department: Int, debit: Int, credit: Int }

// Each department that passes anything on has an entry, which credits it and debits its users.
pub fn postings(booking: Booking) -> List<Posting> {
  var all = List<Posting>(), entry = 0
  for provider, row in booking.charges {
    if booking.passed_on(provider) == 0 { continue }
    entry += 1
    all.append(entry_for(entry, provider, row))
  }

  all
}

fn entry_for(entry: Int, provider: Int, charges: [Int]) -> List<Posting> {
  var lines: List<Posting> = [
    Posting { entry, provider, department: provider, debit: 0, credit: charges.sum() },
  ]
  for user, debit in charges {
    if debit > 0 {
      lines.push(Posting { entry, provider, department: user, debit, credit: 0 })
    }
  }

  lines
}

pub fn Posting.memo(self, sheet: Sheet) -> Text {
  if @credit > 0 { return "Charged to users" }
  used =
    "{quantity(sheet.charged_usage(@provider, @department))} {sheet.departments[@provider].unit}"
  "{used.trim()} of {sheet.name_of(@provider)}"
}

// What to say if the sheet has codes, but some departments in the journal have none.
pub fn missing_codes(sheet: Sheet, booking: Booking) -> Text? {
  if not sheet.has_accounts() { return none }
  all = postings(booking)
  missing = List
    .filled_by(sheet.size(), at => at)
    .filter(at => sheet.departments[at].account.is_empty() and all.any(it => it.department == at))
  if missing.is_empty() { return none }
  "The journal has no account code for {list_names(sheet, missing)}."
}
