// The sheet that's open, and every way to change it.
import storage
import extra/undo { History }
import widgets/dialog
import widgets/toasts
import ./rules/booking { Closing }
import ./rules/examples { Example, is_example }
import ./rules/full_costs { FullCost }
import ./rules/methods { Outcome, settle }
import ./rules/network { Network }
import ./rules/selection { Selection }
import ./rules/sentences
import ./rules/sheet { Department, Kind, Refusal, Sheet, read_saved }

pub var history = History<Sheet>.new(max_steps: 200)

live saved = storage.slot(
  "sheet",
  Example.print_works.sheet(),
  from_text: read_saved,
  area: :unsent,
  on.outside_change: hear_other_tab(),
)

pub live sheet = @saved.value
pub live is_unreadable = @saved.is_unreadable
pub live is_unsaved = @saved.has_failed

// A new name, unit or code leaves the network as it was, so nothing is solved again.
live network = Network.of(@sheet)
live awaits_usage = @sheet.awaits_usage()

// Until any usage is typed there's no result, and nothing to blame for that.
pub live outcome: Outcome? = if @awaits_usage { none } else { settle(@network) }

pub live idle: List<Int> = if @awaits_usage {
  []
} else {
  @network.positions().filter(at => @network.is_idle(at))
}

pub live solved: List<FullCost> = if @outcome is some(:settled(_)) {
  full_costs.of(@network)
} else {
  []
}

pub live closing: Closing = match @outcome {
  some(:settled(charges)) => booking.close(@network, charges.reciprocal, @solved)
  some(:blocked(_)) | none => :nothing_to_book
}

var selection = Selection(@sheet)
pub live selected_team = @selection.team_in(@sheet)
pub live picked_support = @selection.pick_in(@sheet)

pub fn select(name: Str) { @selection.select(name) }

pub fn toggle_pick(name: Str) { @selection.toggle_pick(name) }

// It's about the file as it was opened, so it goes when the sheet changes.
pub var file_warning: Text? = none

pub fn dismiss_warning() { @file_warning = none }

fn hear_other_tab() {
  // An Undo here would now erase that tab's work.
  @history.clear()
  dismiss_warning()
  @selection.follow_other_tab(@sheet)
}

// Returns false, and says why, if the change is refused.
fn change(make_change: fn(edit Sheet) fails Refusal) -> Bool {
  var changed = copy @sheet
  @history.change(edit changed, make_change) catch refusal {
    toasts.show(refusal.message(), kind: :error)
    return false
  }

  save(changed)
}

// A tab that was frozen may not have heard of another's changes. So this only saves over the sheet
// that's shown, and otherwise shows the newer one and returns false.
fn save(next: Sheet) -> Bool {
  shown = copy @sheet
  is_saved = @saved.change((edit newest) => {
    if newest != shown { return false }
    newest = next
    true
  })

  if is_saved {
    @selection.follow_own_change(shown, next)
    if next != shown { dismiss_warning() }
  } else {
    toasts.show("Another tab has changed the sheet. Check it, and then try again.", kind: :error)
  }

  is_saved
}

pub fn undo_change() {
  var earlier = copy @sheet
  if @history.undo(edit earlier) { _ = save(earlier) }
}

pub fn redo_change() {
  var later = copy @sheet
  if @history.redo(edit later) { _ = save(later) }
}

pub action open(opened: Sheet) {
  queue if running

  if opened != @sheet and (is_example(@sheet) or await agrees_to_replace()) {
    replace_sheet(opened)
  }

  if opened == @sheet { @file_warning = sentences.uncharged_usage(opened) }
}

fn agrees_to_replace() -> Bool {
  await dialog.confirm(
    "Replace your sheet?",
    detail: "This browser holds one sheet, and Undo ends when you leave the page. "
      + "To keep yours, export it as CSV first.",
    accept: "Replace",
    is_destructive: true,
  )
}

fn replace_sheet(opened: Sheet) {
  if change((edit it) => it = opened) {
    @selection.clear_pick()
    toasts.show("Opened. Undo brings back the sheet that you had.")
  }
}

pub fn set_title(title: Str) { _ = change((edit it) => it.title = title.trim()) }

// Returns false if the edits are refused.
pub fn edit_departments(edits: [(Text, Department)]) -> Bool {
  change(it => it = it.with_edits(edits))
}

// Each has a department's name and its new code. Returns false if they're refused.
pub fn set_codes(codes: [(Text, Text)]) -> Bool {
  change((edit it) => {
    for (name, code) in codes {
      at = it.position_of(name) else panic("a code is for one of the sheet's rows")
      it.set_code(at, code.trim())
    }
  })
}

pub fn add(kind: Kind) -> Size? {
  var added: Size? = none
  _ = change(it => added = it.add(kind))
  added
}

pub fn remove(name: Str) {
  at = @sheet.position_of(name) else return
  if change(it => it.remove(at)) { toasts.show("Removed {name}.") }
}

pub fn double_usage(name: Str) {
  at = @sheet.position_of(name) else return
  if change((edit it) => methods.double_service(edit it, at)) { say_no_charge_changed(name) }
}

fn say_no_charge_changed(name: Str) {
  toasts.show("Doubled the usage of {name}. Its shares are the same, so no charge has changed.")
}
