// The sheet that's open, and every way to change it.
import storage
import extra/undo { History }
import widgets/dialog
import widgets/toasts
import ./rules/booking { Closing }
import ./rules/examples { Example, is_example }
import ./rules/full_costs { FullCost }
import ./rules/methods { Outcome, settle }
import ./rules/network { Network }
import ./rules/sentences
import ./rules/sheet { Department, Kind, Refusal, Sheet, read_saved }

pub var history = History<Sheet>.new(max_steps: 200)

live saved = storage.slot(
  "sheet",
  Example.print_works.sheet(),
  from_text: read_saved,
  area: :unsent,
  on.outside_change: hear_other_tab(),
)

pub live sheet = @saved.value
pub live is_unreadable = @saved.is_unreadable
pub live is_unsaved = @saved.has_failed

// A new name, unit or code leaves the network as it was, so nothing is solved again.
live network = Network.of(@sheet)
live awaits_usage = @sheet.awaits_usage()

// Until any usage is typed there's no result, and nothing to blame for that.
pub live outcome: Outcome? = if @awaits_usage { none } else { settle(@network) }

pub live idle: List<Int> = if @awaits_usage {
  []
} else {
  @network.positions().filter(at => @network.is_idle(at))
}

pub live solved: List<FullCost> = if @outcome is some(:settled(_)) {
  full_costs.of(@network)
} else {
  []
}

pub live closing: Closing = match @outcome {
  some(:settled(charges)) => booking.close(@network, charges.reciprocal, @solved)
  some(:blocked(_)) | none => :nothing_to_book
}

// The selection is kept by name, since a team's position changes as others come and go.
var selected_name = ""
pub live selected_team = @sheet.team_or_first(@selected_name)

pub fn select(name: Str) { @selected_name = name }

// The support department whose arrows are the only ones in the picture.
var picked_name = ""

pub live picked_support =
  @sheet.positions_of(:support).first_where(at => @sheet.name_of(at) == @picked_name).map(at => at)

pub fn toggle_pick(name: Str) {
  @picked_name = if name == @picked_name { "" } else { name }
}

// It's about the file as it was opened, so it goes when the sheet changes.
pub var file_warning: Text? = none

pub fn dismiss_warning() { @file_warning = none }

// Another tab's change doesn't say what it replaced, so that's kept here.
var last_seen = copy @sheet

fn hear_other_tab() {
  // An Undo here would now erase that tab's work.
  @history.clear()
  dismiss_warning()

  (@selected_name, @picked_name) = (name_as_heard(@selected_name), name_as_heard(@picked_name))
  @last_seen = @sheet
}

// Several changes may be heard as one, and have moved the rows. So a name that's still there stays
// selected, unless names were only swapped.
fn name_as_heard(name: Str) -> Text {
  is_name_gone = @sheet.departments.all(it => it.name != name)
  if is_name_gone or @sheet.differs_only_in_names(@last_seen) {
    new_name(name, @last_seen, @sheet)
  } else {
    name
  }
}

// Returns false, and says why, if the change is refused.
fn change(make_change: fn(edit Sheet) fails Refusal) -> Bool {
  var changed = copy @sheet
  @history.change(edit changed, make_change) catch refusal {
    toasts.show(refusal.message(), kind: :error)
    return false
  }

  save(changed)
}

// A tab that was frozen may not have heard of another's changes. So this only saves over the sheet
// that's shown, and otherwise shows the newer one and returns false.
fn save(next: Sheet) -> Bool {
  shown = copy @sheet
  is_saved = @saved.change((edit newest) => {
    if newest != shown { return false }
    newest = next
    true
  })

  if is_saved {
    @selected_name = new_name(@selected_name, shown, next)
    @picked_name = new_name(@picked_name, shown, next)
    if next != shown { dismiss_warning() }
    @last_seen = next
  } else {
    toasts.show("Another tab has changed the sheet. Check it, and then try again.", kind: :error)
  }

  is_saved
}

// If no row has come or gone, a selection stays in its row, whatever that's now called.
fn new_name(name: Str, before: Sheet, after: Sheet) -> Text {
  if before.size() == after.size() and before.position_of(name) is some(at) {
    after.name_of(at)
  } else {
    name
  }
}

pub fn undo_change() {
  var earlier = copy @sheet
  if @history.undo(edit earlier) { _ = save(earlier) }
}

pub fn redo_change() {
  var later = copy @sheet
  if @history.redo(edit later) { _ = save(later) }
}

pub action open(opened: Sheet) {
  queue if running

  if opened != @sheet and (is_example(@sheet) or await agrees_to_replace()) {
    replace_sheet(opened)
  }

  if opened == @sheet { @file_warning = sentences.uncharged_usage(opened) }
}

fn agrees_to_replace() -> Bool {
  await dialog.confirm(
    "Replace your sheet?",
    detail: "This browser holds one sheet, and Undo ends when you leave the page. "
      + "To keep yours, export it as CSV first.",
    accept: "Replace",
    is_destructive: true,
  )
}

fn replace_sheet(opened: Sheet) {
  if change((edit it) => it = opened) {
    @picked_name = ""
    toasts.show("Opened. Undo brings back the sheet that you had.")
  }
}

pub fn set_title(title: Str) { _ = change((edit it) => it.title = title.trim()) }

// Returns false if the edits are refused.
pub fn edit_departments(edits: [(Text, Department)]) -> Bool {
  change(it => it = it.with_edits(edits))
}

// Each has a department's name and its new code. Returns false if they're refused.
pub fn set_codes(codes: [(Text, Text)]) -> Bool {
  change((edit it) => {
    for (name, code) in codes {
      at = it.position_of(name) else panic("a code is for one of the sheet's rows")
      it.set_code(at, code.trim())
    }
  })
}

pub fn add(kind: Kind) -> Size? {
  var added: Size? = none
  _ = change(it => added = it.add(kind))
  added
}

pub fn remove(name: Str) {
  at = @sheet.position_of(name) else return
  if change(it => it.remove(at)) { toasts.show("Removed {name}.") }
}

pub fn double_usage(name: Str) {
  at = @sheet.position_of(name) else return
  if change((edit it) => methods.double_service(edit it, at)) { say_no_charge_changed(name) }
}

fn say_no_charge_changed(name: Str) {
  toasts.show("Doubled the usage of {name}. Its shares are the same, so no charge has changed.")
}
