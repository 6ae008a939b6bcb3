// The team that's selected and the support department that's picked in the picture, and how both
// follow a change to the sheet.
import ./sheet { Sheet }

// They're kept by name, since a department's position changes as others come and go. A name is
// empty until one is chosen.
pub type Selection {
  team: Text = "",
  pick: Text = "",
  // Another tab's change doesn't say what it replaced, so that's kept here.
  last_seen: Sheet,
}

pub fn Selection.new(sheet: Sheet) -> Selection { Selection { last_seen: sheet } }

pub fn Selection.select(edit self, name: Str) { @team = name }

pub fn Selection.toggle_pick(edit self, name: Str) {
  @pick = if name == @pick { "" } else { name }
}

pub fn Selection.clear_pick(edit self) { @pick = "" }

// The revenue team that has the selected name, or else the first one.
pub fn Selection.team_in(self, sheet: Sheet) -> Int? {
  teams = sheet.positions_of(:revenue)
  if teams.is_empty() { return none }
  teams.first_where(at => sheet.departments[at].name == @team) else teams[0]
}

// The support department whose arrows are the only ones in the picture.
pub fn Selection.pick_in(self, sheet: Sheet) -> Int? {
  sheet.positions_of(:support).first_where(at => sheet.departments[at].name == @pick).map(at => at)
}

// This tab's changes come one at a time, so a choice stays in its row, whatever that's now called.
pub fn Selection.follow_own_change(edit self, before: Sheet, after: Sheet) {
  @follow(after, name => name_in_same_row(name, before, after))
}

// Several of another tab's changes may be heard as one, and have moved the rows. So a name that's
// still there stays chosen, unless names were only swapped.
pub fn Selection.follow_other_tab(edit self, after: Sheet) {
  before = @last_seen
  @follow(after, name => {
    is_gone = after.departments.all(it => it.name != name)
    if is_gone or is_only_renamed(before, after) {
      name_in_same_row(name, before, after)
    } else {
      name
    }
  })
}

fn Selection.follow(edit self, after: Sheet, new_name: fn(Str) -> Text) {
  self = Selection { team: new_name(@team), pick: new_name(@pick), last_seen: after }
}

// Once a row has come or gone, the rows can't be matched up, so the name stays as it is.
fn name_in_same_row(name: Str, before: Sheet, after: Sheet) -> Text {
  if before.size() == after.size() and before.position_of(name) is some(at) {
    after.name_of(at)
  } else {
    name
  }
}

// Each row is as it was, but for its name and the code that goes with that.
fn is_only_renamed(before: Sheet, after: Sheet) -> Bool {
  before.size() == after.size() and List.filled_by(after.size(), at => at).all(at => {
    was = before.departments[at]
    now = after.departments[at]
    now.kind == was.kind
      and now.cost == was.cost
      and now.unit == was.unit
      and now.usage == was.usage
      and now.code == before.code_after_edit(after.departments, at)
  })
}
