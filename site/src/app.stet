import widgets/dialog
import widgets/shortcuts { Command }
import widgets/toasts
import widgets/tooltips
import ./rules/examples
import ./rules/methods { Charges }
import ./rules/sheet { Sheet }
import ./state
import ./views/breakdown { Breakdown }
import ./views/file_tools { FileWarning }
import ./views/flow { Flow }
import ./views/printed_sheet { PrintedSheet }
import ./views/results { Blocked, NoUsage, Results }
import ./views/schedule { Schedule }
import ./views/sheet_grid { SheetGrid }
import ./views/top_bar { TopBar }
import ./views/unsaved { AskBeforeLeaving }
import ./views/working { Working }

// Undo ends with the tab, so someone's own sheet is only replaced if they've agreed.
claim before state.replace_sheet(_) {
  dialog.confirm returned true or examples.is_example returned true
}

// "No charge has changed" is only said of a doubling, which is proved to change none.
claim before state.say_no_charge_changed(_) { methods.double_service returned _ }

type Step = undo | redo

const commands: List<Command<Step>> = [
  Command { id: Step.undo, label: "Undo", keys: "mod+z" },
  Command { id: Step.redo, label: "Redo", keys: "mod+shift+z" },
  Command { id: Step.redo, label: "Redo", keys: "mod+y" },
]

view Page() {
  var keys = shortcuts.Listener()

  fn press(key: KeyEvent) {
    step = @keys.press(key, commands) else return
    match step {
      :undo => state.undo_change()
      :redo => state.redo_change()
    }
  }

  <div class="page" on.keydown={press(event)}>
    <TopBar/>
    <main>
      if state.is_unreadable {
        <p class="alert warning">
          "The sheet saved in this browser couldn't be read. Your next change will replace it."
        </p>
      }
      <FileWarning/>
      <SheetGrid/>
      <PrintedSheet sheet={state.sheet}/>
      <div class="outcome">
        match state.outcome {
          none => <NoUsage/>
          some(:blocked(dead_ends)) => <Blocked
            sheet={state.sheet}
            dead_ends={dead_ends}
            idle={state.idle}
          />
          some(:settled(charges)) => <Settled sheet={state.sheet} charges={charges}/>
        }
      </div>
    </main>
    <AskBeforeLeaving when={state.is_unsaved}/>
    <dialog.ConfirmDialog/>
    <toasts.ToastList/>
    <tooltips.Tooltips/>
  </div>
}

view Settled(sheet: Sheet, charges: Charges) {
  fn select(name: Str) {
    state.select(name)
    Window.scroll("breakdown", 0, 0)
    Window.scroll_into_view("breakdown")
  }

  if state.selected_team is some(team) {
    <div class="side-by-side">
      <Results
        sheet={sheet}
        charges={charges}
        idle={state.idle}
        selected={team}
        on.select={select(value)}
      />
      <Breakdown sheet={sheet} charges={charges} team={team}/>
    </div>
    // These have a row of their own, or the breakdown would slide down over them.
    if not sheet.positions_of(:support).is_empty() {
      <div class="side-by-side">
        <Flow
          sheet={sheet}
          allocation={charges.reciprocal}
          selected={team}
          picked={state.picked_support}
          on.select={state.select(value)}
          on.pick={state.toggle_pick(value)}
        />
        <Working sheet={sheet} solved={state.solved} closing={state.closing}/>
      </div>
    }
  }
  <Schedule sheet={sheet} closing={state.closing}/>
}
