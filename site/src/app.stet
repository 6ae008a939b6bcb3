import icons { Icon }
import widgets/toasts
import widgets/tooltips
import ./rules/methods { Charges }
import ./rules/sheet { Sheet }
import ./state
import ./views/breakdown { Breakdown }
import ./views/results { Blocked, Results }
import ./views/sheet_grid { SheetGrid }

view Page() {
  <div class="page">
    <header class="top-bar">
      <h1><Icon name={icons.refresh_cw}/>"Shared Department Cost Sheet"</h1>
    </header>
    <main>
      <SheetGrid/>
      match state.outcome {
        :blocked(dead_ends) => <Blocked sheet={state.sheet} dead_ends={dead_ends}/>
        :settled(charges) => <Settled sheet={state.sheet} charges={charges}/>
      }
    </main>
    <toasts.ToastList/>
    <tooltips.Tooltips/>
  </div>
}

view Settled(sheet: Sheet, charges: Charges) {
  fn select(name: Str) {
    state.select(name)
    Window.scroll_into_view("breakdown")
  }

  if state.selected_team is some(team) {
    <div class="side-by-side">
      <Results sheet={sheet} charges={charges} selected={team} on.select={select(value)}/>
      <Breakdown sheet={sheet} charges={charges} team={team}/>
    </div>
  }
}
