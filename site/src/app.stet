import icons { Icon }
import widgets/toasts
import widgets/tooltips
import ./state
import ./views/results { Blocked, Results }
import ./views/sheet_grid { SheetGrid }

view Page() {
  <div class="page">
    <header class="top-bar">
      <h1><Icon name={icons.refresh_cw}/>"Shared Department Cost Sheet"</h1>
    </header>
    <main>
      <SheetGrid sheet={state.sheet}/>
      match state.outcome {
        :blocked(dead_ends) => <Blocked sheet={state.sheet} dead_ends={dead_ends}/>
        :settled(charges) => <Results sheet={state.sheet} charges={charges}/>
      }
    </main>
    <toasts.ToastList/>
    <tooltips.Tooltips/>
  </div>
}
