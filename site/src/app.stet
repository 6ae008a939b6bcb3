import icons { Icon }
import widgets/toasts
import widgets/tooltips
import ./state
import ./views/sheet_grid { SheetGrid }

view Page() {
  <div class="page">
    <header class="top-bar">
      <h1><Icon name={icons.refresh_cw}/>"Shared Department Cost Sheet"</h1>
    </header>
    <main>
      <SheetGrid sheet={state.sheet}/>
    </main>
    <toasts.ToastList/>
    <tooltips.Tooltips/>
  </div>
}
