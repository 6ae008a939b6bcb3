// The page's name, the sheet's title, and the buttons that act on the whole sheet.
import icons { Icon }
import ../state
import ./file_tools { FileTools }

pub view TopBar() {
  <header class="top-bar">
    <h1><Icon name={icons.refresh_cw}/>"Shared Department Cost Sheet"</h1>
    <input
      class="title"
      aria-label="Title"
      placeholder="Give this sheet a title"
      value={state.sheet.title}
      on.change={state.set_title(value)}
    />
    <div class="row tools">
      <button
        class="ghost icon"
        aria-label="Undo"
        data-tip="Undo"
        disabled={not state.history.can_undo()}
        on.click={state.undo_change()}
      >
        <Icon name={icons.undo_2}/>
      </button>
      <button
        class="ghost icon"
        aria-label="Redo"
        data-tip="Redo"
        disabled={not state.history.can_redo()}
        on.click={state.redo_change()}
      >
        <Icon name={icons.redo_2}/>
      </button>
      <FileTools/>
    </div>
  </header>
}
