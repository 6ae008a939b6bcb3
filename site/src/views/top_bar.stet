// The page's name, the sheet's title, and the buttons that act on the whole sheet.
import icons { Icon }
import ../state
import ./file_tools { FileTools }
import ./unsaved { AskBeforeLeaving }

pub view TopBar() {
  // A title is saved once it's finished, so that it's one step for Undo.
  var typed_title: Text? = none

  fn keep_title(title: Str) {
    state.set_title(title)
    @typed_title = none
  }

  <header class="top-bar">
    <h1><Icon name={icons.refresh_cw}/>"Shared Department Cost Sheet"</h1>
    <input
      class="title"
      aria-label="Title"
      placeholder="Give this sheet a title"
      value={@typed_title else state.sheet.title}
      on.input={@typed_title = value}
      on.change={keep_title(value)}
      on.blur={@typed_title = none}
    />
    <AskBeforeLeaving when={@typed_title is not none}/>
    <div class="row tools">
      <button
        class="ghost icon"
        aria-label="Undo"
        data-tip="Undo"
        disabled={not state.history.can_undo()}
        on.click={state.undo_change()}
      >
        <Icon name={icons.undo_2}/>
      </button>
      <button
        class="ghost icon"
        aria-label="Redo"
        data-tip="Redo"
        disabled={not state.history.can_redo()}
        on.click={state.redo_change()}
      >
        <Icon name={icons.redo_2}/>
      </button>
      <FileTools/>
    </div>
  </header>
}
