// What the sheet and the schedule share: a grid whose cursor and window only the person moves.
import browser
import fields { Fields }
import icons { Icon }
import extra/data_table
import extra/data_table/grid
import ../state
import ./grid_keys { spreadsheet_keys }
import ./grid_pointer { steady_pointer }
import ./unsaved { AskBeforeLeaving }

// A grid's cursor, whose edits go to `save`. That returns false if the sheet turns them down.
pub helper grid_editor<T: Fields + Owned + Copy>(
  table: data_table.table<T>,
  can_edit: fn(T, Text) -> Bool,
  save: later nonblocking fn([grid.Edit<T>]) -> Bool,
) {
  // SteadyGrid watches this count.
  pub var refusals = 0
  pub live cursor =
    grid.cursor(table, can_edit: can_edit, on.edit: if not save(value) { @refusals += 1 })
}

pub view SteadyGrid<T: Fields + Owned + Copy>(
  table: data_table.table<T>,
  editor: grid_editor<T>,
  label: Str,
  empty: Str = "",
  cell: view(T, Text),
  ...div,
) {
  live keys = spreadsheet_keys(table, editor.cursor)
  live pointer = steady_pointer(table, editor.cursor)

  fn listen(box: HTMLElement) {
    @keys.listen(element_of(editor.cursor.id) else panic("a grid is drawn with its box"))
    @pointer.listen(box)
  }

  // An entry that's still open was typed for the sheet as it was, whose columns may have moved.
  task drop_stale_entry {
    restart on state.sheet

    if editor.cursor.editing is not none { cancel() }
  }

  // The grid says "Changed 2 cells" of any paste that it hands over. Canceling takes that back.
  task retract_news {
    restart on editor.refusals

    if editor.refusals > 0 { cancel() }
  }

  // Canceling asks for the focus, wherever the person has gone. An inert grid can't be given it.
  action cancel() {
    overlap if running

    editor.cursor.cancel()
    element = element_of(editor.cursor.id) else return
    element.inert = not has_focus(element)
    await next_draw()
    element.inert = false
  }

  // The grid is about to take the focus back from the entry, and would scroll all of itself into
  // view if it hadn't got it already.
  task end_entry {
    restart on editor.cursor.editing is none

    element = element_of(editor.cursor.id) else return
    if editor.cursor.editing is none and has_focus(element) { element.focus(prevent_scroll: true) }
  }

  <grid.Grid
    table={table}
    cursor={editor.cursor}
    label={label}
    empty={empty}
    cell={cell}
    class="pin-first steady-grid"
    on.mount={listen(element)}
    ...
  />
  <AskBeforeLeaving when={editor.cursor.editing is not none}/>
}

// A button that opens the current cell, which only shows on a touch screen.
pub view EditCell(label: Str, on.click) {
  <button class="small edit-cell" on.click={on.click()}><Icon name={icons.pencil}/>{label}</button>
}

fn element_of(id: Str) -> HTMLElement? { document.get_element_by_id(id)?.as<HTMLElement>() }

fn has_focus(element: HTMLElement) -> Bool { element.contains(document.active_element) }
