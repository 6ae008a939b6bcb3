// The keys of a spreadsheet that extra/data_table/grid hasn't got.
import browser
import fields { Fields }
import extra/data_table
import extra/data_table/cells { Cell, move_for }
import extra/data_table/grid

pub helper spreadsheet_keys<T: Fields + Owned + Copy>(
  table: data_table.table<T>,
  cursor: grid.cursor<T>,
) {
  // Whether the open entry was begun by typing, and not by Enter, F2 or the pointer.
  var is_typed = false

  task forget_entry {
    restart on cursor.editing is none

    if cursor.editing is none { @is_typed = false }
  }

  // The listener that captures hears a key before the grid does, and the other hears it afterward.
  pub fn listen(element: HTMLElement) {
    element.on_keydown(event => press_arrow(event), capture: true)
    element.on_keydown(event => note_typing(event))
  }

  // The list of kinds needs its arrows, however it was opened.
  fn note_typing(event: KeyboardEvent) {
    entry = cursor.editing else return
    if event.target?.as<Element>()?.id == "{cursor.id}" {
      @is_typed = entry.options.is_empty() and event.key is not ("Enter" | "F2")
    }
  }

  fn press_arrow(event: KeyboardEvent) {
    if not @is_typed or not event.key.starts_with("Arrow") { return }
    from = copy cursor.cell else return
    move = move_for(event.key, is_jump: false, is_right_to_left: false) else return
    event.prevent_default()
    event.stop_propagation()
    if cursor.keep() { cursor.go_to(from.after(move, last_cell(), page: 1)) }
  }

  fn last_cell() -> Cell {
    Cell { line: cursor.lines.size - 1, column: table.visible_columns.size - 1 }
  }
}
