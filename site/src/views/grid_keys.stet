// The keys of a spreadsheet that extra/data_table/grid hasn't got.
import browser
import fields { Fields }
import extra/data_table
import extra/data_table/cells { Cell, move_for }
import extra/data_table/grid

pub helper spreadsheet_keys<T: Fields + Owned + Copy>(
  table: data_table.table<T>,
  cursor: grid.cursor<T>,
) {
  // Whether the open entry was begun by typing, and not by Enter, F2 or the pointer.
  var is_typed = false

  task forget_entry {
    restart on cursor.editing is none

    if cursor.editing is none { @is_typed = false }
  }

  // The listener that captures hears a key before the grid does, and the other hears it afterward.
  pub fn listen(element: HTMLElement) {
    element.on_keydown(event => press(event), capture: true)
    element.on_keydown(event => note_typing(event))
  }

  // The list of kinds needs its arrows, however it was opened.
  fn note_typing(event: KeyboardEvent) {
    entry = cursor.editing else return
    if event.target?.as<Element>()?.id == "{cursor.id}" {
      @is_typed = entry.options.is_empty() and event.key is not ("Enter" | "F2")
    }
  }

  fn press(event: KeyboardEvent) {
    from = copy cursor.cell else return
    if event.key == "Tab" and not (event.ctrl_key or event.alt_key or event.meta_key) {
      press_tab(event, from)
    } else if event.key.starts_with("Arrow") and @is_typed {
      press_arrow(event, from)
    }
  }

  // With no cell to go to, the browser moves the focus on as usual.
  fn press_tab(event: KeyboardEvent, from: Cell) {
    event.stop_propagation()
    if cursor.editing is not none and not cursor.keep() {
      event.prevent_default()
    } else if next_cell(from, last_cell(), is_backward: event.shift_key) is some(next) {
      event.prevent_default()
      cursor.go_to(next)
    }
  }

  fn press_arrow(event: KeyboardEvent, from: Cell) {
    move = move_for(event.key, is_jump: false, is_right_to_left: false) else return
    event.prevent_default()
    event.stop_propagation()
    if cursor.keep() { cursor.go_to(from.after(move, last_cell(), page: 1)) }
  }

  fn last_cell() -> Cell {
    Cell { line: cursor.lines.size - 1, column: table.visible_columns.size - 1 }
  }
}

// The cells are in the order of reading, so there's none before the first or after the last.
fn next_cell(from: Cell, last: Cell, is_backward: Bool) -> Cell? {
  width = last.column + 1
  at = from.line * width + from.column + if is_backward { -1 } else { 1 }
  if at < 0 or at / width > last.line { return none }
  Cell { line: at / width, column: at % width }
}
