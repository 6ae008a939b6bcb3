// Makes a click in a grid select just the cell that's pressed. Left alone, the grid scrolls to show
// that cell, and takes any other that comes under the pointer for the end of a drag.
import browser
import fields { Fields }
import extra/data_table
import extra/data_table/cells { Cell }
import extra/data_table/grid

// A press is a click until the pointer has gone further than this many pixels.
const slip = 4.0

// Where the pointer and the grid's box were in the window, and how far the box was scrolled.
type Press { x: F64, y: F64, box_top: F64, scroll_left: F64, scroll_top: F64 }

pub helper steady_pointer<T: Fields + Owned + Copy>(
  table: data_table.table<T>,
  cursor: grid.cursor<T>,
) {
  var press: Press? = none

  // `box` is the element that scrolls. A listener that captures hears an event before the grid
  // does.
  pub fn listen(box: HTMLElement) {
    box.on_mousedown(event => @press = press_in(box, event), capture: true)
    box.on_mousedown(_ => scroll_back(box))
    box.on_pointerenter(event => if is_slip(event) { event.stop_propagation() }, capture: true)
    box.on_pointermove(event => if @press is not none and not is_slip(event) { begin_drag(event) })
    box.on_mouseup(_ => @press = none)
  }

  // This comes before the browser paints, so the page isn't seen to move.
  action scroll_back(box: HTMLElement) {
    restart if running

    before = copy @press else return
    await next_draw()
    box.scroll_to(before.scroll_left, before.scroll_top)
    window.scroll_by(0, box.get_bounding_client_rect().top - before.box_top)
  }

  fn is_slip(event: MouseEvent) -> Bool {
    Press { x, y, .. } = @press else return false
    (event.client_x - x).abs() <= slip and (event.client_y - y).abs() <= slip
  }

  // The pointer may have slipped into another cell already, which the grid hasn't heard.
  fn begin_drag(event: MouseEvent) {
    @press = none
    if event.buttons == 1 and cell_under(event) is some(cell) and cursor.cell != cell {
      cursor.go_to(cell, extend: true)
    }
  }

  fn cell_under(event: MouseEvent) -> Cell? {
    id = (try target_of(event)?.closest("td")).id
    for line in 0..cursor.lines.size {
      for column in 0..table.visible_columns.size {
        if cursor.id_of(Cell { line, column }) == id { return Cell { line, column } }
      }
    }

    none
  }
}

// A press in an open entry is the entry's own, and selects no cell.
fn press_in(box: HTMLElement, event: MouseEvent) -> Press? {
  target = try target_of(event)
  if target.closest("td") is none or target.closest("input, select") is not none { return none }
  Press {
    x: event.client_x,
    y: event.client_y,
    box_top: box.get_bounding_client_rect().top,
    scroll_left: box.scroll_left,
    scroll_top: box.scroll_top,
  }
}

fn target_of(event: MouseEvent) -> Element? { event.target?.as<Element>() }
