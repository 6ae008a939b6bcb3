// The allocation schedule, or why there can't be one.
import icons { Icon }
import extra/data_table { Column, column }
import extra/data_table/cells { Cell }
import extra/data_table/grid
import widgets/toasts
import ../rules/booking { Booking, Closing }
import ../rules/figures { money }
import ../rules/journal { missing_codes }
import ../rules/schedule { ScheduleLine, tolerance_note, too_large_note }
import ../rules/sheet { Sheet }
import ../state
import ./printed_sheet { PrintedSchedule }
import ./schedule_cell { ScheduleCell }
import ./schedule_row { ScheduleRow, columns_by_field, field_of }
import ./steady_grid { EditCell, SteadyGrid, grid_editor }
import ./tables { width_on_screen }

// The amounts of a small schedule spread out to fill this many pixels.
const room_for_amounts = 860

pub view Schedule(sheet: Sheet, closing: Closing) {
  match closing {
    :booked(booking) => <Booked sheet={sheet} booking={booking}/>
    :too_large(departments) => <section class="panel" id="no-schedule" role="status">
      <hgroup>
        <h2>"No allocation schedule"</h2>
        <p>{too_large_note(sheet, departments)}</p>
      </hgroup>
    </section>
    :nothing_to_book => {}
  }
}

view Booked(sheet: Sheet, booking: Booking) {
  live lines = schedule.lines(sheet, booking)
  live columns = columns_by_field(sheet)
  live rows = @lines.map(line => ScheduleRow(line))
  live table =
    data_table.table(@rows, row => row.id(), grid_columns(sheet, @lines), is_paged: false)

  // The totals' code isn't locked, since a paste that's a row too long would skip it and keep the
  // rest. It's refused instead.
  live editor = grid_editor(@table, can_edit: (_, field) => field == field_of(:code), save: save)

  fn edit_code() {
    codes = schedule.columns(sheet).find(:code) else panic("the schedule has a column of codes")
    line = @editor.cursor.cell.map(cell => cell.line) else 0
    @editor.cursor.go_to(Cell { line, column: codes })
    @editor.cursor.open()
  }

  <section class="panel" id="schedule" aria-labelledby="schedule-heading">
    <header>
      <hgroup>
        <h2 id="schedule-heading">"Allocation schedule"</h2>
        <p>
          "What each support department charges its users, as it's booked. "
          <span class="on-screen">"Type or paste ledger codes down the Account column."</span>
        </p>
      </hgroup>
      <div class="row tools"><EditCell label="Edit code" on.click={edit_code()}/></div>
    </header>
    <div class="on-screen">
      <SteadyGrid table={@table} editor={@editor} label="Allocation schedule" class="schedule-grid">
        view cell(row, field) {
          // The totals come after the departments.
          at = row.department else sheet.size()
          <ScheduleCell sheet={sheet} line={@lines[at]} column={@columns[field]}/>
        }
      </SteadyGrid>
    </div>
    <PrintedSchedule sheet={sheet} lines={@lines}/>
    if tolerance_note(booking) is some(note) {
      <p class="note muted" id="tolerance"><Icon name={icons.info}/>{note}</p>
    }
    if missing_codes(sheet, booking) is some(note) {
      <p class="note warning" id="missing-codes"><Icon name={icons.triangle_alert}/>{note}</p>
    }
  </section>
}

fn save(edits: [grid.Edit<ScheduleRow>]) -> Bool {
  if edits.any(it => it.after.department is none and not it.after.code.is_blank()) {
    toasts.show("The row of totals takes no code.", kind: :error)
    return false
  }

  named = edits.filter(it => it.after.department is not none)
  state.set_codes(named.map(it => (copy it.before.name, copy it.after.code)))
}

// The widths follow what's in the columns, so that no amount or code is cut off.
fn grid_columns(sheet: Sheet, lines: [ScheduleLine]) -> List<Column> {
  all = schedule.columns(sheet)
  least_for_amount = max(room_for_amounts / all.count(it => it.is_amount()), 110)
  all.map(it => {
    needed = width_on_screen(lines.map(line => line.text_in(it, money)))
    width = match it {
      :name => needed.clamp(170, 210)
      :code => needed.clamp(110, 400)
      else => max(needed, least_for_amount)
    }

    column(field_of(it), it.heading(sheet), sortable: false, width: width, numeric: it.is_amount())
  })
}
