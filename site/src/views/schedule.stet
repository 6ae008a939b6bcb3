// The allocation schedule, or why there can't be one.
import icons { Icon }
import extra/data_table { Column, column }
import extra/data_table/grid
import ../rules/booking { Booking, Closing }
import ../rules/schedule { headings, lines, tolerance_note, too_large_note }
import ../rules/sheet { Sheet }
import ./grid_columns { width_of }
import ./schedule_row { ScheduleCell, ScheduleRow, fields_for }

pub view Schedule(sheet: Sheet, closing: Closing) {
  match closing {
    :booked(booking) => <Booked sheet={sheet} booking={booking}/>
    :too_large(departments) => <section class="panel" id="no-schedule" role="status">
      <hgroup>
        <h2>"No allocation schedule"</h2>
        <p>{too_large_note(sheet, departments)}</p>
      </hgroup>
    </section>
    :nothing_to_book => {}
  }
}

view Booked(sheet: Sheet, booking: Booking) {
  live rows = lines(sheet, booking).map(line => ScheduleRow(line))
  live table = data_table.table(@rows, row => row.id(), columns(sheet, @rows), is_paged: false)
  live cursor = grid.cursor(@table, can_edit: (_, _) => false)

  <section class="panel" id="schedule" aria-labelledby="schedule-heading">
    <header>
      <hgroup>
        <h2 id="schedule-heading">"Allocation schedule"</h2>
        <p>"What each support department charges its users, as it's booked."</p>
      </hgroup>
    </header>
    <grid.Grid
      table={@table}
      cursor={@cursor}
      label="Allocation schedule"
      class="pin-first schedule-grid"
    >
      view cell(row, field) {
        <ScheduleCell sheet={sheet} row={row} field={field}/>
      }
    </grid.Grid>
    if tolerance_note(booking) is some(note) {
      <p class="note muted" id="tolerance"><Icon name={icons.info}/>{note}</p>
    }
  </section>
}

// The widths follow what's in the columns, so that no amount or code is cut off.
fn columns(sheet: Sheet, rows: [ScheduleRow]) -> List<Column> {
  (labels, fields) = (headings(sheet), fields_for(sheet))
  List.filled_by(fields.size, at => {
    needed = width_of(rows.map(row => row.text_of(fields[at])))
    width = match fields[at] {
      "name" => needed.clamp(170, 210)
      "account" => needed.clamp(110, 400)
      else => max(needed, 110)
    }

    column(fields[at], labels[at], sortable: false, width: width, numeric: at >= 2)
  })
}
