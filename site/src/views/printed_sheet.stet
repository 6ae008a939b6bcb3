// The sheet and the schedule as they're printed. They're always drawn, and hidden on a screen, so
// that they're ready however the printing begins.
import fields { Fields }
import extra/data_table
import ../rules/schedule { ScheduleLine }
import ../rules/sheet { Sheet }
import ./print_layout { Block, schedule_blocks, sheet_blocks }
import ./schedule_cell { ScheduleCell }
import ./schedule_row { columns_by_field }
import ./sheet_cell { SheetCell }
import ./tables { one_page }

pub view PrintedSheet(sheet: Sheet) {
  <section class="panel" id="printed-sheet" aria-labelledby="printed-sheet-heading">
    <header>
      <hgroup>
        <h2 id="printed-sheet-heading">"Costs and usage"</h2>
        <p>
          "Each support department's row has how much of its service the others used. "
          "Its own use isn't charged."
        </p>
      </hgroup>
    </header>
    for at, block in sheet_blocks(sheet) key at {
      <PrintedBlock block={block} label="Costs and usage">
        view cell_at(row, field) {
          <SheetCell sheet={sheet} at={row} field={field}/>
        }
      </PrintedBlock>
    }
  </section>
}

pub view PrintedSchedule(sheet: Sheet, lines: [ScheduleLine]) {
  live columns = columns_by_field(sheet)

  <div id="printed-schedule">
    for at, block in schedule_blocks(sheet, lines) key at {
      <PrintedBlock block={block} label="Allocation schedule">
        view cell_at(row, field) {
          <ScheduleCell sheet={sheet} line={lines[row]} column={@columns[field]}/>
        }
      </PrintedBlock>
    }
  </div>
}

// A table's rows have to be records, but the cells are drawn from a row's position.
type Row { at: Int }
Row is Fields

view PrintedBlock(block: Block, label: Str, cell_at: view(Int, Text)) {
  live rows = block.rows.map(at => Row { at })
  live table = data_table.table(@rows, row => "{row.at}", block.columns, query: one_page)

  <data_table.Table table={@table} label={label} cards={false} class="block">
    view cell(row, field) { cell_at(row.at, field) }
  </data_table.Table>
}
