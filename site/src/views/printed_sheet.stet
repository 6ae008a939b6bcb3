// The sheet and the schedule as they're printed. They're always drawn, and hidden on a screen, so
// that they're ready however the printing begins.
import fields { Fields }
import extra/data_table { Column }
import ../rules/schedule { ScheduleLine }
import ../rules/sheet { Sheet }
import ./print_layout { Block, blocks, schedule_blocks }
import ./schedule_cell { ScheduleCell }
import ./schedule_row { columns_by_field }
import ./sheet_cell { SheetCell }
import ./tables { one_page }

// The cells are drawn from a row's position.
type Row { at: Int }
Row is Fields

pub view PrintedSheet(sheet: Sheet) {
  <section class="panel" id="printed-sheet" aria-labelledby="printed-sheet-heading">
    <header>
      <hgroup>
        <h2 id="printed-sheet-heading">"Costs and usage"</h2>
        <p>
          "Each support department's row has how much of its service the others used. "
          "Its own use isn't charged."
        </p>
      </hgroup>
    </header>
    for at, block in blocks(sheet) key at { <PrintedBlock sheet={sheet} block={block}/> }
  </section>
}

view PrintedBlock(sheet: Sheet, block: Block) {
  live rows = block.rows.map(at => Row { at })
  live table = data_table.table(@rows, row => "{row.at}", block.columns, query: one_page)

  <data_table.Table table={@table} label="Costs and usage" cards={false} class="block">
    view cell(row, field) {
      <SheetCell sheet={sheet} at={row.at} field={field}/>
    }
  </data_table.Table>
}

pub view PrintedSchedule(sheet: Sheet, lines: [ScheduleLine]) {
  <div id="printed-schedule">
    for at, columns in schedule_blocks(sheet, lines) key at {
      <ScheduleBlock sheet={sheet} lines={lines} columns={columns}/>
    }
  </div>
}

view ScheduleBlock(sheet: Sheet, lines: [ScheduleLine], columns: [Column]) {
  live by_field = columns_by_field(sheet)
  live rows = List.filled_by(lines.size, at => Row { at })
  live table = data_table.table(@rows, row => "{row.at}", columns, query: one_page)

  <data_table.Table table={@table} label="Allocation schedule" cards={false} class="block">
    view cell(row, field) {
      <ScheduleCell sheet={sheet} line={lines[row.at]} column={@by_field[field]}/>
    }
  </data_table.Table>
}
