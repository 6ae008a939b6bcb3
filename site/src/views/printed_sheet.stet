// The sheet as it's printed. It's always drawn, and hidden on a screen, so that it's ready however
// the printing begins.
import fields { Fields }
import extra/data_table
import ../rules/sheet { Sheet }
import ./comparison { one_page }
import ./print_layout { Block, blocks }
import ./sheet_cell { SheetCell }

type Row { department: Int }
Row is Fields

pub view PrintedSheet(sheet: Sheet) {
  <section class="panel" id="printed-sheet" aria-labelledby="printed-sheet-heading">
    <header>
      <hgroup>
        <h2 id="printed-sheet-heading">"Costs and usage"</h2>
        <p>
          "Each support department's row has how much of its service the others used. "
          "Its own use isn't charged."
        </p>
      </hgroup>
    </header>
    for at, block in blocks(sheet) key at { <PrintedBlock sheet={sheet} block={block}/> }
  </section>
}

view PrintedBlock(sheet: Sheet, block: Block) {
  live rows = block.rows.map(department => Row { department })
  live table = data_table.table(@rows, row => "{row.department}", block.columns, query: one_page)

  <data_table.Table table={@table} label="Costs and usage" cards={false} class="block">
    view cell(row, field) {
      <SheetCell sheet={sheet} at={row.department} field={field}/>
    }
  </data_table.Table>
}
