// The grid in which costs and usage are typed.
import extra/data_table
import extra/data_table/cells { Cell }
import extra/data_table/grid
import ../state
import ./sheet_cell { SheetCell }
import ./sheet_columns { columns }
import ./sheet_row { SheetRow }
import ./sheet_tools { SheetTools }
import ./steady_grid { SteadyGrid, grid_editor }

pub view SheetGrid() {
  // A parameter would hold the sheet as it was last drawn, without a row that has just been added.
  live sheet = state.sheet
  live rows = List.filled_by(@sheet.size(), at => SheetRow(at, @sheet.departments[at]))
  live table = data_table.table(@rows, row => row.name, columns(@sheet), is_paged: false)

  // No cell is locked, since a paste would skip it and keep the rest. The sheet refuses instead.
  live editor = grid_editor(@table, can_edit: (_, _) => true, save: save)

  live current = @editor.cursor.cell.map(cell => cell.line) else 0

  fn go_to_name(line: Size) {
    @editor.cursor.go_to(Cell { line, column: 0 })
    Window.focus(@editor.cursor.id)
  }

  <section class="panel" id="sheet" aria-labelledby="sheet-heading">
    <header>
      <hgroup>
        <h2 id="sheet-heading">"Costs and usage"</h2>
        <p>
          "Along each support department's row, type how much of its service the others used. "
          "Its own use isn't charged."
        </p>
      </hgroup>
      <SheetTools
        current={@sheet.departments.get(@current)}
        on.add={go_to_name(value)}
        on.edit_cell={@editor.cursor.open()}
      />
    </header>
    <SteadyGrid
      table={@table}
      editor={@editor}
      label="Costs and usage"
      empty="Add a support department and a team to begin."
      class="sheet-grid"
    >
      view cell(row, field) {
        <SheetCell sheet={@sheet} at={row.position} field={field}/>
      }
    </SteadyGrid>
  </section>
}

fn save(edits: [grid.Edit<SheetRow>]) -> Bool {
  size = state.sheet.size()
  state.edit_departments(edits.map(it => (copy it.before.name, it.after.department(size))))
}
