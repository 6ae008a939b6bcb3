// The grid in which costs and usage are typed.
import extra/data_table
import extra/data_table/cells { Cell }
import extra/data_table/grid
import ../rules/figures { percent, quantity }
import ../rules/sheet { Sheet }
import ../state
import ./grid_columns { columns }
import ./grid_row { GridRow, usage_fields }
import ./sheet_tools { SheetTools }
import ./tones { DepartmentName, tone }
import ./unsaved { AskBeforeLeaving }

pub view SheetGrid() {
  // A parameter would hold the sheet as it was last drawn, without a row that has just been added.
  live sheet = state.sheet
  live rows = List.filled_by(@sheet.size(), at => GridRow(at, @sheet.departments[at]))
  live table = data_table.table(@rows, row => row.name, columns(@sheet), is_paged: false)

  var refusals = 0

  // No cell is locked, since a paste would skip it and keep the rest. The sheet refuses instead.
  live cursor =
    grid.cursor(@table, can_edit: (_, _) => true, on.edit: if not save(value) { @refusals += 1 })

  live current = @cursor.cell.map(cell => cell.line) else 0

  // An entry that's still open was typed for the sheet as it was, whose columns may have moved.
  task drop_stale_entry {
    restart on @sheet

    if @cursor.editing is not none { @cursor.cancel() }
  }

  // The grid says "Changed 2 cells" of any paste that it hands over. Canceling takes that back.
  task retract_news {
    restart on @refusals

    @cursor.cancel()
  }

  fn go_to_name(line: Size) {
    @cursor.go_to(Cell { line, column: 0 })
    Window.focus(@cursor.id)
  }

  <section class="panel" id="sheet" aria-labelledby="sheet-heading">
    <header>
      <hgroup>
        <h2 id="sheet-heading">"Costs and usage"</h2>
        <p>
          "Along each support department's row, type how much of its service the others used. "
          "Its own use isn't charged."
        </p>
      </hgroup>
      <SheetTools
        current={@sheet.departments.get(@current)}
        on.add={go_to_name(value)}
        on.edit_cell={@cursor.open()}
      />
    </header>
    <grid.Grid
      table={@table}
      cursor={@cursor}
      label="Costs and usage"
      empty="Add a support department and a team to begin."
      class="pin-first sheet-grid"
    >
      view cell(row, field) {
        if usage_fields.find(field) is some(user) {
          <UsageCell sheet={@sheet} provider={row.position} user={user}/>
        } else {
          match field {
            "name" => <NameCell sheet={@sheet} department={row.position}/>
            "kind" => <span class="muted">{row.kind.label}</span>
            "cost" => "{row.cost}"
            else => if row.kind == :support {
              <span class="muted">{row.unit}</span>
            } else {
              <span class="unused"></span>
            }
          }
        }
      }
    </grid.Grid>
    <AskBeforeLeaving when={@cursor.editing is not none}/>
  </section>
}

fn save(edits: [grid.Edit<GridRow>]) -> Bool {
  size = state.sheet.size()
  state.edit_departments(edits.map(it => (copy it.before.name, it.after.department(size))))
}

view NameCell(sheet: Sheet, department: Int) {
  is_stuck = state.outcome.is_stuck(department) and not sheet.awaits_usage()

  <span class="name" class.stuck={is_stuck}>
    <DepartmentName sheet={sheet} department={department}/>
    if is_stuck { <span class="badge danger">"stuck"</span> }
  </span>
}

// The figure, and its share of the row. The larger the share, the stronger the cell's color.
view UsageCell(sheet: Sheet, provider: Int, user: Int) {
  department = sheet.departments[provider]
  figure = department.usage[user]

  if department.kind == :revenue {
    <span class="unused"></span>
  } else if provider == user {
    <span class="usage own" data-tip="A department isn't charged for its own service.">
      if figure > 0 { {quantity(figure)} }
    </span>
  } else if figure > 0 {
    total = sheet.charged_row(provider).sum()
    <span class="usage tone-{tone(sheet, provider)}" style.--share="{F64(figure) / F64(total)}">
      <small>"{percent(figure, total)} "</small>
      {quantity(figure)}
    </span>
  }
}
