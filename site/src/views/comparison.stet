// A table of amounts by both methods, with their total.
import extra/data_table { Column, column }
import ../rules/figures { money, signed_money }
import ../rules/report { ResultLine }
import ./tables { one_page }

// `heading` draws the first cell of a line, and is given its department too.
pub view Comparison(
  lines: [ResultLine],
  label: Str,
  first_column: Str,
  heading: view(Int, ResultLine),
) {
  live rows = lines + [report.total(lines)]
  live table = data_table.table(
    @rows,
    line => "{line.department else -1}",
    columns(first_column),
    query: one_page,
  )

  <data_table.Table table={@table} label={label} class="comparison">
    view cell(line, field) {
      match field {
        "reciprocal" => <strong>{money(line.reciprocal)}</strong>
        "direct" => "{money(line.direct)}"
        "difference" => <span class.more={line.difference() > 0} class.less={line.difference() < 0}>
          {signed_money(line.difference())}
        </span>
        else => if line.department is some(at) {
          heading(at, line)
        } else {
          <strong class="total">{line.name}</strong>
        }
      }
    }
  </data_table.Table>
}

fn columns(first: Str) -> List<Column> {
  [
    column("name", first, sortable: false, cell_class: "wrap"),
    column("reciprocal", "Final charge", sortable: false),
    column("direct", "Direct method", sortable: false),
    column("difference", "Difference", numeric: true, has_data: false),
  ]
}
