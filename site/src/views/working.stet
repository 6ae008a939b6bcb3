// The equation for each support department, its answer, and the rate that follows from that.
import fields { Fields }
import extra/data_table { Column, column }
import ../rules/booking { Closing }
import ../rules/figures { fine_money, money, percent, quantity }
import ../rules/full_costs { FullCost }
import ../rules/sheet { Sheet }
import ./tables { one_page }
import ./tones { DepartmentName }

type Row { department: Int, full_cost: Text, rate: Text, usage: Text? }
Row is Fields

pub view Working(sheet: Sheet, solved: [FullCost], closing: Closing) {
  live rows = sheet.positions_of(:support).map(at => row_for(sheet, solved, closing, at))
  live table = data_table.table(@rows, row => "{row.department}", columns(), query: one_page)

  <section class="panel" id="working" aria-labelledby="working-heading">
    <header>
      <hgroup>
        <h2 id="working-heading">"The circles, solved"</h2>
        <p>"Each full cost depends on the others. Everyone pays the rate for what they used."</p>
      </hgroup>
    </header>
    <data_table.Table table={@table} label="Full costs and rates" class="working">
      view cell(row, field) {
        match field {
          "full_cost" => <strong>{row.full_cost}</strong>
          "rate" => <span>
            <span class="rate">{row.rate}</span>
            if row.usage is some(usage) { <small class="detail">" × {usage}"</small> }
          </span>
          else => {
            <DepartmentName sheet={sheet} department={row.department}/>
            <small class="detail">" = {equation(sheet, row.department)}"</small>
          }
        }
      }
    </data_table.Table>
  </section>
}

fn columns() -> List<Column> {
  [
    column("equation", "Department", cell_class: "wrap", has_data: false),
    column("full_cost", "Full cost", sortable: false, numeric: true),
    column("rate", "Rate", sortable: false, numeric: true),
  ]
}

fn row_for(sheet: Sheet, solved: [FullCost], closing: Closing, department: Int) -> Row {
  // Only an idle department has nothing to solve.
  full = solved.first_where(it => it.department == department)
    else return Row { department, full_cost: money(0), rate: "idle", usage: none }

  shown = if closing is :booked(booking) {
    some(booking.passed_on(department))
  } else {
    full.cents()
  }

  total = sheet.charged_row(department).sum()
  Row {
    department,
    full_cost: shown.map(cents => money(cents)) else "too large to show",
    rate: full.rate(total).map(rate => fine_money(rate)) else "too large to show",
    usage: "{quantity(total)} {sheet.departments[department].unit}",
  }
}

fn equation(sheet: Sheet, user: Int) -> Text {
  var text = money(sheet.departments[user].cost)
  for provider in sheet.positions_of(:support) {
    row = sheet.charged_row(provider)
    if row[user] > 0 {
      text += " + {percent(row[user], row.sum())} of {sheet.name_of(provider)}"
    }
  }

  text
}
