// One team's charge, by the department whose own cost each part began as.
import ../rules/figures { money, percent }
import ../rules/methods { Charges }
import ../rules/report
import ../rules/sheet { Sheet }
import ./comparison { Comparison }
import ./tones { DepartmentName }

pub view Breakdown(sheet: Sheet, charges: Charges, team: Int) {
  support = charges.reciprocal.charged_by_others(team)

  <section class="panel" id="breakdown" aria-labelledby="breakdown-heading">
    <header>
      <hgroup aria-live="polite">
        <h2 id="breakdown-heading">"{sheet.name_of(team)}, by original source"</h2>
        <p>
          "It's charged " <strong>{money(support)}</strong> " for support, on top of its own cost."
        </p>
      </hgroup>
    </header>
    <Comparison
      lines={report.sources(sheet, charges, team)}
      label="Sources of the charge"
      first_column="Source"
    >
      view heading(source, line) {
        <DepartmentName sheet={sheet} department={source}/>
        <small class="detail">
          if source == team {
            " its own cost"
          } else {
            " {percent(line.reciprocal, sheet.departments[source].cost)} of its cost"
          }
        </small>
      }
    </Comparison>
  </section>
}
