// What each revenue team finally bears, or why that can't be said yet.
import icons { Icon }
import ../rules/dead_ends { DeadEnd }
import ../rules/figures { money }
import ../rules/methods { Charges }
import ../rules/report
import ../rules/sentences
import ../rules/sheet { Sheet }
import ./comparison { Comparison }
import ./tones { tone }

pub view Results(sheet: Sheet, charges: Charges, idle: [Int], selected: Int, on.select: Text) {
  <section class="panel" id="results" aria-labelledby="results-heading">
    <header>
      <hgroup>
        <h2 id="results-heading">"What each team finally bears"</h2>
        <p>"The final charge follows every circle. The simpler direct method ignores them."</p>
      </hgroup>
    </header>
    <Comparison
      lines={report.final_charges(sheet, charges)}
      label="Final charges"
      first_column="Select a team"
    >
      view heading(at, line) {
        if sheet.departments[at].kind == :revenue {
          <button
            class="plain row-link team"
            aria-current={if at == selected { some("true") } else { none }}
            on.click={on.select(line.name)}
          >
            {line.name}
            <SourceBar sheet={sheet} charges={charges} team={at}/>
          </button>
        } else {
          <span class="muted">{line.name}</span>
        }
      }
    </Comparison>
    <p class="note balanced">
      <Icon name={icons.circle_check}/>
      "Adds up to the original costs of {money(sheet.total_cost())}, to the cent."
    </p>
    if not report.stranded(sheet, charges).is_empty() {
      <p class="note muted">
        <Icon name={icons.info}/>
        "The direct method can't pass on the cost of a department that serves no team directly."
      </p>
    }
    if sentences.idle_note(sheet, idle) is some(note) {
      <p class="note muted" id="idle"><Icon name={icons.info}/>{note}</p>
    }
  </section>
}

view SourceBar(sheet: Sheet, charges: Charges, team: Int) {
  largest = charges.reciprocal.charges.max() else 0

  <span class="bar" aria-hidden="true">
    for line in report.sources(sheet, charges, team) key line.name {
      if line.department is some(source) and line.reciprocal > 0 {
        width = 100.0 * F64(line.reciprocal) / F64(largest)
        <span class="tone-{tone(sheet, source)}" style.width="{width}%"></span>
      }
    }
  </span>
}

pub view NoUsage() {
  <section class="panel">
    <hgroup>
      <h2>"No usage yet"</h2>
      <p>
        "Click a cell and type, or paste a block from a spreadsheet. The charges will appear here."
      </p>
    </hgroup>
  </section>
}

pub view Blocked(sheet: Sheet, dead_ends: [DeadEnd], idle: [Int]) {
  <section class="panel blocked" id="blocked" role="alert">
    <h2><Icon name={icons.triangle_alert}/>"No result: some costs can't reach a revenue team"</h2>
    <ul>
      for at, dead_end in dead_ends key at { <li>{sentences.describe(sheet, dead_end)}</li> }
    </ul>
    if sentences.charged_idle_note(sheet, dead_ends, idle) is some(note) {
      <p id="charged-idle">{note}</p>
    }
    if sheet.positions_of(:revenue).is_empty() {
      <p>"Add a revenue team, and type what it used."</p>
    } else {
      <p id="way-out">{sentences.way_out(sheet, dead_ends)}</p>
    }
  </section>
}
