// The example is read from README.md itself, so the two can't drift apart.
import test_tabs { css, open_tab }
import ./steps { exported, open_file, rows }

with test_tabs

const readme: Str = embed "../../README.md"

// The file to open is the first of these, and the journal is the second.
fn csv_blocks() -> List<Text> {
  readme.split_text("```csv\n").list()[1..].map(rest => "{rest.cut_text("```").0}")
}

test "README.md's example gives the figures that it shows" {
  [sheet, journal] = csv_blocks() else panic("the example has two files")
  tab = open_tab("/")
  open_file(tab, "March.csv", sheet)

  results = [tab.texts(css("#results th")).join(" | ")] + rows(tab, "#results")
  expect readme.lines().filter(line => line.starts_with("| ")).join("\n")
    == results.map(row => "| {row} |").join("\n")
  [it, hr] = tab.texts(css("#working strong")) else panic("there are two support departments")
  expect readme.contains("IT's *full cost* is {it} and HR's is {hr}.")

  expect exported(tab, "Journal as CSV").join("\n") == journal.trim()
  expect readme.contains("You get `{tab.downloads()[0].name}`")
}
