// How the sheet and the schedule are cut into blocks of columns that each fit across the paper.
import extra/data_table { Column, column, total_width }
import ../rules/figures { money, quantity }
import ../rules/schedule { ScheduleColumn, ScheduleLine }
import ../rules/sheet { Sheet }
import ./schedule_row { field_of }
import ./sheet_row { usage_fields }

// These are in pixels. The room is what's inside a panel on landscape Letter, and A4 is wider.
const room = 900
const letter_width = 7
const padding = 18
const name_width = 150

// A word with more letters than this is broken across lines. A figure never is.
const longest_word = 14

// `rows` has positions in the sheet, or among the schedule's lines.
pub data Block { rows: List<Int>, columns: List<Column> }

// The first block has every department's cost. Those after it only need the rows that have usage.
pub fn sheet_blocks(sheet: Sheet) -> List<Block> {
  supports = sheet.positions_of(:support)
  cost_width = width_on_paper(sheet.departments.map(it => money(it.cost)), [])
  unit_width = width_on_paper([], supports.map(at => sheet.departments[at].unit))
  first: List<Column> = [
    column("kind", "Kind", width: width_on_paper([], ["Revenue"]), has_data: false),
    column(
      "cost",
      "Own cost",
      width: cost_width,
      numeric: true,
      cell_class: "cost-cell",
      has_data: false,
    ),
    column("unit", "Unit", width: unit_width, has_data: false),
  ]

  everyone = List.filled_by(sheet.size(), at => at)
  cut = cut_to_fit(first + everyone.map(user => usage_column(sheet, supports, user)))
  List
    .filled_by(cut.size, at => Block {
      rows: if at == 0 { everyone } else { supports },
      columns: cut[at],
    })
    .filter(block => not block.rows.is_empty())
}

// Each of the schedule's blocks has every line.
pub fn schedule_blocks(sheet: Sheet, lines: [ScheduleLine]) -> List<Block> {
  after_names = schedule.columns(sheet).filter(it => it != :name)
  cut = cut_to_fit(after_names.map(it => schedule_column(sheet, lines, it)))
  cut.map(columns => Block { rows: List.filled_by(lines.size, at => at), columns })
}

fn schedule_column(sheet: Sheet, lines: [ScheduleLine], shown: ScheduleColumn) -> Column {
  (heading, texts) = (shown.heading(sheet), lines.map(line => line.text_in(shown, money)))
  if not shown.is_amount() {
    return column(field_of(shown), heading, width: width_on_paper([], texts), has_data: false)
  }

  column(
    field_of(shown),
    heading,
    width: width_on_paper(texts, [heading]),
    numeric: true,
    cell_class: "cost-cell",
    has_data: false,
  )
}

// Each block has the departments' names, and then as many of the columns as fit.
fn cut_to_fit(columns: [Column]) -> List<List<Column>> {
  names = column("name", "Department", width: name_width, has_data: false)
  var block: List<Column> = [names], done = List<List<Column>>()
  for next in columns {
    if total_width(block) + total_width([next]) > room { done.push(replace(edit block, [names])) }
    block.push(next)
  }

  done + [block]
}

fn usage_column(sheet: Sheet, supports: [Int], user: Int) -> Column {
  name = sheet.name_of(user)
  figures = supports.map(at => quantity(sheet.departments[at].usage[user]))
  column(
    usage_fields[user],
    name,
    width: width_on_paper(figures, [name]),
    numeric: true,
    cell_class: "usage-cell",
    has_data: false,
  )
}

// No column is narrower than its heading's "used by".
fn width_on_paper(figures: [Text], phrases: [Text]) -> Int {
  var letters = "used by".size
  for figure in figures { letters = max(letters, figure.size) }
  for phrase in phrases {
    for word in phrase.words() { letters = max(letters, min(word.size, longest_word)) }
  }

  letters * letter_width + padding
}
