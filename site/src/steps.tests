// What a person does on the page, and how the page tests read it back.
import test_tabs { BrowserTab, css, open_tab }
import ./rules/csv_files
import ./rules/sheet { Sheet }

// A table or a grid is always named by its panel, as in "#sheet", "#schedule" or "#results". Rows
// and columns count from 0. The sheet has the name, the kind, the cost and the unit, and its usage
// begins at 4. The schedule has its codes in column 1.
pub fn grid(panel: Str) -> Text { css("{panel} [role=grid]") }

pub fn cell(panel: Str, row: Int, column: Int) -> Text {
  css("{panel} [role=grid] tr[aria-rowindex='{row + 2}'] > :nth-child({column + 1})")
}

// Whether this cell is the one that the next key goes to.
pub fn has_cursor(tab: BrowserTab, panel: Str, row: Int, column: Int) -> Bool {
  tab.count(css("{panel} [role=grid]:focus-within")) == 1
    and tab.attribute(grid(panel), "aria-activedescendant")
      == tab.attribute(cell(panel, row, column), "id")
}

// Presses keys wherever the focus is, as in "1 0 0 shift+tab".
pub fn press_keys(tab: BrowserTab, keys: Str) {
  for key in keys.words() { tab.press(key) }
}

// How many pixels of the page are above the window.
pub fn scrolled(tab: BrowserTab) -> F64 { -tab.bounding_box(css("html")).y }

pub fn scroll_to(tab: BrowserTab, pixels: F64) {
  tab.scroll_by(css("html"), 0.0, pixels - scrolled(tab))
  expect scrolled(tab) == pixels
}

pub fn go_to(tab: BrowserTab, row: Int, column: Int, panel: Str = "#sheet") {
  tab.press_in(grid(panel), "ctrl+home")
  for _ in 0..row { tab.press("down") }
  for _ in 0..column { tab.press("right") }
}

pub fn begin_typing(tab: BrowserTab, row: Int, column: Int, text: Str, panel: Str = "#sheet") {
  go_to(tab, row, column, panel: panel)
  tab.press("enter")
  tab.type(css("{panel} [role=grid] :is(input, select)"), text)
}

pub fn enter(tab: BrowserTab, row: Int, column: Int, text: Str, panel: Str = "#sheet") {
  begin_typing(tab, row, column, text, panel: panel)
  tab.press("enter")
}

pub fn paste(tab: BrowserTab, row: Int, column: Int, text: Str, panel: Str = "#sheet") {
  go_to(tab, row, column, panel: panel)
  tab.paste(grid(panel), text)
}

pub fn pick(tab: BrowserTab, menu: Str, item: Str) {
  tab.click(menu)
  tab.click(item)
}

// The lines of the file, without its byte-order mark.
pub fn exported(tab: BrowserTab, item: Str) -> List<Text> {
  pick(tab, "Export", item)
  file = tab.downloads().last() else panic("nothing was exported")
  file.text().replace("\u{feff}", "").lines().map(line => "{line}")
}

pub fn open_file(tab: BrowserTab, name: Str, contents: [u8]) {
  tab.add_file(name, "text/csv", contents)
  tab.click("Open CSV")
  tab.type(css("input[type=file]"), name)
}

// Snow clearing is idle, and the other four departments have codes.
pub fn open_july() -> BrowserTab {
  tab = open_tab("/")
  open_file(
    tab,
    "july.csv",
    """
      Department,Account,Kind,Own cost,Unit,Snow clearing,Power,Repairs,Mill,Shop
      Snow clearing,,Support,,hours,8
      Power,0410,Support,9000,kWh,,5,10,60,30
      Repairs,0420,Support,4000,hours,,20,,30,50
      Mill,5100-01,Revenue,20000
      Shop,5200-01,Revenue,10000
      """,
  )
  tab
}

pub fn open_sheet(tab: BrowserTab, sheet: Sheet) {
  tab.add_file("sheet.csv", "text/csv", csv_files.write_sheet(sheet))
  tab.type(css("input[type=file]"), "sheet.csv")
}

// Another tab renames Books while this one is frozen, or has gone Back. Returns what it saved.
pub fn rename_unheard(tab: BrowserTab) -> Text {
  newer = (tab.stored(:unsent, "sheet") else panic("nothing is saved")).replace("Books", "Novels")
  tab.store(:unsent, "sheet", newer, is_heard: false)
  newer
}

// The rows of a panel's table, each with " | " between its cells.
pub fn rows(tab: BrowserTab, panel: Str) -> List<Text> {
  width = tab.texts(css("{panel} thead th")).size
  if width == 0 { return [] }
  var found = List<Text>()
  for row in tab.texts(css("{panel} tbody td")).chunks(width) { found.push(row.join(" | ")) }

  found
}

// What a grid shows, without its badges, or each figure's share of its row.
pub fn shown_cells(tab: BrowserTab, panel: Str) -> List<List<Text>> {
  rows(tab, panel).map(row => row.split_text(" | ").list().map(cell => {
    (cell.cut_text("% ").1 else cell).replace(" stuck", "").replace(" idle", "")
  }))
}

pub fn names(tab: BrowserTab) -> List<Text> { tab.texts(css("#sheet td .department")) }

pub fn column(tab: BrowserTab, panel: Str, at: Int) -> List<Text> {
  tab.texts(css("{panel} td:nth-child({at + 1})"))
}

// The support department that's picked in the picture, if there is one.
pub fn picked(tab: BrowserTab) -> List<Text> { tab.texts(css("#flow [aria-pressed=true] .name")) }

// The last of these is the Total.
pub fn final_charges(tab: BrowserTab) -> List<Text> { column(tab, "#results", 1) }

// Each department that has a code in the schedule, with its code.
pub fn codes(tab: BrowserTab) -> List<Text> {
  (departments, all) = (column(tab, "#schedule", 0), column(tab, "#schedule", 1))
  var found = List<Text>()
  for at, code in all {
    if not code.is_empty() { found.push("{departments[at]} {code}") }
  }

  found
}
