// What a person does on the page, and how the page tests read it back.
import test_tabs { BrowserTab, css, open_tab }
import ./rules/csv_files
import ./rules/sheet { Sheet }

pub const grid = "#sheet [role=grid]"

// Rows and columns count from 0. Columns 0 to 3 are the name, the kind, the cost and the unit, and
// the usage begins at 4.
pub fn go_to(tab: BrowserTab, row: Int, column: Int) {
  tab.press_in(css(grid), "ctrl+home")
  for _ in 0..row { tab.press("down") }
  for _ in 0..column { tab.press("right") }
}

// `panel` is "sheet" or "schedule".
pub fn cell(panel: Str, row: Int, column: Int) -> Text {
  css("#{panel} [role=grid] tr[aria-rowindex='{row + 2}'] > :nth-child({column + 1})")
}

// Whether this cell is the one that the next key goes to.
pub fn has_cursor(tab: BrowserTab, panel: Str, row: Int, column: Int) -> Bool {
  tab.count(css("#{panel} [role=grid]:focus-within")) == 1
    and tab.attribute(css("#{panel} [role=grid]"), "aria-activedescendant")
      == tab.attribute(cell(panel, row, column), "id")
}

// Presses keys wherever the focus is, as in "1 0 0 shift+tab".
pub fn press_keys(tab: BrowserTab, keys: Str) {
  for key in keys.words() { tab.press(key) }
}

// How many pixels of the page are above the window.
pub fn scrolled(tab: BrowserTab) -> F64 { -tab.bounding_box(css("html")).y }

pub fn scroll_to(tab: BrowserTab, pixels: F64) {
  tab.scroll_by(css("html"), 0.0, pixels - scrolled(tab))
  expect scrolled(tab) == pixels
}

pub fn begin_typing(tab: BrowserTab, row: Int, column: Int, text: Str) {
  go_to(tab, row, column)
  tab.press("enter")
  tab.type(css("{grid} input, {grid} select"), text)
}

pub fn enter(tab: BrowserTab, row: Int, column: Int, text: Str) {
  begin_typing(tab, row, column, text)
  tab.press("enter")
}

pub fn paste(tab: BrowserTab, row: Int, column: Int, text: Str) {
  go_to(tab, row, column)
  tab.paste(css(grid), text)
}

pub const schedule_grid = "#schedule [role=grid]"

pub fn go_to_code(tab: BrowserTab, row: Int) {
  tab.press_in(css(schedule_grid), "ctrl+home")
  for _ in 0..row { tab.press("down") }
  tab.press("right")
}

pub fn begin_code(tab: BrowserTab, row: Int, code: Str) {
  go_to_code(tab, row)
  tab.press("enter")
  tab.type(css("{schedule_grid} input"), code)
}

pub fn enter_code(tab: BrowserTab, row: Int, code: Str) {
  begin_code(tab, row, code)
  tab.press("enter")
}

pub fn pick(tab: BrowserTab, menu: Str, item: Str) {
  tab.click(menu)
  tab.click(item)
}

// The lines of the file, without its byte-order mark.
pub fn exported(tab: BrowserTab, item: Str) -> List<Text> {
  pick(tab, "Export", item)
  file = tab.downloads().last() else panic("nothing was exported")
  file.text().replace("\u{feff}", "").lines().map(line => "{line}")
}

pub fn open_file(tab: BrowserTab, name: Str, contents: [u8]) {
  tab.add_file(name, "text/csv", contents)
  tab.click("Open CSV")
  tab.type(css("input[type=file]"), name)
}

// Snow clearing is idle, and the other four departments have codes.
pub fn open_july() -> BrowserTab {
  tab = open_tab("/")
  open_file(
    tab,
    "july.csv",
    """
      Department,Account,Kind,Own cost,Unit,Snow clearing,Power,Repairs,Mill,Shop
      Snow clearing,,Support,,hours,8
      Power,0410,Support,9000,kWh,,5,10,60,30
      Repairs,0420,Support,4000,hours,,20,,30,50
      Mill,5100-01,Revenue,20000
      Shop,5200-01,Revenue,10000
      """,
  )
  tab
}

pub fn open_sheet(tab: BrowserTab, sheet: Sheet) {
  tab.add_file("sheet.csv", "text/csv", csv_files.write_sheet(sheet))
  tab.type(css("input[type=file]"), "sheet.csv")
}

// The rows of the table that's inside `selector`, each with " | " between its cells.
pub fn rows(tab: BrowserTab, selector: Str) -> List<Text> {
  width = tab.texts(css("{selector} thead th")).size
  if width == 0 { return [] }
  var found = List<Text>()
  for row in tab.texts(css("{selector} tbody td")).chunks(width) { found.push(row.join(" | ")) }

  found
}

// What a grid shows, without its badges, or each figure's share of its row.
pub fn shown_cells(tab: BrowserTab, selector: Str) -> List<List<Text>> {
  rows(tab, selector).map(row => row.split_text(" | ").list().map(cell => {
    (cell.cut_text("% ").1 else cell).replace(" stuck", "").replace(" idle", "")
  }))
}

pub fn names(tab: BrowserTab) -> List<Text> { tab.texts(css("#sheet td .department")) }
