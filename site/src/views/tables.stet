// What the page's tables have in common.
import extra/data_table { Query }
import ../rules/sheet { max_departments }

// A table that isn't paged has fixed columns, which cut long amounts short. So those that aren't
// grids have one page, with room for every line.
pub const one_page = Query { page_size: max_departments + 1 }

// These are in pixels.
const letter_width = 9
const padding = 24

// How wide a grid's column has to be, to show each of these on one line.
pub fn width_on_screen(texts: [Text]) -> Int {
  longest = texts.map(text => text.char_count()).max() else 0
  longest * letter_width + padding
}
