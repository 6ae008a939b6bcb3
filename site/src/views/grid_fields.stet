// extra/data_table/grid edits and copies a record's fields, but not a list's items. So a row's list
// of figures is laid out in six records of six fields, from "a.a" to "f.f".
import fields { Fields }
import ../rules/sheet { max_departments }

pub type Six<T> { a: T, b: T, c: T, d: T, e: T, f: T }
pub Six<T: Fields> is Fields

pub type SixBySix<T> = Six<Six<T>>

// Lays out an item for each position from 0 to 35.
pub fn six_by_six<T>(item: fn(Int) -> T) -> SixBySix<T> {
  six_of(outer => six_of(inner => item(outer * 6 + inner)))
}

fn six_of<T>(item: fn(Int) -> T) -> Six<T> {
  Six { a: item(0), b: item(1), c: item(2), d: item(3), e: item(4), f: item(5) }
}

pub fn items_of<T: Copy>(laid_out: SixBySix<T>) -> List<T> {
  laid_out.items().flat_map(six => six.items())
}

fn Six.items<T: Copy>(self) -> List<T> { [@a, @b, @c, @d, @e, @f] }

const letters: List<Text> = ["a", "b", "c", "d", "e", "f"]

// The grid's name for each position, inside a field that's laid out this way.
pub fn fields_in(field: Str) -> List<Text> {
  letters.flat_map(outer => letters.map(inner => "{field}.{outer}.{inner}"))
}

expect fields_in("usage").size == max_departments
expect items_of(six_by_six(at => at)) == List.filled_by(max_departments, at => at)
