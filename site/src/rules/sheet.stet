// What the controller types: the departments, their own costs, and who used whose service.
import json { Json }
import unicode
import ./figures { Cost, Usage, is_nothing, max_usage }
import ./names { first_repeat, names_match }
import ./ratios { is_double }

// The grid can only edit a fixed number of columns, and exact arithmetic gets slow on far more.
pub const max_departments = 36

pub table Kind | label: Str {
  support      | "Support"
  revenue      | "Revenue"
}

pub Kind is Json

pub type Name = Text where not it.is_blank(), "can't be blank"

pub data Department {
  key name: Name,
  kind: Kind,
  cost: Cost = 0,
  // What its service is measured in, such as "hours".
  unit: Text = "",
  // How much of its service each department used, in the sheet's order. A revenue team's figures
  // don't count, but they're kept in case it's made a support department again.
  usage: List<Usage> = [],
  // The code of its account in the ledger, which is empty if it has none.
  code: Text = "",
}

// Saved sheets call the code "account".
pub Department is Json { code as "account" }

pub type Refusal = too_many | same_name(Text) | too_large | not_a_service(Text)

pub fn Refusal.message(self) -> Text {
  match self {
    :too_many => "A sheet holds up to {max_departments} departments."
    :same_name(name) => "Two departments can't both be called {name}."
    :too_large => "Those figures are too large to double."
    :not_a_service(name) => "{name} is a revenue team, so its row takes no unit or usage."
  }
}

// What a department becomes when its row is typed or pasted over. A team's row hides its unit and
// usage, so nothing new may go there, and blanks leave what's hidden as it is.
pub fn Department.edited_to(self, typed: Department) -> Department fails Refusal {
  require typed.usage.size == @usage.size

  if typed.kind == :support { return typed }
  unit = if typed.unit != @unit and is_nothing(typed.unit) { "" } else { typed.unit }
  if @kind == :support { return Department { ..typed, unit } }
  if not unit.is_empty() and unit != @unit { fail Refusal.not_a_service(@name) }
  for user, figure in typed.usage {
    if figure != 0 and figure != @usage[user] { fail Refusal.not_a_service(@name) }
  }

  Department { ..typed, unit: @unit, usage: @usage }
}

pub type Sheet { pub title: Text, pub readonly departments: List<Department> }
  claim @departments.size <= max_departments
  // The table of usage is square.
  claim every department in @departments { department.usage.size == @departments.size }

pub Sheet is Json

pub fn Sheet.new(title: Str, take departments: List<Department>) -> Sheet fails Refusal {
  require departments.all(department => department.usage.size == departments.size)
  claim if succeeds { result.title == title and result.departments == departments }

  if departments.size > max_departments { fail Refusal.too_many }
  if first_repeat(departments.map(it => "{it.name}")) is some(name) { fail Refusal.same_name(name) }

  Sheet { title, departments }
}

// Saved text may have been changed by hand, so its names are checked again.
pub fn read_saved(text: Str) -> Sheet? {
  saved = try json.try_decode<Sheet>(text)
  Sheet(saved.title, saved.departments) catch _ { return none }
}

pub fn Sheet.size(self) -> Size { @departments.size }

pub fn Sheet.name_of(self, at: Int) -> Text { @departments[at].name }

// Writes "A", "A and B" or "A, B and C".
pub fn Sheet.list_names(self, departments: [Int]) -> Text {
  var names = departments.map(at => @name_of(at))
  last = names.pop() else return ""
  if names.is_empty() { last } else { "{names.join(", ")} and {last}" }
}

pub fn Sheet.total_cost(self) -> Int {
  claim result == @departments.map(department => department.cost).sum()

  @departments.sum(department => department.cost)
}

pub fn Sheet.position_of(self, name: Str) -> Size? {
  @departments.find_where(department => names_match(department.name, name))
}

// Capitals don't make another name. The claims say so apart from names.stet, which they check.
spec fn is_same_name(one: Str, other: Str) -> Bool {
  unicode.name_key(one) == unicode.name_key(other)
}

spec fn Sheet.has_name(self, name: Str) -> Bool {
  any department in @departments { is_same_name(department.name, name) }
}

pub spec fn Sheet.has_kind(self, at: Int, kind: Kind) -> Bool {
  0 <= at < @size() and @departments[at].kind == kind
}

pub fn Sheet.positions_of(self, kind: Kind) -> List<Int> {
  claim every at: Int { result.has(at) == @has_kind(at, kind) }
  claim every later in 0..result.size {
    every earlier in 0..later { result[earlier] < result[later] }
  }

  List.filled_by(@size(), at => at).filter(at => @departments[at].kind == kind)
}

// The usage that `user` is charged for. A revenue team charges nobody. Nor does a department charge
// itself, since that cost would only go round again and leave in the same proportions.
pub fn Sheet.charged_usage(self, provider: Int, user: Int) -> Usage {
  require 0 <= provider < @size() and 0 <= user < @size()

  department = @departments[provider]
  if department.kind == :revenue or provider == user { 0 } else { department.usage[user] }
}

pub fn Sheet.charged_row(self, provider: Int) -> List<Usage> {
  require 0 <= provider < @size()

  List.filled_by(@size(), user => @charged_usage(provider, user))
}

// The table that the charges follow, said again for claims.
pub spec fn Sheet.charged_table(self) -> [[Usage]] {
  range_list(0, @size()).map(provider => range_list(0, @size()).map(user => {
    if @has_kind(provider, :support) and user != provider {
      @departments[provider].usage[user]
    } else {
      Usage(0)
    }
  }))
}

// There are support departments, but what they provided hasn't been typed yet.
pub fn Sheet.awaits_usage(self) -> Bool {
  supports = @positions_of(:support)
  not supports.is_empty() and supports.all(at => @departments[at].usage.sum() == 0)
}

// The revenue teams whose rows have a figure, which nobody is charged for.
pub fn Sheet.teams_with_usage(self) -> List<Int> {
  claim every at: Int {
    result.has(at)
      == (@has_kind(at, :revenue) and any figure in @departments[at].usage { figure != 0 })
  }

  @positions_of(:revenue).filter(at => @departments[at].usage.any(figure => figure > 0))
}

// Each edit has a department's name as it was, and its row as it's been typed. They're all made or
// all refused. Codes aren't typed in the sheet, so any in those rows are ignored.
pub fn Sheet.with_edits(self, edits: [(Text, Department)]) -> Sheet fails Refusal {
  claim if succeeds { result.size() == @size() }

  // A name that was in the sheet has the code that it had, whichever row it's in now.
  claim if succeeds {
    every now in result.departments {
      if @has_name(now.name) {
        any was in @departments { is_same_name(was.name, now.name) and was.code == now.code }
      }
    }
  }

  // A new name takes its row's code, unless the department that had it is still there.
  claim if succeeds {
    every at, now in result.departments {
      was = @departments[at]
      if not @has_name(now.name) {
        now.code == if result.has_name(was.name) { "" } else { was.code }
      }
    }
  }

  var departments = copy @departments
  for (name, typed) in edits {
    at = @position_of(name) else panic("an edit is for one of the sheet's rows")
    departments[at] = @departments[at].edited_to(typed)
  }

  codes = List.filled_by(@size(), at => @code_after_edit(departments, at))
  for at, edit department in departments { department.code = codes[at] }

  Sheet(@title, departments)
}

// The code that belongs in a row, once this sheet's rows have been edited to these.
pub fn Sheet.code_after_edit(self, edited: [Department], at: Int) -> Text {
  if @position_of(edited[at].name) is some(was) { return @departments[was].code }
  has_moved = edited.any(it => names_match(it.name, @departments[at].name))
  if has_moved { "" } else { @departments[at].code }
}

pub fn Sheet.has_codes(self) -> Bool { @departments.any(it => not it.code.is_empty()) }

pub fn Sheet.set_code(edit self, at: Size, code: Str) {
  require at < @size()
  claim @title == old @title and @size() == old @size()
  claim every other, was in old @departments {
    @departments[other] == if other == at { Department { ..was, code } } else { was }
  }

  @departments[at].code = code
}

// Adds an empty department after the others of its kind, and returns its position.
pub fn Sheet.add(edit self, kind: Kind) -> Size fails Refusal {
  claim fails == (old @size() == max_departments)
  claim if fails { identical(self, old self) } else { is_without(old self, self, result) }

  if @size() == max_departments { fail Refusal.too_many }
  at = match kind {
    :support =>
      @departments.find_last_where(other => other.kind == kind).map(last => last + 1) else 0
    :revenue => @size()
  }

  added = Department { name: @unused_name(kind), kind, usage: List.filled(@size(), 0) }
  @departments.insert(at, added)
  for edit department in @departments { department.usage.insert(at, 0) }

  at
}

fn Sheet.unused_name(self, kind: Kind) -> Name {
  stem = if kind == :support { "Support" } else { "Team" }
  var number = @positions_of(kind).size + 1
  while @position_of("{stem} {number}") is not none { number += 1 }

  "{stem} {number}"
}

// Removes a department's row and its column.
pub fn Sheet.remove(edit self, at: Size) {
  require at < @size()
  claim is_without(self, old self, at)

  _ = @departments.remove(at)
  for edit department in @departments { _ = department.usage.remove(at) }
}

// The smaller sheet lacks one row and its column. Every other figure has the same provider and
// user.
spec fn is_without(smaller: Sheet, larger: Sheet, missing: Int) -> Bool {
  0 <= missing < larger.size()
    and smaller.title == larger.title
    and smaller.size() == larger.size() - 1
    and every at, kept in smaller.departments {
      full = larger.departments[if at < missing { at } else { at + 1 }]
      kept.name == full.name
        and kept.kind == full.kind
        and kept.cost == full.cost
        and kept.unit == full.unit
        and kept.code == full.code
        and kept.usage == full.usage.without(missing)
    }
}

// Doubles every usage figure for one service.
pub fn Sheet.double_usage(edit self, provider: Size) fails Refusal {
  require provider < @size()
  claim fails == (old @departments)[provider].usage.any(figure => 2 * figure > max_usage)
  claim if fails {
    identical(self, old self)
  } else {
    has_one_service_doubled(self, old self, provider)
  }

  edit usage = @departments[provider].usage
  if usage.any(figure => figure * 2 > max_usage) { fail Refusal.too_large }
  usage = usage.map(figure => figure * 2)
}

// The two sheets differ only in that every usage figure of one service is doubled.
pub spec fn has_one_service_doubled(after: Sheet, before: Sheet, service: Int) -> Bool {
  after.title == before.title and after.size() == before.size() and every at in 0..before.size() {
    (now, was) = (after.departments[at], before.departments[at])
    now.name == was.name
      and now.kind == was.kind
      and now.cost == was.cost
      and now.unit == was.unit
      and now.code == was.code
      and if at == service { is_double(now.usage, was.usage) } else { now.usage == was.usage }
  }
}
