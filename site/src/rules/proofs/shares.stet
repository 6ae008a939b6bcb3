part of shares

// The departments with the lowest number would otherwise be a trap, since an average is only as low
// as the lowest number if all that it's made of are.
proof fn averages_are_not_negative(usage: [[Usage]], numbers: [Int]) {
  require are_averages(usage, numbers) and has_no_trap(usage)
  require every at in 0..usage.size {
    if has_no_users(usage[at]) { numbers[at] >= 0 }
  }

  claim every number in numbers { number >= 0 }

  least = least_of(numbers)
  if least < 0 {
    lowest = numbers.map(number => number == least)
    prove every member in 0..usage.size {
      every user in 0..usage.size {
        if lowest[member] and usage[member][user] > 0 { lowest[user] }
      }
    } by {
      average_is_above_least(usage[member], numbers, least)
    }
  }
}

spec fn least_of(numbers: [Int]) -> Int {
  claim every number in numbers { result <= number }
  claim result == 0 or numbers.has(result)

  last = numbers.last() else return 0
  min(least_of(numbers[..numbers.size - 1]), last)
}

proof fn average_is_above_least(row: [Usage], numbers: [Int], least: Int) {
  require row.size == numbers.size and every number in numbers { least <= number }
  claim sum_of_products(row, numbers) >= row.sum() * least
  claim every user in 0..row.size {
    if row[user] > 0 and numbers[user] > least { sum_of_products(row, numbers) > row.sum() * least }
  }

  last = row.size - 1
  if last >= 0 { average_is_above_least(row[..last], numbers[..last], least) }
}

spec fn mix(a: Int, left: [Int], b: Int, right: [Int]) -> [Int] {
  require left.size == right.size

  range_list(0, left.size).map(at => a * left[at] + b * right[at])
}

proof fn products_mix(row: [Usage], a: Int, left: [Int], b: Int, right: [Int], mixed: [Int]) {
  require row.size == left.size == right.size == mixed.size
  require every at in 0..row.size { mixed[at] == a * left[at] + b * right[at] }
  claim sum_of_products(row, mixed)
    == a * sum_of_products(row, left) + b * sum_of_products(row, right)

  last = row.size - 1
  if last >= 0 {
    products_mix(row[..last], a, left[..last], b, right[..last], mixed[..last])
  }
}

proof fn averages_mix(usage: [[Usage]], a: Int, left: [Int], b: Int, right: [Int]) {
  require are_averages(usage, left) and are_averages(usage, right)
  claim are_averages(usage, mix(a, left, b, right))

  mixed = mix(a, left, b, right)
  prove every at in 0..usage.size {
    sum_of_products(usage[at], mixed) == usage[at].sum() * mixed[at]
  } by {
    products_mix(usage[at], a, left, b, right, mixed)
  }
}

// Two sets of averages that are in proportion where costs come to rest are in proportion
// everywhere.
proof fn averages_agree(usage: [[Usage]], a: Int, left: [Int], b: Int, right: [Int]) {
  require are_averages(usage, left) and are_averages(usage, right) and has_no_trap(usage)
  require every at in 0..usage.size {
    if has_no_users(usage[at]) { a * left[at] == b * right[at] }
  }

  claim every at in 0..usage.size { a * left[at] == b * right[at] }

  // Their difference isn't negative, whichever way round it's taken.
  averages_mix(usage, a, left, -b, right)
  averages_are_not_negative(usage, mix(a, left, -b, right))
  averages_are_not_negative(usage, mix(-a, left, b, right))
}

spec fn totals_of(columns: [[Int]], size: Int) -> [Int] {
  require every column in columns { column.size == size }

  range_list(0, size).map(at => columns.sum(column => column[at]))
}

proof fn totals_are_averages(usage: [[Usage]], columns: [[Int]], ones: [Int]) {
  require are_averages(usage, ones) and every column in columns { are_averages(usage, column) }
  claim are_averages(usage, totals_of(columns, usage.size))

  last = columns.size - 1
  if last < 0 {
    averages_mix(usage, 0, ones, 0, ones)
  } else {
    totals_are_averages(usage, columns[..last], ones)
    averages_mix(usage, 1, totals_of(columns[..last], usage.size), 1, columns[last])
  }
}

proof fn only_one_column_counts(columns: [[Int]], source: Int, own: Int) {
  require 0 <= own and every at, column in columns {
    0 <= source < column.size and (at == own or column[source] == 0)
  }

  claim columns.sum(column => column[source])
    == if own < columns.size { columns[own][source] } else { 0 }

  if columns.size > 0 {
    only_one_column_counts(columns[..columns.size - 1], source, own)
  }
}

pub proof fn nothing_is_passed_on(row: [Usage], numbers: [Int]) {
  require has_no_users(row) and row.size == numbers.size
  claim sum_of_products(row, numbers) == 0 and row.sum() == 0
}

proof fn products_turn_round(row: [Usage], numbers: [Int], opposites: [Int]) {
  require row.size == numbers.size == opposites.size
  require every at in 0..row.size { row[at] == 0 or opposites[at] == -numbers[at] }
  claim sum_of_products(row, opposites) == -sum_of_products(row, numbers)

  last = row.size - 1
  if last >= 0 {
    products_turn_round(row[..last], numbers[..last], opposites[..last])
  }
}
