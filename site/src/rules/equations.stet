// Solves simultaneous equations exactly. Floating point won't do, since a circle with a thin way
// out magnifies its errors far past a cent.
import big { Integer }

// The sum of coefficients[j] × unknown j is a constant. Several problems that have the same
// coefficients are solved at once, so there's one of the `constants` for each.
pub data Equation { coefficients: List<Int>, constants: List<Int> }

// In a problem, unknown j is numerators[j][problem] / denominator.
pub data Solution { numerators: List<List<Integer>>, denominator: Integer }

// There are as many unknowns as equations, and each equation has every problem.
pub spec fn are_square(equations: [Equation]) -> Bool {
  every it in equations {
    it.coefficients.size == equations.size and it.constants.size == equations[0].constants.size
  }
}

pub spec fn Solution.fits(self, equations: [Equation]) -> Bool {
  @numerators.size == equations.size
    and every row in @numerators { row.size == equations[0].constants.size }
}

pub spec fn Solution.satisfies(self, equations: [Equation]) -> Bool {
  @denominator.value() > 0 and every equation in equations {
    every problem, constant in equation.constants {
      sum_of_products(equation.coefficients, @answers_to(problem, equation.coefficients.size))
        == constant * @denominator.value()
    }
  }
}

// The numerators of one problem's unknowns.
pub spec fn Solution.answers_to(self, problem: Int, unknowns: Int) -> [Int] {
  range_list(0, unknowns).map(unknown => @numerator(unknown, problem))
}

pub spec fn Solution.numerator(self, unknown: Int, problem: Int) -> Int {
  if 0 <= unknown < @numerators.size and 0 <= problem < @numerators[unknown].size {
    @numerators[unknown][problem].value()
  } else {
    0
  }
}

pub spec fn sum_of_products(left: [Int], right: [Int]) -> Int {
  require left.size == right.size

  last = left.size - 1
  if last < 0 {
    0
  } else {
    sum_of_products(left[..last], right[..last]) + left[last] * right[last]
  }
}

// The leading minors of the coefficients have to be positive, and for a sheet with no dead ends
// they are. Each answer is put back into the equations before it's returned.
pub fn solve(equations: [Equation]) -> Solution {
  proved require are_square(equations)
  claim is_solution(equations, result)
  claim result.fits(equations) and result.satisfies(equations)

  solution = eliminate(equations)
  if not is_solution(equations, solution) { wrong_answer() }
  solution
}

pub fn is_solution(equations: [Equation], solution: Solution) -> Bool {
  proved require are_square(equations) and solution.fits(equations)
  claim if result { solution.satisfies(equations) }
  claim never panics
  claim terminates

  for equation in equations {
    for problem, constant in equation.constants {
      var sum = Integer.from_int(0)
      for unknown, coefficient in equation.coefficients {
        invariant sum.value() == sum_of_products(
          equation.coefficients[..unknown],
          solution.answers_to(problem, equation.coefficients.size)[..unknown],
        )

        sum = sum.add(solution.numerators[unknown][problem].mul_int(coefficient))
      }

      if sum != solution.denominator.mul_int(constant) { return false }
    }
  }

  solution.denominator.sign() > 0
}

// This is Bareiss's form of Gauss-Jordan elimination. Each step's products divide exactly by the
// step before's pivot, so no fraction is ever needed, and the last pivot is the common denominator.
fn eliminate(equations: [Equation]) -> Solution {
  proved require are_square(equations)
  claim result.fits(equations)
  claim never panics except [zero_pivot, "deep recursion"]

  size = equations.size
  var rows = equations.map(it => (it.coefficients + it.constants).map(n => Integer.from_int(n)))
  var last_pivot = Integer.from_int(1)
  for step in 0..size {
    pivot_row = copy rows[step]
    for at in 0..size {
      if at != step { clear_column(edit rows[at], pivot_row, step, last_pivot) }
    }

    last_pivot = pivot_row[step]
  }

  Solution { numerators: rows.map(row => copy row[size..]), denominator: last_pivot }
}

// The entries up to `column` are never read again, so they're left as they are.
fn clear_column(edit row: List<Integer>, pivot_row: [Integer], column: Int, last_pivot: Integer) {
  proved require 0 <= column < row.size and row.size == pivot_row.size
  claim row.size == pivot_row.size

  for at in column + 1..row.size {
    product = row[at].mul(pivot_row[column]).sub(row[column].mul(pivot_row[at]))
    division = product.div_rem_floor(last_pivot) else zero_pivot()
    row[at] = division.quotient
  }
}

fn zero_pivot() -> never { panic("a pivot is never zero") }

fn wrong_answer() -> never { panic("the answer doesn't satisfy the equations") }
