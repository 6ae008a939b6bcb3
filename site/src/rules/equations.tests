// 3x - y = 1 and -2x + 5y = 4, and then the same with 0 and 13.
const pair: List<Equation> = [
  Equation { coefficients: [3, -1], constants: [1, 0] },
  Equation { coefficients: [-2, 5], constants: [4, 13] },
]

fn solution_of(numerators: List<List<Int>>, denominator: Int) -> Solution {
  Solution {
    numerators: numerators.map(row => row.map(n => Integer.from_int(n))),
    denominator: Integer.from_int(denominator),
  }
}

expect solve(pair) == solution_of([[9, 13], [14, 39]], 13)
expect solve([]) == solution_of([], 1)

test "equations that a float couldn't tell apart are solved exactly" {
  large = 10.pow(17)
  expect solve([
    Equation { coefficients: [large + 1, -large], constants: [1] },
    Equation { coefficients: [-1, 1], constants: [0] },
  ]) == solution_of([[1], [1]], 1)
}

test "the check turns down a wrong answer, and zero over zero" {
  expect not is_solution(pair, solution_of([[9, 13], [14, 40]], 13))
  expect not is_solution(pair, solution_of([[0, 0], [0, 0]], 0))
}
