// Only the proportions of a service's usage matter, so a row of figures is put in lowest terms
// before anything is worked out from it.
import ./figures { Usage, max_usage }

part proofs/ratios

// Turns 20 : 30 : 0 into 2 : 3 : 0.
pub fn lowest_terms(figures: [Usage]) -> List<Usage> {
  claim result == reduced(figures)
  claim result.size == figures.size
  claim every at in 0..figures.size { result[at] * max(divisor_of(figures), 1) == figures[at] }

  divisor = max(common_divisor(figures), 1)
  proof divides_all(figures)
  figures.map(figure => figure / divisor)
}

fn common_divisor(figures: [Usage]) -> Int {
  claim result == divisor_of(figures)

  var divisor = 0
  for figure in figures { divisor = divisor.gcd(figure) }

  divisor
}

pub spec fn reduced(figures: [Usage]) -> [Int] {
  figures.map(figure => figure / max(divisor_of(figures), 1))
}

pub spec fn divisor_of(figures: [Usage]) -> Int {
  claim 0 <= result <= max_usage

  last = figures.last() else return 0
  divisor_of(figures[..figures.size - 1]).gcd(last)
}

pub spec fn is_double(doubled: [Usage], figures: [Usage]) -> Bool {
  doubled.size == figures.size and every at in 0..figures.size { doubled[at] == 2 * figures[at] }
}

pub proof fn doubling_keeps_lowest_terms(figures: [Usage], doubled: [Usage]) {
  require is_double(doubled, figures)
  claim reduced(doubled) == reduced(figures)

  divisor_doubles(figures, doubled)
  divides_all(figures)
}
