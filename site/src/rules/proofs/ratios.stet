part of ratios

proof fn gcd_doubles(a: Usage, b: Usage) {
  claim (2 * a).gcd(2 * b) == 2 * a.gcd(b)

  if a != 0 or b != 0 {
    single = a.gcd(b)
    double = (2 * a).gcd(2 * b)

    // Each side of the claim divides the other. This is one way round.
    prove double % (2 * single) == 0
    prove double % 2 == 0
    half = double / 2
    prove a % half == 0 and b % half == 0

    // And this is the other.
    prove single % half == 0
  }
}

proof fn divisor_doubles(figures: [Usage], doubled: [Usage]) {
  require is_double(doubled, figures)
  claim divisor_of(doubled) == 2 * divisor_of(figures)

  if figures.last() is some(last) {
    rest = figures.size - 1
    divisor_doubles(figures[..rest], doubled[..rest])
    gcd_doubles(divisor_of(figures[..rest]), last)
  }
}

proof fn divides_all(figures: [Usage]) {
  claim every figure in figures {
    figure == 0 or (divisor_of(figures) > 0 and figure % divisor_of(figures) == 0)
  }

  if figures.size > 0 { divides_all(figures[..figures.size - 1]) }
}
