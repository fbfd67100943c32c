type Numerator = Int where 0 <= it <= 1000
type Denominator = Int where 1 <= it <= 1000

// Only tests add fractions.
pub fn sum_of(a: Fraction, b: Fraction) -> Fraction {
  Fraction {
    numerator: a.numerator.mul(b.denominator).add(b.numerator.mul(a.denominator)),
    denominator: a.denominator.mul(b.denominator),
  }
}

expect Fraction(2, 3).to_fixed(2, :down) == "0.66"
expect Fraction(1, 3).to_fixed(2, :up) == "0.34"
expect Fraction(1, 8).to_fixed(2, :half_even) == "0.12"
expect Fraction(0, 5).to_fixed(3, :up) == "0.000"
expect Fraction(250, 2).to_fixed(1, :down) == "125.0"

expect Fraction(6, 8).in_lowest_terms() == Fraction(3, 4)
expect Fraction(0, 8).in_lowest_terms() == Fraction(0, 1)
expect Fraction(1, 4).complement() == Fraction(3, 4)

test "arithmetic agrees with whole numbers" (
  a: Numerator,
  b: Denominator,
  c: Numerator,
  d: Denominator,
) {
  (left, right) = (Fraction(a, b), Fraction(c, d))
  expect left.compare(right) == (a * d - c * b).sign()
  expect left.times(right).compare(Fraction(a * c, b * d)) == 0
  expect sum_of(left, right).compare(Fraction(a * d + c * b, b * d)) == 0
  expect sum_of(left, right).minus(right).compare(left) == 0
}
