// Exact fractions that aren't negative. Every chance and every average is one, until it's printed.
import big { Nat }

// It isn't kept in lowest terms, which would cost more than the counting does. So compare two
// fractions with `compare`, and not with `==`.
pub data Fraction { numerator: Nat, denominator: Nat } where not denominator.is_zero()

pub fn nat(number: Int) -> Nat {
  require number >= 0
  claim result.value() == number

  Nat.from_u64(u64(number))
}

pub fn Fraction.new(numerator: Int, denominator: Int) -> Fraction {
  require numerator >= 0, denominator > 0

  Fraction { numerator: nat(numerator), denominator: nat(denominator) }
}

pub spec fn at_most(a: Fraction, b: Fraction) -> Bool {
  a.numerator.value() * b.denominator.value() <= b.numerator.value() * a.denominator.value()
}

pub proof fn at_most_is_transitive(a: Fraction, b: Fraction, c: Fraction) {
  about at_most(a, b), at_most(b, c)
  claim if at_most(a, b) and at_most(b, c) { at_most(a, c) }
}

// Returns -1, 0 or 1 as this fraction is less than, equal to or greater than the other.
pub fn Fraction.compare(self, other: Fraction) -> Int {
  claim (result <= 0) == at_most(self, other)
  claim (result >= 0) == at_most(other, self)

  @numerator.mul(other.denominator).compare(other.numerator.mul(@denominator))
}

pub fn Fraction.times(self, other: Fraction) -> Fraction {
  Fraction {
    numerator: @numerator.mul(other.numerator),
    denominator: @denominator.mul(other.denominator),
  }
}

// The other fraction mustn't be the greater one.
pub fn Fraction.minus(self, other: Fraction) -> Fraction {
  numerator = @numerator.mul(other.denominator).checked_sub(other.numerator.mul(@denominator))
    else panic("a fraction is never negative")
  Fraction { numerator, denominator: @denominator.mul(other.denominator) }
}

// The chance that something with this chance doesn't happen.
pub fn Fraction.complement(self) -> Fraction { Fraction(1, 1).minus(self) }

pub fn Fraction.in_lowest_terms(self) -> Fraction {
  common = @numerator.gcd(@denominator)
  Fraction {
    numerator: divide_exactly(@numerator, common),
    denominator: divide_exactly(@denominator, common),
  }
}

pub fn divide_exactly(dividend: Nat, divisor: Nat) -> Nat {
  claim result.value() * divisor.value() == dividend.value()

  division = dividend.div_rem(divisor) else panic("the divisor isn't zero")
  if not division.remainder.is_zero() { panic("the division leaves no remainder") }

  take division.quotient
}

// Counts the fraction in units of its last decimal place, so 2/3 to two places is 66 or 67.
pub fn Fraction.units(self, places: Size, rounding: Round) -> Nat {
  claim big.is_rounded_quotient(
    result.value(),
    @numerator.value() * big.power(10, places),
    @denominator.value(),
    rounding,
  )

  scaled = @numerator.mul(nat(10).pow(places)).to_integer()
  rounded =
    scaled.div_rounded(@denominator.to_integer(), rounding) else panic("a denominator isn't zero")
  take rounded.magnitude
}

pub fn Fraction.to_fixed(self, places: Size, rounding: Round) -> Text {
  require places >= 1

  digits = @units(places, rounding).decimal().pad_start(places + 1, '0')
  point = digits.size - places
  "{digits[..point]}.{digits[point..]}"
}
