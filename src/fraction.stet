// Exact fractions of any size, so that no share is ever rounded.
import big { Nat }
import ./ratio { Ratio, ratio }

// A fraction that is 0 or more, in its lowest terms.
pub type Fraction { pub readonly numerator: Nat, pub readonly denominator: Nat }
  claim @denominator.value() > 0

pub spec fn Fraction.value(self) -> Ratio { ratio(@numerator.value(), @denominator.value()) }

pub fn Fraction.new(numerator: Nat, denominator: Nat) -> Fraction {
  require not denominator.is_zero()
  claim result.numerator.value() * denominator.value()
    == result.denominator.value() * numerator.value()
  claim result.value() == ratio(numerator.value(), denominator.value()) by {
    ratio.same_ratio(
      result.numerator.value(),
      result.denominator.value(),
      numerator.value(),
      denominator.value(),
    )
  }

  divisor = numerator.gcd(denominator)
  Fraction {
    numerator: divide_exactly(numerator, divisor),
    denominator: divide_exactly(denominator, divisor),
  }
}

// The library's gcd is only tested, so its answer is checked here.
fn divide_exactly(number: Nat, divisor: Nat) -> Nat {
  claim result.value() * divisor.value() == number.value() and divisor.value() > 0

  division = number.div_rem(divisor) else panic("a common divisor isn't 0")
  if not division.remainder.is_zero() { panic("a common divisor leaves no remainder") }
  division.quotient
}

pub fn Fraction.of(numerator: u64, denominator: u64 = 1) -> Fraction {
  require denominator > 0
  claim result.value() == ratio(numerator, denominator)

  Fraction(Nat.from_u64(numerator), Nat.from_u64(denominator))
}

pub fn Fraction.is_zero(self) -> Bool {
  claim result == (@value() == ratio.zero())

  @numerator.is_zero()
}

pub fn Fraction.is_one(self) -> Bool { @numerator.compare(@denominator) == 0 }

pub fn Fraction.add(self, other: Fraction) -> Fraction {
  claim result.value() == @value().plus(other.value()) by {
    ratio.add_terms(
      @numerator.value(),
      @denominator.value(),
      other.numerator.value(),
      other.denominator.value(),
    )
  }

  Fraction(
    @numerator.mul(other.denominator).add(other.numerator.mul(@denominator)),
    @denominator.mul(other.denominator),
  )
}

pub fn Fraction.mul(self, other: Fraction) -> Fraction {
  claim result.value() == @value().times(other.value()) by {
    ratio.multiply_terms(
      @numerator.value(),
      @denominator.value(),
      other.numerator.value(),
      other.denominator.value(),
    )
  }

  Fraction(@numerator.mul(other.numerator), @denominator.mul(other.denominator))
}

// Returns none if `other` is 0.
pub fn Fraction.div(self, other: Fraction) -> Fraction? {
  claim (result is none) == (other.value() == ratio.zero())
  claim if result is some(quotient) {
    quotient.value() == @value().times(other.value().inverse())
  } by {
    ratio.inverse_terms(other.numerator.value(), other.denominator.value())
    ratio.multiply_terms(
      @numerator.value(),
      @denominator.value(),
      other.denominator.value(),
      other.numerator.value(),
    )
  }

  if other.is_zero() { return none }
  Fraction(@numerator.mul(other.denominator), @denominator.mul(other.numerator))
}

// Returns 1 minus this fraction, or none if it's more than 1.
pub fn Fraction.complement(self) -> Fraction? {
  claim (result is none) == @value().is_over_one()
      and if result is some(rest) { rest.value() == @value().rest() } by {
    ratio.rest_terms(@numerator.value(), @denominator.value())
  }

  Fraction(try @denominator.checked_sub(@numerator), @denominator)
}

// Returns the nearest whole number. A half goes up.
pub fn Fraction.rounded(self) -> Nat {
  // This fraction is at most a half below the result, and less than a half above it.
  claim (2 * result.value() - 1) * @denominator.value() <= 2 * @numerator.value()
  claim 2 * @numerator.value() < (2 * result.value() + 1) * @denominator.value()

  division = @numerator.div_rem(@denominator) else panic("a denominator isn't 0")
  is_under_half = division.remainder.add(division.remainder).compare(@denominator) < 0
  if is_under_half { division.quotient } else { division.quotient.add(Nat.from_u64(1)) }
}

pub spec fn sum_of(fractions: [Fraction]) -> Ratio {
  ratio.total(fractions, fraction => fraction.value())
}

pub fn total(fractions: [Fraction]) -> Fraction {
  claim result.value() == sum_of(fractions)

  var sum = Fraction.of(0)
  for _at, fraction in fractions {
    invariant sum.value() == sum_of(fractions[.._at])

    sum = sum.add(fraction)
  }

  sum
}

pub Fraction is Shown {
  fn text(self) -> Text {
    if @denominator.to_u64() == 1 { "{@numerator}" } else { "{@numerator}/{@denominator}" }
  }
}
