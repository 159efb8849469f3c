// Exact fractions, so that rounding never makes or breaks a tie.
import big { Nat }

// This is 8 TB of digits, so it rules out no real number. It shows that a product fits in a list,
// and so that a comparison always has an answer.
const max_limbs = 1 << 40

pub type Fraction { numerator: Nat, denominator: Nat }
  where not denominator.is_zero()
    and numerator.limbs.size < max_limbs
    and denominator.limbs.size < max_limbs

pub fn Fraction.new(numerator: Int, denominator: Int) -> Fraction {
  require numerator >= 0, denominator > 0

  in_lowest_terms(Nat.from_u64(u64(numerator)), Nat.from_u64(u64(denominator)))
}

pub spec fn Fraction.exceeds(self, other: Fraction) -> Bool {
  opaque
  @numerator.value() * other.denominator.value() > other.numerator.value() * @denominator.value()
}

// Fractions are ordered in the way that a sort needs.
pub proof fn exceeds_is_an_order(a: Fraction, b: Fraction, c: Fraction) {
  claim not (a.exceeds(c) and c.exceeds(a))
  claim if a.exceeds(c) { a.exceeds(b) or b.exceeds(c) }
}

// Returns -1, 0 or 1, as this fraction is less than, equal to or greater than `other`.
pub fn Fraction.compare(self, other: Fraction) -> Int {
  claim result == if @exceeds(other) { 1 } else if other.exceeds(self) { -1 } else { 0 }

  @numerator.mul(other.denominator).compare(other.numerator.mul(@denominator))
}

// Returns none if there's nothing to average.
pub fn mean(fractions: [Fraction]) -> Fraction? {
  if fractions.is_empty() { return none }

  var sum = Fraction(0, 1)
  for next in fractions {
    numerator = sum.numerator.mul(next.denominator).add(next.numerator.mul(sum.denominator))
    sum = in_lowest_terms(numerator, sum.denominator.mul(next.denominator))
  }

  in_lowest_terms(sum.numerator, sum.denominator.mul(Nat.from_u64(u64(fractions.size))))
}

// Writes 2/3 as 66.67. A half rounds up.
pub fn Fraction.percent(self) -> Text {
  doubled = @numerator.mul(Nat.from_u64(20_000)).add(@denominator)
  digits = divide(doubled, @denominator.shl(1)).decimal().pad_start(3, '0')
  "{digits[..digits.size - 2]}.{digits[digits.size - 2..]}"
}

fn in_lowest_terms(numerator: Nat, denominator: Nat) -> Fraction {
  common = numerator.gcd(denominator)
  Fraction { numerator: divide(numerator, common), denominator: divide(denominator, common) }
}

fn divide(dividend: Nat, divisor: Nat) -> Nat {
  dividend.div_rem(divisor)?.quotient else panic("a denominator is never zero")
}

test "a percentage has two decimal places" {
  fractions = [Fraction(0, 5), Fraction(1, 3), Fraction(2, 3), Fraction(1, 32), Fraction(7, 7)]
  expect fractions.map(each => each.percent()) == ["0.00", "33.33", "66.67", "3.13", "100.00"]
}

test "means that floats would tell apart are equal" {
  expect mean([Fraction(1, 10), Fraction(2, 10)]) == mean([Fraction(3, 10), Fraction(0, 1)])
  expect mean([Fraction(1, 3), Fraction(1, 2), Fraction(1, 1)]) == Fraction(11, 18)
  expect mean([]) is none
}

test "fractions that print the same can differ" {
  expect Fraction(1, 3).compare(Fraction(333_333, 1_000_000)) == 1
  expect Fraction(1, 3).compare(Fraction(2, 6)) == 0
}
