test "a fraction is shown in its lowest terms" {
  expect "{Fraction.of(6, 8)}" == "3/4"
  expect "{Fraction.of(0, 7)}" == "0"
  expect "{Fraction.of(4, 2)}" == "2"
}

test "thirds add up to exactly one" {
  third = Fraction.of(1, 3)
  expect total([third, third, third]).is_one()
  expect third.complement() == Fraction.of(2, 3)
}

test "what has no answer is none" {
  expect Fraction.of(3, 2).complement() is none
  expect Fraction.of(1).div(Fraction.of(0)) is none
}

test "fractions outgrow 64 bits" {
  tiny = Fraction.of(1, 10_000_000_000)
  expect "{tiny.mul(tiny).mul(tiny)}" == "1/1{"0".repeat(30)}"
}

type Positive = u16 where it > 0

test "arithmetic agrees with school's" (a: u16, b: Positive, c: Positive, d: Positive) {
  (left, right) = (Fraction.of(a, b), Fraction.of(c, d))
  expect left.add(right) == Fraction.of(u64(a) * d + u64(c) * b, u64(b) * d)
  expect left.mul(right) == Fraction.of(u64(a) * c, u64(b) * d)
  expect left.div(right) == Fraction.of(u64(a) * d, u64(b) * c)
}
