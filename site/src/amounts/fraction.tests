type Part = Int where 1 <= it <= 1000

expect Fraction(6, 8) == Fraction(3, 4)
expect sum([Fraction(1, 3), Fraction(1, 3), Fraction(1, 3)]).is_one()
expect sum([]).is_zero()
expect Fraction(1, 2).minus(Fraction(1, 3)) == Fraction(1, 6)
expect Fraction(1, 3).minus(Fraction(1, 2)) is none
expect Fraction(1, 2).over(Fraction(0)) is none
expect Fraction(7, 2).floor() == 3

test "answers are in lowest terms, so equal fractions compare as equal" (
  a: Part,
  b: Part,
  c: Part,
  d: Part,
) {
  expect Fraction(a, b).plus(Fraction(c, d)) == Fraction(a * d + c * b, b * d)
  expect Fraction(a, b).times(Fraction(c, d)).over(Fraction(c, d)) == Fraction(a, b)
}

test "a hundred thirds of thirds lose nothing" {
  var left = Fraction(1), taken = List<Fraction>()
  for _ in 0..100 {
    taken.push(left.times(Fraction(1, 3)))
    left = left.times(Fraction(2, 3))
  }

  expect sum(taken).plus(left).is_one()
}
