type Sixtieths = Int where 0 <= it <= 70

test "three thirds empty it, and nothing more can be drawn" {
  var stock = Stock()
  for _ in 0..3 { expect stock.draw(Fraction(1, 3)) }
  expect stock.left.is_zero()
  expect not stock.draw(Fraction(1, 1_000_000))
}

test "it agrees with counting in sixtieths" (draws: List<Sixtieths>) {
  var stock = Stock(), left = 60
  for size in draws {
    expect stock.draw(Fraction(size, 60)) == (size <= left)
    if size <= left { left -= size }
    expect stock.left == Fraction(left, 60)
  }
}
