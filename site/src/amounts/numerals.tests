test "each way of writing one and a half reads the same" {
  written = each("1.5", "1 1/2", "1-1/2", "1½", "1 ½", "3/2", "1 1\u{2044}2")
  expect read_number("{written} cups") == some((Fraction(3, 2), " cups"))
}

expect read_number(".25") == some((Fraction(1, 4), ""))
expect read_number("2. Stir") == some((Fraction(2), ". Stir"))
expect read_number("2-3") == some((Fraction(2), "-3"))
expect read_number("1/0") == some((Fraction(1), "/0"))
expect read_number("1234567") is none
expect read_number("flour") is none

expect write_number(Fraction(3)) == "3"
expect write_number(Fraction(7, 4)) == "1¾"
expect write_number(Fraction(29, 12)) == "2 5/12"
expect write_number(Fraction(1, 7)) == "1/7"

test "a number that's written reads back exactly" (top: u16, bottom: u8) {
  number = Fraction(top, Int(bottom) + 1)
  expect read_number(write_number(number)) == some((number, ""))
}

test "two decimals are the nearest, and have a ≈ just if they round" (top: u16, under: u8) {
  bottom = Int(under) + 1
  nearest = (200 * Int(top) + bottom) / (2 * bottom)
  sign = if 100 * Int(top) % bottom == 0 { "" } else { "≈" }
  expect write_hundredths(Fraction(top, bottom))
    == "{sign}{nearest / 100}.{(nearest % 100).zero_pad(2)}"
}

expect write_hundredths(Fraction(1 << 62).times(Fraction(100, 3))) == "≈153722867280912930133.33"
