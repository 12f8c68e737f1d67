// How much the cook asks for, and what that multiplies the recipe by.
import ../amounts/exact
import ../amounts/fraction { Fraction }
import ../amounts/nouns
import ../amounts/numerals { read_number, write_hundredths, write_number }
import ../markup/recipe { Yield }

// A yield is shown as a fraction with up to this much under the line.
const largest_bottom = 16

pub fn factor(written: Yield, wanted: Fraction) -> Fraction {
  claim exact.equal(exact.times(result.value(), written.count.value()), wanted.value())

  wanted.over(written.count) else panic("a yield isn't zero")
}

pub fn read_count(text: Str) -> Fraction? {
  (count, rest) = try read_number(text.trim())
  if rest.is_empty() and not count.is_zero() { count } else { none }
}

pub fn write_count(count: Fraction) -> Text {
  is_readable = count.bottom.to_u64() is some(bottom) and bottom <= largest_bottom
  if is_readable { write_number(count) } else { write_hundredths(count) }
}

pub fn one_more(count: Fraction) -> Fraction? { Fraction((try count.floor()) + 1) }

// Below one, it goes to a half and then a quarter, as for half a loaf.
pub fn one_fewer(count: Fraction) -> Fraction? {
  whole = try count.floor()
  choices = [Fraction(whole), Fraction(max(whole - 1, 0)), Fraction(1, 2), Fraction(1, 4)]
  choices.first_where(fewer => not fewer.is_zero() and not count.is_at_most(fewer))
}

pub fn noun_for(written: Yield, wanted: Fraction) -> Text {
  is_plural = not wanted.is_at_most(Fraction(1))
  was_plural = not written.count.is_at_most(Fraction(1))
  if is_plural == was_plural { written.noun } else { nouns.inflect(written.noun, is_plural) }
}
