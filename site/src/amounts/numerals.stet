// Numbers as cooks write them: 2, 1.5, 3/4, 1 1/2 and 1½.
import ./fraction { Fraction }

// A longer run of digits is a slip or a code, and not an amount of food.
const most_digits = 6
const digits = ascii_set("0123456789")

table Glyph      | text: Str | top: Int | bottom: Int {
  half           | "½"       | 1        | 2
  third          | "⅓"       | 1        | 3
  two_thirds     | "⅔"       | 2        | 3
  quarter        | "¼"       | 1        | 4
  three_quarters | "¾"       | 3        | 4
  fifth          | "⅕"       | 1        | 5
  sixth          | "⅙"       | 1        | 6
  five_sixths    | "⅚"       | 5        | 6
  eighth         | "⅛"       | 1        | 8
  three_eighths  | "⅜"       | 3        | 8
  five_eighths   | "⅝"       | 5        | 8
  seven_eighths  | "⅞"       | 7        | 8
}

// Reads the number that `text` begins with, and returns it with the text that follows.
pub fn read_number(text: Str) -> (Fraction, Str)? {
  if read_fraction(text) is some(found) { return found }
  if read_decimals(text) is some(found) { return found }
  (whole, rest) = try read_digits(text)
  if read_decimals(rest) is some((part, after)) { return (part.plus(Fraction(whole)), after) }

  joined = rest.strip_prefix("-") else rest.trim_start()
  if read_fraction(joined) is some((part, after)) and part.floor() == 0 {
    return (part.plus(Fraction(whole)), after)
  }

  (Fraction(whole), rest)
}

fn read_digits(text: Str) -> (Int, Str)? {
  end = text.bytes.skip(0, digits)
  if end > most_digits { return none }
  (try text[..end].to_int(), text[end..])
}

fn read_decimals(text: Str) -> (Fraction, Str)? {
  decimals = try text.strip_prefix(".")
  (top, rest) = try read_digits(decimals)
  (Fraction(top, 10.pow(decimals.size - rest.size)), rest)
}

fn read_fraction(text: Str) -> (Fraction, Str)? {
  for glyph in Glyph.all {
    if text.strip_prefix(glyph.text) is some(rest) {
      return (Fraction(glyph.top, glyph.bottom), rest)
    }
  }

  (top, after_top) = try read_digits(text)

  // Text that's pasted from the web often has the typographer's fraction slash.
  below = after_top.strip_prefix("/") else try after_top.strip_prefix("\u{2044}")
  (bottom, rest) = try read_digits(below)
  if bottom == 0 { return none }
  (Fraction(top, bottom), rest)
}

// Writes a number exactly, as in 3, 1½ or 2 5/12.
pub fn write_number(number: Fraction) -> Text {
  parts = number.top.div_rem(number.bottom) else panic("a fraction's bottom isn't zero")
  if parts.remainder.is_zero() { return "{parts.quotient}" }

  whole = if parts.quotient.is_zero() { "" } else { "{parts.quotient}" }
  part = "{parts.remainder}/{number.bottom}"
  match Glyph.all.first_where(glyph => "{glyph.top}/{glyph.bottom}" == part) {
    some(glyph) => "{whole}{glyph.text}"
    none => "{whole} {part}".trim()
  }
}

// Writes a number to two decimals, as in 0.05 or ≈17.65. Halves go up.
pub fn write_hundredths(number: Fraction) -> Text {
  hundredths = number.times(Fraction(100))
  raised = hundredths.plus(Fraction(1, 2))
  rounded = raised.top.div_rem(raised.bottom) else panic("a fraction's bottom isn't zero")
  figures = rounded.quotient.decimal().pad_start(3, fill: '0')
  point = figures.size - 2
  "{if hundredths.is_whole() { "" } else { "≈" }}{figures[..point]}.{figures[point..]}"
}

// Sets "1 1/2 cups" as "1½ cups", and leaves decimals and words as they are.
pub fn typeset(figure: Str) -> Text {
  if figure.has('/') and read_number(figure) is some((number, rest)) {
    return "{write_number(number)}{rest}"
  }

  figure
}
