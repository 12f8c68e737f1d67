// Puts an exact amount into a kitchen's words. This is the only place where an amount is rounded.
import ./amount { Amount }
import ./fraction { Fraction }
import ./nouns
import ./numerals { write_number }
import ./rounding { Span, Step, Ticks, one }

pub data Measure { text: Text, is_exact: Bool, is_plural: Bool }

const metric_steps: List<Step> = [50 * one, 10 * one, 5 * one, one, one / 2, one / 10, one / 100]
const ounce_steps: List<Step> = [4 * one, one, one / 2, one / 4, one / 8]

// A rounded measure always says that it is one.
pub fn Measure.label(self) -> Text {
  if @is_exact { @text } else { "≈{@text}" }
}

pub fn practical(amount: Amount) -> Measure {
  (text, ticks) = rounded(amount) else return exact(amount)
  Measure { text, is_exact: Fraction(ticks, one) == amount.size, is_plural: ticks > one }
}

// The amount with no rounding at all, in its family's own unit.
pub fn exact(amount: Amount) -> Measure {
  number = write_number(amount.size)
  is_plural = not amount.size.is_at_most(Fraction(1))
  text = match amount.family {
    :teaspoons => "{number} tsp"
    :milliliters => "{number} ml"
    :grams => "{number} g"
    :ounces => "{number} oz"
    :count(noun) => "{number} {nouns.inflect(noun, is_plural)}"
  }

  Measure { text: text.trim(), is_exact: true, is_plural }
}

// The words, and the size that they stand for. It's none if no handy figure is close enough.
fn rounded(amount: Amount) -> (Text, Int)? {
  size = try span_of(amount.size)
  match amount.family {
    :teaspoons => in_spoonfuls(size)
    :milliliters => in_metric(size, "ml", "l")
    :grams => in_metric(size, "g", "kg")
    :ounces => in_pounds(size)
    :count(_) => {
      ticks = try round_count(size)
      (exact(Amount { ..amount, size: Fraction(ticks, one) }).text, ticks)
    }
  }
}

fn span_of(size: Fraction) -> Span? {
  ticks = size.times(Fraction(one))
  low = try Ticks.of(try ticks.floor())
  Span { low, high: if ticks.is_whole() { low } else { try Ticks.of(low + 1) } }
}

// A quarter of an egg is worth measuring by itself, but not on top of a whole one.
fn round_count(size: Span) -> Int? {
  if size.low < one { return rounding.to_steps(size, [one / 2, one / 4], 13) }
  rounding.to_steps(size, [one, one / 2], 13) else rounding.to_steps(size, [one / 2], 20)
}

fn in_spoonfuls(size: Span) -> (Text, Int) {
  way = rounding.to_spoonfuls(size)
  if way.total() == rounding.pinch { return ("1 pinch", way.total()) }

  var parts = List<Text>()
  if way.cups > 0 {
    parts.push(
      counted(way.cups, rounding.cup, if way.cups > rounding.cup { "cups" } else { "cup" })
    )
  }

  if way.tablespoons > 0 {
    parts.push(counted(way.tablespoons, rounding.tablespoon, "tbsp"))
  }

  if way.teaspoons > 0 { parts.push(counted(way.teaspoons, one, "tsp")) }
  (parts.join(" + "), way.total())
}

fn in_metric(size: Span, small_unit: Str, large_unit: Str) -> (Text, Int)? {
  ticks = try rounding.to_steps(size, metric_steps, if size.low < 50 * one { 4 } else { 1 })
  if ticks >= 1000 * one and ticks % (10 * one) == 0 {
    return ("{decimal(ticks / 1000)} {large_unit}", ticks)
  }

  ("{decimal(ticks)} {small_unit}", ticks)
}

fn in_pounds(size: Span) -> (Text, Int)? {
  pound = 16 * one
  ticks = try rounding.to_steps(size, ounce_steps, 4)
  ounces = ticks % pound
  if ticks < pound { return (counted(ticks, one, "oz"), ticks) }
  if ounces % (pound / 4) == 0 { return (counted(ticks, pound, "lb"), ticks) }
  ("{counted(ticks - ounces, pound, "lb")} {counted(ounces, one, "oz")}", ticks)
}

fn counted(ticks: Int, unit_ticks: Int, unit: Str) -> Text {
  "{write_number(Fraction(ticks, unit_ticks))} {unit}"
}

// Every metric step is a whole number of hundredths, so two places lose nothing.
fn decimal(ticks: Int) -> Text {
  (whole, hundredths) = (ticks / one, ticks % one * 100 / one)
  if hundredths == 0 { return "{whole}" }
  if hundredths % 10 == 0 {
    "{whole}.{hundredths / 10}"
  } else {
    "{whole}.{hundredths.zero_pad(2)}"
  }
}
