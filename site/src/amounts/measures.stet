// Puts an exact amount into a kitchen's words. This is the only place where an amount is rounded.
import ./amount { Amount, Family }
import ./exact as ratios { Ratio }
import ./fraction { Fraction }
import ./nouns
import ./numerals { write_number }
import ./rounding { Span, Step, Ticks, one }

part proofs/measures

// `size` is what the words stand for.
pub data Measure { text: Text, size: Fraction, is_exact: Bool, is_plural: Bool }

const metric_steps: List<Step> = [50 * one, 10 * one, 5 * one, one, one / 2, one / 10, one / 100]
const ounce_steps: List<Step> = [4 * one, one, one / 2, one / 4, one / 8]

// An exact fraction of an ounce is still readable with this under the line.
const largest_bottom = 48

// How far a figure may be from the real amount.
pub spec fn is_near(figure: Ratio, real: Ratio, family: Family) -> Bool {
  a_pinch = Ratio { top: 1, bottom: 16 }
  match family {
    :teaspoons =>
      ratios.is_within(4, figure, real) or ratios.at_most(ratios.distance(figure, real), a_pinch)
    :milliliters | :grams | :ounces => ratios.is_within(4, figure, real)
    :count(_) => ratios.is_within(20, figure, real)
  }
}

// A measure is near the amount, is only called exact if it is, and never rounds it away.
pub spec fn Measure.is_fair(self, amount: Amount) -> Bool {
  (figure, real) = (@size.value(), amount.size.value())
  is_near(figure, real, amount.family)
    and (not @is_exact or ratios.equal(figure, real))
    and (figure.top > 0 or real.top == 0)
}

// A rounded measure always says that it is one.
pub fn Measure.label(self) -> Text {
  claim result.ends_with(@text) and (@is_exact or result.starts_with("≈"))

  if @is_exact { @text } else { "≈{@text}" }
}

// The Metric view is for a cook with scales, and rounds grams and milliliters more finely.
pub fn practical(amount: Amount, is_metric: Bool = false) -> Measure {
  claim result.is_fair(amount)

  (text, ticks) = rounded(amount, is_metric) else return exact(amount)
  size = Fraction(ticks, one)
  Measure { text, size, is_exact: size == amount.size, is_plural: ticks > one }
}

// A few grams are seldom near an eighth of an ounce, and nobody can weigh 200/567 oz. So the US
// view has decimals where it would otherwise have such a fraction.
pub fn practical_in_us(amount: Amount) -> Measure {
  claim result.is_fair(amount)

  usual = practical(amount)
  is_readable = usual.size.bottom.to_u64() is some(bottom) and bottom <= largest_bottom
  if amount.family != :ounces or is_readable { return usual }
  span = span_of(amount.size) else return usual
  ticks = rounding.to_decimals(span) else return usual
  proof near_both_ends(ticks, span, amount.size.value(), 4)
  size = Fraction(ticks, one)
  Measure { ..usual, text: "{decimal(ticks)} oz", size, is_exact: size == amount.size }
}

// The amount with no rounding at all, in its family's own unit.
pub fn exact(amount: Amount) -> Measure {
  number = write_number(amount.size)
  is_plural = not amount.size.is_at_most(Fraction(1))
  text = match amount.family {
    :teaspoons => "{number} tsp"
    :milliliters => "{number} ml"
    :grams => "{number} g"
    :ounces => "{number} oz"
    :count(noun) => "{number} {nouns.inflect(noun, is_plural)}"
  }

  Measure { text: text.trim(), size: amount.size, is_exact: true, is_plural }
}

// The words, and the size that they stand for. It's none if no handy figure is close enough.
fn rounded(amount: Amount, is_metric: Bool) -> (Text, Int)? {
  claim if result is some((_, ticks)) {
    ticks > 0 and is_near(Ratio { top: ticks, bottom: one }, amount.size.value(), amount.family)
  }

  size = try span_of(amount.size)
  found = match amount.family {
    :teaspoons => in_spoonfuls(size)
    :milliliters => try in_metric(size, "ml", "l", is_metric)
    :grams => try in_metric(size, "g", "kg", is_metric)
    :ounces => try in_pounds(size)
    :count(_) => {
      ticks = try round_count(size)
      (exact(Amount { ..amount, size: Fraction(ticks, one) }).text, ticks)
    }
  }

  proof near_both_ends(found.1, size, amount.size.value(), 4)
  proof near_both_ends(found.1, size, amount.size.value(), 20)
  proof a_pinch_from_both_ends(found.1, size, amount.size.value())
  found
}

fn span_of(size: Fraction) -> Span? {
  claim if result is some(span) { surrounds(span, size.value()) }

  ticks = size.times(Fraction(one))
  low = try Ticks.of(try ticks.floor())
  span = Span { low, high: if ticks.is_whole() { low } else { try Ticks.of(low + 1) } }
  proof ticks_surround(span, ticks.value(), size.value())
  span
}

// A quarter of an egg is worth measuring by itself, but not on top of a whole one.
fn round_count(size: Span) -> Int? {
  if size.low < one { return rounding.to_steps(size, [one / 2, one / 4], 13) }
  rounding.to_steps(size, [one, one / 2], 13) else rounding.to_steps(size, [one / 2], 20)
}

fn in_spoonfuls(size: Span) -> (Text, Int) {
  way = rounding.to_spoonfuls(size)
  if way.total() == rounding.pinch { return ("1 pinch", way.total()) }

  var parts = List<Text>()
  if way.cups > 0 {
    parts.push(
      counted(way.cups, rounding.cup, if way.cups > rounding.cup { "cups" } else { "cup" })
    )
  }

  if way.tablespoons > 0 {
    parts.push(counted(way.tablespoons, rounding.tablespoon, "tbsp"))
  }

  if way.teaspoons > 0 { parts.push(counted(way.teaspoons, one, "tsp")) }
  (parts.join(" + "), way.total())
}

fn in_metric(size: Span, small_unit: Str, large_unit: Str, is_fine: Bool) -> (Text, Int)? {
  ticks = if is_fine and size.low >= 20 * one {
    rounding.to_whole(size)
  } else {
    try rounding.to_steps(size, metric_steps, if size.low < 50 * one { 4 } else { 1 })
  }

  if ticks >= 1000 * one and ticks % (10 * one) == 0 {
    return ("{decimal(ticks / 1000)} {large_unit}", ticks)
  }

  ("{decimal(ticks)} {small_unit}", ticks)
}

fn in_pounds(size: Span) -> (Text, Int)? {
  pound = 16 * one
  ticks = try rounding.to_steps(size, ounce_steps, 4)
  ounces = ticks % pound
  if ticks < pound { return (counted(ticks, one, "oz"), ticks) }
  if ounces % (pound / 4) == 0 { return (counted(ticks, pound, "lb"), ticks) }
  ("{counted(ticks - ounces, pound, "lb")} {counted(ounces, one, "oz")}", ticks)
}

fn counted(ticks: Int, unit_ticks: Int, unit: Str) -> Text {
  "{write_number(Fraction(ticks, unit_ticks))} {unit}"
}

// Every decimal step is a whole number of thousandths, so three places lose nothing.
fn decimal(ticks: Int) -> Text {
  (whole, thousandths) = (ticks / one, ticks % one * 1000 / one)
  if thousandths == 0 { return "{whole}" }
  places = thousandths.zero_pad(3)
  "{whole}.{places.trim_end_chars(ascii_set("0"))}"
}
