import ./amount { Family, read_amount }

type Top = Int where 1 <= it <= 5000
type Bottom = Int where 1 <= it <= 48

fn shown(written: Str, top: Int = 1, bottom: Int = 1) -> Text {
  (found, _) = read_amount(written) else panic("not an amount")
  practical(Amount { ..found, size: found.size.times(Fraction(top, bottom)) }).label()
}

test "spoons grow into cups, and cups shrink into spoons" {
  expect shown("1 tsp", 3) == "1 tbsp"
  expect shown("1 1/2 tsp", 3) == "1½ tbsp"
  expect shown("2 tbsp", 2) == "¼ cup"
  expect shown("1/3 cup", 4) == "1⅓ cups"
  expect shown("3/4 cup", 3, 2) == "1 cup + 2 tbsp"
  expect shown("3/4 cup", 1, 2) == "¼ cup + 2 tbsp"
  expect shown("1/3 cup", 1, 2) == "2 tbsp + 2 tsp"
  expect shown("1 tbsp", 1, 2) == "1½ tsp"
  expect shown("1/8 tsp", 1, 2) == "1 pinch"
}

test "a figure that can't be measured is rounded, and says so" {
  expect shown("1 cup", 5, 7) == "≈⅔ cup + 1 tbsp"
  expect shown("1 tsp", 1, 3) == "≈⅜ tsp"
  expect shown("1 pinch", 1, 100) == "≈1 pinch"
  expect shown("500 g", 1, 3) == "≈165 g"
  expect shown("250 g", 1, 3) == "≈83 g"
  expect shown("4 eggs", 2, 3) == "≈3"
  expect shown("2 eggs", 7, 8) == "≈2"
  expect shown("2 eggs", 2, 3) == "≈1½"
}

test "a figure can be 4% out, and not a hair more" {
  expect shown("125 g", 1, 12) == "≈10 g" and shown("10.4167 g") == "≈10.5 g"
  expect shown("100 tsp") == "≈2 cups" and shown("100.00004 tsp") == "≈2 cups + 1 tbsp"
  expect shown("25 oz", 1, 24) == "≈1 oz" and shown("1.0417 oz") == "1 417/10000 oz"
  expect shown("0.01045 ml") == "209/20000 ml"
}

test "weights, metric measures and counts keep to their own units" {
  expect shown("250 g", 5) == "1.25 kg"
  expect shown("1005 g") == "1005 g"
  expect shown("7 g", 1, 2) == "3.5 g"
  expect shown("1 l", 1, 4) == "250 ml"
  expect shown("12 oz", 2) == "1½ lb"
  expect shown("9 oz", 2) == "1 lb 2 oz"
  expect shown("2 cloves garlic", 1, 2) == "1 clove"
  expect shown("1 bunch parsley", 3) == "3 bunches"
  expect shown("1 egg", 1, 12) == "1/12"
}

test "from 20 up, Metric rounds to whole grams and milliliters, halves up" {
  (written, label) = each(
    ("14.1875 g", "≈14 g"),
    ("19.5 g", "19.5 g"),
    ("20.4999 g", "≈20 g"),
    ("20.5 ml", "≈21 ml"),
    ("166.667 g", "≈167 g"),
    ("999.5 g", "≈1 kg"),
    ("1250 ml", "1.25 l"),
    ("1254 g", "1254 g"),
    ("20.5 oz", "1 lb 4½ oz"),
  )
  (found, _) = read_amount(written) else panic("not an amount")
  expect practical(found, is_metric: true).label() == label
}

fn in_ounces(size: Fraction) -> Measure { practical_in_us(Amount { size, family: :ounces }) }

test "US has decimal ounces only where no handy figure or short fraction will do" {
  (size, label) = each(
    (Fraction(1000, 2835), "≈0.35 oz"),
    (Fraction(100, 2835), "≈0.035 oz"),
    (Fraction(3000, 2835), "≈1.06 oz"),
    (Fraction(700, 2835), "≈¼ oz"),
    (Fraction(1, 3), "⅓ oz"),
    (Fraction(1, 48), "1/48 oz"),
  )
  expect in_ounces(size).label() == label
}

test "from half a gram up, the ounces are readable, and say just the measure's size" {
  for halves in 1..2000 {
    measure = in_ounces(Fraction(halves * 50, 2835))
    expect not measure.text.has('/') or measure.size.bottom.to_u64() is some(1..=48)
    expect read_amount(measure.text) == some((Amount { size: measure.size, family: :ounces }, ""))
  }
}

test "the words read back as the amount, or close to it and marked" (top: Top, bottom: Bottom) {
  (family, percent) = each(
    (Family.teaspoons, 4),
    (Family.grams, 4),
    (Family.milliliters, 4),
    (Family.ounces, 4),
    (Family.count(""), 20),
  )
  size = Fraction(top, bottom)
  measure = practical(Amount { size, family })
  (back, rest) = read_amount(measure.text) else panic("can't read {measure.text}")
  expect rest == "" and back.family == family and not back.size.is_zero()
  expect back.size == measure.size
  expect measure.is_exact == (back.size == size)

  error = back.size.minus(size) else size.minus(back.size) else panic("one is the larger")
  is_within_a_pinch = family == :teaspoons and error.is_at_most(Fraction(1, 16))
  expect error.is_at_most(size.times(Fraction(percent, 100))) or is_within_a_pinch
}

// The claims stop at a measure's size, so this is what ties them to its words.
test "from a speck to a sackful, the words say just the measure's size" {
  family = each(Family.teaspoons, :grams, :milliliters, :ounces, :count(""), :count("clove"))
  is_metric = each(false, true)
  var thousandths = 1
  while thousandths < 100_000_000 {
    measure = practical(Amount { size: Fraction(thousandths, 1000), family }, is_metric)
    expect read_amount("{measure.text} salt")
      == some((Amount { size: measure.size, family }, " salt"))
    expect measure.is_plural == not measure.size.is_at_most(Fraction(1))
    thousandths += 1 + thousandths / 50
  }
}

test "up to eight cups, no measure takes three tools or a heap of spoonfuls" {
  for size in one / 48..8 * rounding.cup by one / 48 {
    way = rounding.to_spoonfuls(Span { low: size, high: size })
    expect way.cups == 0 or way.tablespoons == 0 or way.teaspoons == 0
    expect way.teaspoons < rounding.tablespoon and way.tablespoons < rounding.cup / 4
  }
}
