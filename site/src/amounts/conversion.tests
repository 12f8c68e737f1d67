import ./amount { read_amount }

const water = Substance {}
const flour = Substance { grams_per_cup: Fraction(120) }
const butter = Substance { grams_per_cup: Fraction(227), is_butter: true }

fn amount_of(words: Str) -> Amount { read_amount("{words} ")?.0 else panic("not an amount") }

test "each unit converts exactly, and back again" {
  (substance, one, other) = each(
    (water, "1 tsp", "5 ml"),
    (water, "1 cup", "240 ml"),
    (water, "1 oz", "28.35 g"),
    (water, "1 lb", "453.6 g"),
    (flour, "1 tbsp", "7.5 g"),
    (flour, "100 ml", "50 g"),
    (flour, "4 oz", "226.8 ml"),
    (butter, "1 stick", "1/2 cup"),
    (butter, "2 sticks", "227 g"),
    (Substance { is_butter: true }, "1 stick", "120 ml"),
  )
  (first, second) = (amount_of(one), amount_of(other))
  expect substance.convert(first, second.family) == second
  expect substance.convert(second, first.family) == first
}

test "a count never converts, nor a volume to a weight that isn't known" {
  (substance, one, other) = each(
    (water, "1 cup", "1 g"),
    (water, "1 ml", "1 oz"),
    (Substance { is_butter: true }, "1 stick", "1 g"),
    (flour, "1 stick", "1 cup"),
    (flour, "1 heaping tbsp", "1 g"),
    (butter, "1 knob", "1 stick"),
    (butter, "1", "1 cup"),
  )
  (first, second) = (amount_of(one), amount_of(other))
  expect substance.convert(first, second.family) is none
  expect substance.convert(second, first.family) is none
}

expect is_butter(each("butter", "Salted Butter", "cold butter", "butter at room temperature"))

expect not is_butter(
  each("", "cinnamon", "cocoa butter", "hazelnut butter", "butter lettuce", "buttermilk")
)
