// Writes one amount in the ways that cooks do, and checks what the list makes of it. The claims
// can't, since they start from a mark as it was read.
import test_tabs
import ../amounts/amount { Amount, Family }
import ../amounts/fraction { Fraction }
import ../helpers/pages { ingredients, open_doubled, underlined }
import ../helpers/plans { lines, list, plan_of, tripled }

table Number  | words: Str | top: Int | bottom: Int {
  figure      | "2"        | 2        | 1
  mixed       | "1 ½"      | 3        | 2
  word        | "two"      | 2        | 1
  spoken_half | "half a"   | 1        | 2
  half        | "1/2 a"    | 1        | 2
  quarter     | "¼ of a"   | 1        | 4
}

table Unit | words: Str          | size: Int | family: Family {
  whole    | ""                  | 1         | :count("")
  cup      | "cup of "           | 48        | :teaspoons
  kilo     | "kg "               | 1000      | :grams
  slice    | "slice of "         | 1         | :count("slice")
  heaping  | "heaping teaspoon " | 1         | :count("heaping teaspoon")
  scant    | "scant cup "        | 1         | :count("scant cup")
  generous | "generous pinch "   | 1         | :count("generous pinch")
}

fn expect_counted(front: Str, number: Fraction, unit: Unit) {
  total = Amount { size: number.times(Fraction(3 * unit.size)), family: unit.family }
  for space in [" ", "\u{a0}", "\u{2009}", "\u{202f}"] {
    plan = tripled("[{front} {unit.words}lemon]".replace(" ", space))
    expect lines(plan) == [("lemon", [total])] and plan.problems.is_empty()
  }
}

test "any number and unit are counted, whatever leads into them" (number: Number, unit: Unit) {
  for lead in [
    "", "about", "another", "an extra", "a further", "an additional", "the juice of",
    "finely grated zest of", "juice and zest of", "seeds from",
  ] {
    expect_counted("{lead} {number.words}", Fraction(number.top, number.bottom), unit)
  }
}

test "so is a word that means one" (unit: Unit) {
  for one in [
    "a", "A", "about a", "another", "an extra", "a further", "an additional", "zest of a",
  ] {
    expect_counted(one, Fraction(1), unit)
  }
}

test "“more” adds to the same line, on either side of the unit" (number: Number, unit: Unit) {
  size = Fraction(number.top, number.bottom).plus(Fraction(9)).times(Fraction(3 * unit.size))
  for words in ["more {unit.words}", "{unit.words.replace("of ", "")}More "] {
    plan = tripled("[9 {unit.words}lemons, divided]\n[{number.words} {words}lemon]")
    expect lines(plan) == [("lemon", [Amount { size, family: unit.family }])]
  }
}

test "no number is made up for what has none" {
  mark = each(
    "[an extra virgin olive oil]",
    "[another few sprigs thyme]",
    "[another 2% milk]",
    "[an extra 2-3 eggs]",
    "[a generous amount of oil]",
    "[another minute]",
    "[juice from the can]",
  )
  expect tripled(mark).ingredients.all(line => line.totals.is_empty())
}

test "a food that begins as a unit of time does is counted" (number: Number) {
  total = Amount { size: Fraction(3 * number.top, number.bottom), family: :count("") }
  for food in ["day-old roll", "Day-old roll", "s'more", "s’more", "mint", "hourglass bun"] {
    plan = tripled("Add [{number.words} {food}].")
    expect lines(plan) == [(food.lower_ascii(), [total])] and plan.problems.is_empty()
  }
}

test "an amount isn't mistaken for a part of the name" {
  (step, listed) = each(
    ("[a heaping tablespoon of sugar]", "sugar: 2 heaping tablespoons"),
    ("[1 cup flour] [another cup of flour]", "flour: 4 cups"),
    ("[1 egg] [another egg]", "egg: 4"),
    ("[an extra large egg]", "extra large egg: 2"),
    ("[1 egg] [an additional 2 eggs]", "egg: 6"),
    ("[1 lemon] [juice of 1/2 a lemon]", "lemon: 3"),
    ("[grated zest of 1 lemon]", "lemon: 2"),
    ("[1\u{2009}½ cups flour]", "flour: 3 cups"),
  )
  expect list(plan_of([step], 2)) == [listed]
}

fn is_refused(mark: Str) -> Bool {
  plan = tripled(mark)
  plan.ingredients.is_empty() and plan.problems.any(problem => problem.is_error())
}

test "an amount that wouldn't scale with the first is refused, unless the mark is fixed" {
  second = each(
    "1 yolk",
    "½ lemon",
    "1-2 yolks",
    "two yolks",
    "3 cloves garlic",
    "a tablespoon of oil",
    "50 g",
  )
  for joiner in ["plus", "Plus", "+", "and", "&", "or", "minus", "less", "from", "about", "up to"] {
    for frame in ["2 eggs #", "2 eggs, #", "1 cup eggs (#)", "eggs, #"] {
      inside = frame.replace("#", "{joiner} {second}")
      expect is_refused("[{inside}]") and not is_refused("[{inside}, fixed]")
    }
  }
}

test "so is a mark's only amount, if it doesn't come first" {
  frame = each("[garlic, #]", "[garlic (#)]", "[garlic, sliced, #]", "[at least # garlic]")
  expect is_refused(frame.replace("#", each("3", "three", "½", "3 cloves", "a pinch")))
}

test "a number that only describes the food is no second amount" {
  mark = each(
    "[1 onion, cut into 8 wedges]",
    "[chicken, cut into 8]",
    "[1 chicken, cut into about 8 pieces]",
    "[1 onion, cut in 6 or 8]",
    "[1 cup rice, rinsed at least 3 times]",
    "[1 onion, half diced and half sliced]",
    "[1 lb ground beef (80/20)]",
    "[1 cup cream or 2% milk]",
    "[1 cup flour or 00 flour]",
    "[2 carrots, about 1/4 inch thick]",
    "[2 eggs, boiled about 10 minutes]",
    "[2 cans beans, about 14 oz each]",
    "[half and half]",
    "[wine, a dry white]",
    "[1 tbsp butter or a neutral oil]",
    "[Chinese 5 spice]",
  )
  expect tripled(mark).ingredients.size == 1
}

test "day-old rolls and s'mores are counted" with test_tabs {
  tab = open_doubled([
    "Tear [2 day-old rolls] and [2 s'mores] into [2% milk] with [500 g 00 flour].",
  ])
  expect ingredients(tab) == ["4 day-old rolls", "4 s'mores", "2% milk", "1 kg 00 flour"]
  expect underlined(tab).is_empty()
}

test "an amount in two units is still added up" with test_tabs {
  tab = open_doubled(["Mix [1 cup 2 tbsp flour] and [1 lb 4 oz beef]."])
  expect ingredients(tab) == ["2¼ cups flour", "2½ lb beef"] and underlined(tab).is_empty()
}
