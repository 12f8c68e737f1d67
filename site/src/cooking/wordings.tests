// Writes one amount in the ways that cooks do, and checks what the list makes of it. The claims
// can't, since they start from a mark as it was read.
import ../amounts/amount { Amount, Family }
import ../amounts/fraction { Fraction }
import ../helpers/plans { lines, tripled }
import ../markup/settings { Setting }

table Number  | words: Str | top: Int | bottom: Int {
  figure      | "2"        | 2        | 1
  mixed       | "1 ½"      | 3        | 2
  word        | "two"      | 2        | 1
  spoken_half | "half a"   | 1        | 2
  half        | "1/2 a"    | 1        | 2
  quarter     | "¼ of a"   | 1        | 4
}

table Unit | words: Str          | size: Int | family: Family {
  whole    | ""                  | 1         | :count("")
  cup      | "cup of "           | 48        | :teaspoons
  kilo     | "kg "               | 1000      | :grams
  slice    | "slice of "         | 1         | :count("slice")
  heaping  | "heaping teaspoon " | 1         | :count("heaping teaspoon")
  scant    | "scant cup "        | 1         | :count("scant cup")
  generous | "generous pinch "   | 1         | :count("generous pinch")
}

fn expect_counted(front: Str, number: Fraction, unit: Unit) {
  total = Amount { size: number.times(Fraction(3 * unit.size)), family: unit.family }
  for space in [" ", "\u{a0}", "\u{2009}", "\u{202f}"] {
    plan = tripled("[{front} {unit.words}lemon]".replace(" ", space))
    expect lines(plan) == [("lemon", [total])] and plan.problems.is_empty()
  }
}

test "any number and unit are counted, whatever leads into them" (number: Number, unit: Unit) {
  for lead in [
    "", "about", "another", "an extra", "a further", "an additional", "the juice of",
    "finely grated zest of", "juice and zest of", "seeds from",
  ] {
    expect_counted("{lead} {number.words}", Fraction(number.top, number.bottom), unit)
  }
}

test "so is a word that means one" (unit: Unit) {
  for one in [
    "a", "A", "about a", "another", "an extra", "a further", "an additional", "zest of a",
  ] {
    expect_counted(one, Fraction(1), unit)
  }
}

test "“more” adds to the same line, on either side of the unit" (number: Number, unit: Unit) {
  size = Fraction(number.top, number.bottom).plus(Fraction(9)).times(Fraction(3 * unit.size))
  for words in ["more {unit.words}", "{unit.words.replace("of ", "")}More "] {
    plan = tripled("[9 {unit.words}lemons, divided]\n[{number.words} {words}lemon]")
    expect lines(plan) == [("lemon", [Amount { size, family: unit.family }])]
  }
}

test "no number is made up for what has none" {
  mark = each(
    "[an extra virgin olive oil]",
    "[another few sprigs thyme]",
    "[another 2% milk]",
    "[an extra 2-3 eggs]",
    "[a generous amount of oil]",
    "[another minute]",
    "[juice from the can]",
  )
  expect tripled(mark).ingredients.all(line => line.totals.is_empty())
}

fn is_refused(mark: Str) -> Bool {
  plan = tripled(mark)
  plan.ingredients.is_empty() and plan.problems.any(problem => problem.is_error())
}

test "an amount that wouldn't scale with the first is refused, unless the mark is fixed" {
  second = each(
    "1 yolk",
    "½ lemon",
    "1-2 yolks",
    "two yolks",
    "3 cloves garlic",
    "a tablespoon of oil",
    "50 g",
  )
  for joiner in ["plus", "Plus", "+", "and", "&", "or", "minus", "less", "from", "about", "up to"] {
    for frame in ["2 eggs #", "2 eggs, #", "1 cup eggs (#)", "eggs, #"] {
      inside = frame.replace("#", "{joiner} {second}")
      expect is_refused("[{inside}]") and not is_refused("[{inside}, fixed]")
    }
  }
}

test "so is a mark's only amount, if it doesn't come first" {
  frame = each("[garlic, #]", "[garlic (#)]", "[garlic, sliced, #]", "[at least # garlic]")
  expect is_refused(frame.replace("#", each("3", "three", "½", "3 cloves", "a pinch")))
}

test "a number that only describes the food is no second amount" {
  mark = each(
    "[1 onion, cut into 8 wedges]",
    "[chicken, cut into 8]",
    "[1 chicken, cut into about 8 pieces]",
    "[1 onion, cut in 6 or 8]",
    "[1 cup rice, rinsed at least 3 times]",
    "[1 onion, half diced and half sliced]",
    "[1 lb ground beef (80/20)]",
    "[1 cup cream or 2% milk]",
    "[1 cup flour or 00 flour]",
    "[2 carrots, about 1/4 inch thick]",
    "[2 eggs, boiled about 10 minutes]",
    "[2 cans beans, about 14 oz each]",
    "[half and half]",
    "[wine, a dry white]",
    "[1 tbsp butter or a neutral oil]",
    "[Chinese 5 spice]",
  )
  expect tripled(mark).ingredients.size == 1
}

test "no short unit takes a food off the list by ending its name" (setting: Setting) {
  for unit in setting.units.split(',').list().filter(it => it.size <= 3) {
    expect tripled("Add [triple {unit}].").ingredients.size == 1
  }
}

test "a mark that has only settings in it is never listed" {
  setting = each("350°F", "180 C", "-18°C", "gas mark 4", "10 minutes", "1-2 hours", "9 inches")
  for frame in [
    "#", "about #", "#, fixed", "#, at most", "#/#", "# (#)", "# or #", "# or so", "# fan",
  ] {
    plan = tripled("[{frame.replace("#", setting)}]")
    expect plan.ingredients.is_empty() and plan.problems.is_empty()
  }
}

expect tripled("[twenty minutes] [ten min] [a few minutes] [a day]").ingredients.is_empty()

type Note = fixed | divided | melted

test "“fixed” and “divided” count among any notes, and leave the name alone" (
  flag: Note,
  before: Note?,
  after: Note?,
) {
  notes = [before, some(flag), after].filter_map(note => note)
  (is_fixed, is_divided) = (notes.has(:fixed), notes.has(:divided))
  if not is_fixed and not is_divided { return }

  total = Amount { size: Fraction(if is_fixed { 50 } else { 150 }), family: :grams }
  for frame in [", #", "; #", " (#)", "(#).", ", #.", ", # as below"] {
    for joiner in [", ", "; ", " and "] {
      plan = tripled("[50 g butter{frame.replace("#", notes.map(it => it.name).join(joiner))}]")
      expect lines(plan) == [("butter", [total])] and plan.supplies.is_empty() != is_divided
    }
  }
}

expect tripled("[1 pear, divided in two] [1 cauliflower, divided into florets]").supplies.is_empty()
expect tripled("[1 can (14 oz, drained) beans] [1 can (14 oz, whole) plums]").ingredients.size == 2

test "a food that begins as a unit of time does is counted" (number: Number) {
  total = Amount { size: Fraction(3 * number.top, number.bottom), family: :count("") }
  for food in ["day-old roll", "Day-old roll", "s'more", "s’more", "mint", "hourglass bun"] {
    plan = tripled("Add [{number.words} {food}].")
    expect lines(plan) == [(food.lower_ascii(), [total])] and plan.problems.is_empty()
  }
}

fn is_warned_of(mark: Str) -> Bool {
  plan = tripled(mark)
  expect plan.ingredients.size == 1 and not plan.problems.any(problem => problem.is_error())
  not plan.problems.is_empty()
}

test "the number that begins a listed mark either scales or gets a warning" {
  number = each(
    "2",
    "two",
    "twelve",
    "eleven",
    "Twenty",
    "twenty-four",
    "~2",
    "~ 2",
    "≈2",
    "2+",
    "2x",
    "~½ cup",
    "1 inch",
    "one inch",
    "an inch of",
    "half an inch of",
    "2cm",
    "2-inch",
    "two-inch",
    "3 day old",
  )
  for lead in ["", "about ", "another ", "juice of "] {
    inside = "{lead}{number} limes"
    is_scaled = tripled("[{inside}]").ingredients.any(line => not line.totals.is_empty())
    expect is_warned_of("[{inside}]") != is_scaled and not is_warned_of("[{inside}, fixed]")
  }
}

test "so does a count that opens its parentheses" {
  count = each("3", "3 medium", "three large", "twenty", "~3", "3-4", "1 1/2 large", "2 bags")
  for frame in [
    "1 lb apples (#)",
    "1 lb apples, peeled (#)",
    "1 lb (#) apples",
    "1 bag apples (#)",
  ] {
    inside = frame.replace("#", count)
    expect is_warned_of("[{inside}]") and not is_warned_of("[{inside}, fixed]")
  }
}

test "a number that rightly stays the same gets none" {
  mark = each(
    "[2% milk]",
    "[1.5% milk]",
    "[seventy percent chocolate]",
    "[1 cup 00 flour]",
    "[half-and-half]",
    "[five-spice powder]",
    "[a little oil]",
    "[2 9-inch crusts]",
    "[2 crusts (9-inch)]",
    "[1 cup milk (2%)]",
    "[1 lb beef (80/20)]",
    "[1 cup water (110°F)]",
    "[2 cans beans (14 oz)]",
    "[2 packs buns (6 each)]",
    "[1 box (12) shells]",
    "[1 cup wine (a dry white)]",
    "[1 onion (half diced)]",
    "[1 onion (cut into 8)]",
    "[1 kg flour (00)]",
  )
  expect not is_warned_of(mark)
}

test "words of preparation that end a name mean the same with no comma" {
  note = each(
    "chopped",
    "Beaten",
    "finely diced",
    "very thinly sliced",
    "peeled and grated",
    "cleaned and sliced",
    "chopped fine",
    "hard-boiled",
    "well beaten",
    "freshly ground",
    "halved or quartered",
    "sliced for garnish",
    "minced (see note)",
  )
  for front in [
    "1 onion", "2 large eggs", "1 cup of red jelly", "3 cloves garlic", "2 cloves", "pepper",
  ] {
    for flag in ["", ", divided", " fixed"] {
      (without, with_comma) =
        (tripled("[{front} {note}{flag}]"), tripled("[{front}, {note}{flag}]"))
      expect without == with_comma
    }
  }
}

test "such a word elsewhere stays in the name" {
  name = each(
    "chopped tomato",
    "finely chopped onion",
    "canned diced tomato",
    "lean ground beef",
    "cooked (or canned) bean",
    "fresh chopped (or dried) herb",
    "poppy seed",
    "flatbread",
    "seaweed",
    "coffee ground",
    "wheat thin",
  )
  expect tripled("[2 {name}s]").ingredients.map(line => line.uses[0].name) == ["{name}s"]
}

expect tripled("[1 cup chopped] onions and [finely diced] ham").ingredients.size == 2

test "a size that could be that of all the things gets a warning, and no other does" {
  size = each("~100 g", "≈4 oz", "100-110 g", "1/2–3/4 cup", "cold, ~100 ml", "3-4 lb in all")
  for (count, is_several) in [
    ("2", true), ("two", true), ("1 1/2", true), ("3 slices", true), ("1", false), ("1/2", false),
  ] {
    for frame in ["# melon (@)", "# (@) melon", "# melon, peeled (@)"] {
      inside = frame.replace("#", count)
      expect is_warned_of("[{inside.replace("@", size)}]") == is_several
      for quiet in ["{size} each", "{size} per head", "{size} can, drained"] {
        expect not is_warned_of("[{inside.replace("@", quiet)}]")
      }

      for end in [", fixed", " each"] {
        expect not is_warned_of("[{inside.replace("@", size)}{end}]")
      }
    }
  }
}

expect not is_warned_of("[2 melons (cut into 2-3 oz pieces)]")
expect not is_warned_of("[2 melons (8-10 cm)]") and not is_warned_of("[2 melons (~40 C)]")

test "an amount one word before a bare ingredient is either listed or gets a warning" {
  number = each("2", "two", "2 cups", "about 100 g", "2, fixed", "1 cup (240 ml)")
  for word in ["large", "whole", "cold", "chopped", "more", "of", "extra-large", "2%", "40°C"] {
    for space in [" ", "\u{a0}"] {
      plan = tripled("Add [{number}]{space}{word}{space}[plums].")
      is_listed = plan.ingredients.any(line => not line.totals.is_empty())
      expect plan.problems.size == if is_listed { 0 } else { 1 }
      expect not plan.problems.any(problem => problem.is_error())
    }
  }
}

test "an amount of something else gets none" {
  step = each(
    "Roll [12] balls in [sugar].",
    "Shape [12] balls. [Sugar] them.",
    "Set out [4] bowls, [salt] and [2] spoons.",
    "Give [4] bowls [2 plums].",
    "Make [4] [cheese] pies.",
    "Add [2 eggs] and [salt].",
  )
  expect tripled(step).problems.is_empty()
}

test "a package's size is never scaled in silence, and the mark that's suggested counts packages" {
  package = each("can", "Tin", "jars", "bag", "block", "bottle", "box", "package", "packet")
  for size in ["14 oz", "400g", "1 lb.", "750 ml", "14 oz (400 g)"] {
    for words in ["{package} plums", "{package} of plums", "large {package} plums, drained"] {
      expect is_warned_of("[{size} {words}]") and not is_warned_of("[{size} {words}, fixed]")
      suggested = tripled("[{size} {words}]").problems[0].message().cut_text("“").1?.cut_text("”").0
      plan = tripled(suggested else "")
      expect plan.problems.is_empty() and plan.ingredients[0].key.ends_with(") plum")
      expect plan.ingredients[0].totals is [Amount { family: :count(_), .. }]
    }
  }
}

test "an amount of what's in a package gets none" {
  mark = each(
    "[14 oz canned plums]",
    "[1 cup plums from a can]",
    "[1 cup of box cake mix]",
    "[1 tsp each salt and pepper]",
    "[1 14 oz can plums]",
    "[1 (14 oz) can plums]",
  )
  expect not is_warned_of(mark)
}
