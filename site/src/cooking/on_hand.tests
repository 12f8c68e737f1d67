import ../amounts/numerals { write_number }
import ../markup/recipe { read_recipe }
import ./unit_views { UnitView }

// The servings that the first ingredient's amount makes of a recipe for 4.
fn serves(steps: Str, typed: Str, unit_view: UnitView = :as_written) -> Text fails Refusal {
  recipe = read_recipe("Serves 4\n{steps}")
  line = follow(recipe, Fraction(1)).ingredients[0]
  subject = Subject { kind: :ingredient, key: line.key }
  listed = unit_view.lens(subject, weights_in(recipe)).listed(line)
  write_number(count_for(recipe, subject, read(typed, subject, listed)))
}

fn reason(steps: Str, typed: Str) -> Refusal? {
  _ = serves(steps, typed) catch refusal { return refusal }
  none
}

test "an amount can be written as it is in a mark" {
  typed = each(
    "1 1/2 cups",
    "1½ Cups",
    "1.5c",
    " 180g ",
    "180\u{a0}g",
    "0.18 kg",
    "360 ml",
    "24 tbsp.",
    "1 cup + 8 tbsp",
    "one and a half cups",
    "180 g flour",
    "1 1/2  cups of Flour",
  )
  expect serves("[1 cup flour]", typed) == "6"
}

test "a count takes a plain number, its unit or its name" {
  (steps, typed) = each(
    ("[2 large eggs]", "3"),
    ("[2 large eggs]", "three eggs"),
    ("[2 large eggs]", "3 large eggs"),
    ("[2 large, fresh eggs]", "3 large, fresh eggs"),
    ("[2 cloves garlic]", "3"),
    ("[2 cloves garlic]", "3 cloves"),
    ("[2 cloves garlic]", "3 cloves of garlic"),
    ("[2 garlic cloves]", "3 cloves"),
    ("[2 cloves]", "3 cloves"),
    ("[2 racks of lamb]", "3 racks"),
    ("[2 racks of lamb]", "3 racks of lamb"),
    ("[2 cans (14 oz each) beans]", "3 cans"),
    ("[2 sticks butter]", "3"),
    ("[1 tbsp garlic] [2 cloves garlic]", "3"),
    ("[5 slices lemon] [2 lemons]", "3"),
    ("[1 head garlic] [2 cloves garlic]", "3 cloves"),
  )
  expect serves(steps, typed) == "6"
}

test "each amount that can't be matched has its reason" {
  (steps, typed, refusal) = each(
    ("[1 cup milk]", "", Refusal.unreadable),
    ("[1 cup milk]", "lots", Refusal.unreadable),
    ("[1 cup milk]", "-2 cups", Refusal.unreadable),
    ("[1 cup milk]", "2-3 cups", Refusal.unreadable),
    ("[1 cup milk]", "1,500 ml", Refusal.unreadable),
    ("[1 cup milk]", "0,5 l", Refusal.unreadable),
    ("[1 cup milk]", "1/0 cups", Refusal.unreadable),
    ("[1 cup milk]", "1 cup and 50 ml", Refusal.unreadable),
    ("[1 cup milk]", "2 cups cream", Refusal.unreadable),
    ("[2 eggs]", "2 dozen", Refusal.unreadable),
    ("[2 eggs]", "3 minutes", Refusal.unreadable),
    ("[2 eggs]", "9999999", Refusal.unreadable),
    ("[2 eggs]", "0", Refusal.zero),
    ("[1 cup milk]", "0.0ml", Refusal.zero),
    ("[1 cup milk]", "2", Refusal.needs_unit),
    ("[1 head garlic] [2 cloves garlic]", "3", Refusal.needs_unit),
    ("[1 cup milk]", "200 g", Refusal.other_units),
    ("[1 cup milk]", "2 sticks", Refusal.other_units),
    ("[2 eggs]", "100 g", Refusal.other_units),
    ("[2 cloves garlic]", "1 head", Refusal.other_units),
    ("[5 slices lemon]", "2 lemons", Refusal.other_units),
    ("[2 cans (14 oz each) beans]", "28 oz", Refusal.other_units),
    ("[1 tbsp oil, fixed]", "2 tbsp", Refusal.all_fixed),
    ("[1 tbsp oil, fixed]", "1 tbsp", Refusal.all_fixed),
    ("[1 tbsp oil, fixed] [50 g oil]", "2 tbsp", Refusal.all_fixed),
  )
  expect reason(steps, typed) == refusal
}

test "a plain number isn't sticks of butter where the list doesn't show sticks" {
  unit_view = each(UnitView.metric, UnitView.us)
  expect serves("[2 sticks butter]", "300", unit_view) fails Refusal.needs_unit
  expect serves("[2 sticks butter]", "3 sticks", unit_view) == "6"
}

test "a fixed use comes out of the amount first" {
  oil = "[1 tbsp oil, fixed] [1 tbsp oil] [oil]"
  expect serves(oil, "4 tbsp") == "12" and serves(oil, "16 ml") == "4/15"
  expect reason(oil, each("15 ml", "1 ml"))
    == Refusal.too_little(Amount { size: Fraction(15), family: :milliliters })
}

test "the recipe's own pair says what a cup weighs" {
  expect serves("[1 cup (130 g) flour]", "195 g") == "6"
}

test "no text makes the reading panic" (typed: Text) {
  expect reason("[1 cup flour] [2 bags flour]", typed) is not some(:all_fixed | :too_little(_))
}

table Unit    | words: Str | is_weight: Bool | hundredths: Int {
  spoons      | "tbsp"     | false           | 1500
  milliliters | "ml"       | false           | 100
  grams       | "g"        | true            | 100
  ounces      | "oz"       | true            | 2835
}

type Size = Int where 1 <= it <= 12

data Added { size: Size, unit: Unit, is_fixed: Bool }

// In 200ths of a gram. Flour weighs half a gram to the milliliter, and milk can't be weighed.
fn Unit.worth(self) -> Int {
  if @is_weight { 2 * @hundredths } else { @hundredths }
}

test "the yield is the one that a cook works out in whole numbers" (
  first: Added,
  more: List<Added>,
  size: u8,
  unit: Unit,
  is_flour: Bool,
) {
  (uses, name) = ([first] + more, if is_flour { "flour" } else { "milk" })
  marks =
    uses.map(it => "[{it.size} {it.unit.words} {name}{if it.is_fixed { ", fixed" } else { "" }}]")
  (steps, typed) = (marks.join("\n"), "{size} {unit.words}")

  matched = uses.filter(it => is_flour or it.unit.is_weight == unit.is_weight)
  fixed = matched.filter(it => it.is_fixed).sum(it => it.size * it.unit.worth())
  scaling = matched.filter(it => not it.is_fixed).sum(it => it.size * it.unit.worth())
  spare = Int(size) * unit.worth() - fixed
  if scaling > 0 and spare > 0 {
    expect serves(steps, typed) == write_number(Fraction(4 * spare, scaling))
  } else {
    expect reason(steps, typed) is not none
  }
}

test "a count of packages means what the plain number does, however the mark is written" {
  package = each("can", "jar", "packet")
  for frame in [
    "2 (14 oz) #s",
    "2 14-oz #s",
    "2 14 oz #s",
    "2 (400g) large #s of",
    "2 #s (14 oz)",
  ] {
    steps = "[{frame.replace("#", package)} beans]"
    for typed in ["3", "3 {package}s", "three {package}s"] { expect serves(steps, typed) == "6" }
    expect reason(steps, "3 bags") is not none
  }
}

expect serves("[1 (14 oz) can tomatoes]", "2 cans of tomatoes") == "8"

test "but not where it's the food that's counted" {
  steps = each("[6 tomatoes (1 can)]", "[6 tomatoes, from a can]", "[6 canned tomatoes]")
  expect reason(steps, "2 cans") == Refusal.other_units
}
