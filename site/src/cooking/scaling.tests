import ../amounts/amount { Family }
import ../markup/pieces { read_pieces }
import ../markup/recipe { read_recipe }
import ./unit_views { UnitView }
import ./weights { weights_in }

type Part = Int where 1 <= it <= 60

fn at(step: Str, top: Int, bottom: Int = 1, unit_view: UnitView = :as_written) -> Text {
  weights = weights_in(read_recipe(step))
  scaled =
    read_pieces(step, 0).map(piece => shown_piece(piece, Fraction(top, bottom), unit_view, weights))
  scaled
    .map(piece => if piece.meaning is :mark(mark) { mark.words() } else { piece.source })
    .join("")
}

expect at("Beat [1 egg] with [2 tbsp. of milk].", 2) == "Beat 2 eggs with ¼ cup of milk."
expect at("Add [2 bay leaves, torn].", 1, 2) == "Add 1 bay leaf (torn)."
expect at("Add [a pinch of salt].", 4) == "Add ¼ tsp of salt."
expect at("[1 cup oil (fixed)], [1 cup salt Fixed]", 2) == "1 cup oil, 1 cup salt"
expect at("[1 heaping tablespoon sugar]", 2) == "2 heaping tablespoons sugar"
expect at(`Cook to {a roux}.`, 2) == "Cook to a roux."
expect at(`Add {another cup of the sauce}.`, 2) == "Add another 2 cups of the sauce."
expect at("Add [6 teaspoons salt].", 1) == "Add 6 teaspoons salt."

expect at("Add [2 of the eggs] and [half the milk].", 1, 2)
  == "Add 1 of the eggs and half the milk."

expect at("Add [1 more of the eggs].", 1, 2) == "Add ½ of one more of the eggs."

expect at("Add [1 more onion] and [1 more tbsp. oil].", 2)
  == "Add 2 more onions and 2 tbsp more oil."

expect at("Add [an additional cup of oil].", 2) == "Add an additional 2 cups of oil."
expect at("Add [1 of the eggs].", 1, 2) == "Add ½ of one of the eggs."

expect at(`Spread {1 cup of the sauce} on [12] toasts.`, 3, 2)
  == "Spread 1½ cups of the sauce on 18 toasts."

test "both amounts of a pair scale, unless it's fixed" {
  expect at("[1 cup (130 g) flour], [1 cup milk (240 ml)]", 2)
    == "2 cups (260 g) flour, 2 cups milk (480 ml)"
  expect at("[1 tbsp. (1/2 oz.) of oil], [1/2 cup (1 stick) butter]", 3)
    == "3 tbsp (1½ oz) of oil, 1½ cups (3 sticks) butter"
  expect at("[1 cup (250 g) milk]", 1, 3) == "⅓ cup (≈83 g) milk"
  expect at("[1 cup (130 g) flour, fixed]", 2) == "1 cup (130 g) flour"
}

test "at 1×, a mark keeps its figure only if that's in the view's units" {
  (mark, metric, us) = each(
    ("[1500g flour]", "1500g flour", "12½ cups flour"),
    ("[28.5 g salt]", "28.5 g salt", "≈1 oz salt"),
    ("[22.5 g salt]", "22.5 g salt", "≈0.79 oz salt"),
    ("[2 dl milk]", "2 dl milk", "≈¾ cup + 1 tbsp milk"),
    ("[240 ml honey]", "340 g honey", "1 cup honey"),
    ("[20 ounces beef]", "567 g beef", "20 ounces beef"),
    ("[6 teaspoons salt]", "6 teaspoons salt", "6 teaspoons salt"),
    ("[a pinch of salt]", "a pinch of salt", "a pinch of salt"),
    ("[1/8 cup oil]", "2 tbsp oil", "1/8 cup oil"),
    ("[1 fl. oz gin]", "30 ml gin", "1 fl. oz gin"),
    ("[a quarter of a tsp of salt]", "a quarter of a tsp of salt", "a quarter of a tsp of salt"),
    ("[1 quart stock]", "960 ml stock", "1 quart stock"),
    ("[a stick of cold butter]", "120 ml of cold butter", "½ cup of cold butter"),
    ("[4 tbsp. (60 g) of butter]", "60 g of butter", "4 tbsp. of butter"),
    (`[1 cup] of the {flour}`, "240 ml of the flour", "1 cup of the flour"),
  )
  expect at(mark, 1, unit_view: :metric) == metric and at(mark, 1, unit_view: :us) == us

  fixed = mark.replace("]", ", fixed]")
  expect at(fixed, 3, unit_view: :metric) == metric and at(fixed, 3, unit_view: :us) == us
}

test "no view converts a count, a package, a setting or an unmarked amount" (unit_view: UnitView) {
  step = "Put [2 cans (14 oz each) beans], [1 egg] and 2 cups water in a [9 inch] pan at 180°C."
  expect at(step, 3, unit_view: unit_view) == at(step, 3)
}

test "no yield changes a time, a temperature, a pan or a fixed amount" (top: Part, bottom: Part) {
  step = "Bake [10 minutes] at [180 C], then [5] more minutes at 425°F in a [9 inch] pan with [1 tbsp oil, fixed]."
  expect at(step, top, bottom) == step.replace("[1 tbsp oil, fixed]", "1 tbsp oil")
  expect at("[1 cup 110°F water, left 5 minutes]", top, bottom)
    .ends_with(" 110°F water (left 5 minutes)")
}

test "“fixed” keeps an amount wherever it is in the mark, as a whole word" {
  words = each(
    ", fixed.",
    " fixed divided",
    ", fixed and divided",
    " (fixed) for the pan",
    "(FIXED)",
    ", fixed amount",
  )
  expect at("[1 cup oil{words}]", 3).starts_with("1 cup oil")
  expect at("[1 cup oil{words.lower_ascii().replace("fixed", "unfixed")}]", 3)
    .starts_with("3 cups oil")
}

test "“fixed” counts in either half of a mark that has two" {
  step = each(`[1 cup, fixed] of the {sauce}`, `[1 cup] of the {sauce, fixed}`)
  expect at(step, 3) == "1 cup of the sauce"
}

test "a bare number in brackets isn't scaled if the words round it make it a setting" {
  step = each("Heat the oven to [350].", "Bake at [180] until done.", "Wait [ten] minutes.")
  expect at(step, 2) == step
}

table Figure | words: Str           | top: Int | bottom: Int | family: Family {
  mixed      | "1 1/2 cups"         | 72       | 1           | :teaspoons
  glyph      | "¾ tsp"              | 3        | 4           | :teaspoons
  two_units  | "1 cup plus 2 tbsp"  | 54       | 1           | :teaspoons
  capital    | "2 T"                | 6        | 1           | :teaspoons
  spoken     | "half a cup"         | 24       | 1           | :teaspoons
  pinch      | "a pinch"            | 1        | 16          | :teaspoons
  tight      | "250g"               | 250      | 1           | :grams
  decimal    | "1.5 l"              | 1500     | 1           | :milliliters
  pounds     | "1 lb 2 oz"          | 18       | 1           | :ounces
  scoops     | "three large scoops" | 3        | 1           | :count("large scoop")
  count      | "4"                  | 4        | 1           | :count("")
  dozen      | "a dozen"            | 12       | 1           | :count("")
}

// # stands for the figure. Shrimp has no plural, so nothing else should change.
const frames: List<Text> = [
  "Add [# shrimp].",
  "Add [about # of shrimp] at 350°F.",
  "Add another [# shrimp] and wait 5 minutes.",
  "Add [# of the shrimp].",
  "Add [the remaining # shrimp].",
  "Add [all but # of the shrimp].",
  "Add [#] of the cooked [shrimp].",
  `Add [#] of the {shrimp}.`,
  `Cook down to {# of shrimp}.`,
  "Spoon out [#] shrimp.",
  "Spoon out [#].",
]

// The claims take a mark's figure as it was read, so this checks that it's the whole amount.
test "in any wording, the whole figure is scaled and nothing else is" (
  figure: Figure,
  top: Part,
  bottom: Part,
) {
  size = Fraction(figure.top * top, figure.bottom * bottom)
  measure = measures.practical(Amount { size, family: figure.family })
  is_part_of_one = figure.family == :count("") and not Fraction(1).is_at_most(measure.size)
  for frame in frames {
    if figure.family == :count("") and frame.ends_with("[#].") {
      step = frame.replace("#", figure.words)
      expect at(step, top, bottom) == step
      continue
    }

    unmarked = frame.replace("[", "").replace("]", "").replace("\{", "").replace("}", "")
    of_one = if is_part_of_one and unmarked.contains("# of") { " of one" } else { "" }
    scaled = "{measure.label()}{of_one}"
    expect at(frame.replace("#", figure.words), top, bottom)
      == unmarked.replace("#", if top == bottom { figure.words } else { scaled })
  }
}

test "a scaled amount never reads as a share of the whole" {
  bottom = each(2, 5, 8, 16, 50)
  for figure in Figure.all {
    for frame in frames {
      // The words are read back as they would be before a mark of the name alone.
      shown = at(frame.replace("#", figure.words), 1, bottom).replace("≈", "")
      for piece in read_pieces(shown.replace("shrimp", "[shrimp]"), 0) {
        :mark(mark) = piece.meaning else continue
        expect mark.request is not :portion(:share(_))
      }
    }
  }
}
