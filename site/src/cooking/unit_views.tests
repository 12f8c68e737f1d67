import ../amounts/amount { read_amount }

const milk = Substance {}
const sugar = Substance { grams_per_cup: Fraction(200) }
const butter = Substance { grams_per_cup: Fraction(227), is_butter: true }

fn listed(unit_view: UnitView, substance: Substance, uses: Str) -> Text {
  lens = Lens { unit_view, substance }
  amounts = uses.split(',').list().map(use => read_amount("{use} ")?.0 else panic("no amount"))
  lens.totals(amounts, false).map(total => lens.measure(total).label()).join(" and ")
}

test "each view has its own units, and one total for the uses that convert" {
  (substance, uses, as_written, metric, us) = each(
    (sugar, "1 cup,50 g", "1 cup and 50 g", "250 g", "1¼ cups"),
    (sugar, "120 ml,2 cubes", "120 ml and 2 cubes", "100 g and 2 cubes", "½ cup and 2 cubes"),
    (butter, "1 stick,1/2 cup", "1 stick and ½ cup", "227 g", "1 cup"),
    (milk, "1 cup,120 ml", "1 cup and 120 ml", "360 ml", "1½ cups"),
    (
      milk,
      "1 lb,1 cup,113.4 g",
      "1 lb and 1 cup and 113.4 g",
      "567 g and 240 ml",
      "1¼ lb and 1 cup",
    ),
    (milk, "2 sticks,3", "2 sticks and 3", "2 sticks and 3", "2 sticks and 3"),
  )
  expect UnitView.all.map(it => listed(it, substance, uses)) == [as_written, metric, us]
}

test "in Metric, a total stays in spoons only if it's small and all in spoons" {
  (substance, uses, shown) = each(
    (sugar, "7/8 tsp", "⅞ tsp"),
    (sugar, "1/2 tsp,1/2 tsp", "≈4 g"),
    (sugar, "1/4 tsp,1 g", "≈2 g"),
    (milk, "3 tbsp,2 tsp", "3 tbsp + 2 tsp"),
    (milk, "3 tbsp,3 tsp", "60 ml"),
    (milk, "1 tsp,5 ml", "10 ml"),
    (milk, "1 tsp,5 g,1 splash", "1 tsp and 5 g and 1 splash"),
    (milk, "1 pinch", "1 pinch"),
  )
  expect listed(:metric, substance, uses) == shown
}

table Written | family: Family  | hundredths_of_ml: Int | hundredths_of_g: Int {
  spoons      | :teaspoons      | 500                   | 0
  milliliters | :milliliters    | 100                   | 0
  sticks      | :count("stick") | 12_000                | 0
  grams       | :grams          | 0                     | 100
  ounces      | :ounces         | 0                     | 2835
}

type Size = Int where 1 <= it <= 40

// In 24,000ths of a gram, if a cup weighs `grams`.
fn weighed(unit: Written, grams: Int) -> Int {
  unit.hundredths_of_ml * grams + unit.hundredths_of_g * 240
}

test "with a known weight, the one total is the sum in whole numbers" (
  first: (Written, Size),
  more: List<(Written, Size)>,
  grams: Size,
) {
  substance = Substance { grams_per_cup: Fraction(grams), is_butter: true }
  uses = more + [first]
  amounts = uses.map(((unit, size)) => Amount { size: Fraction(size), family: unit.family })
  total = uses.sum(((unit, size)) => size * weighed(unit, grams))
  expect Lens { unit_view: :metric, substance }.totals(amounts, false)
    == [Amount { size: Fraction(total, 24_000), family: :grams }]
  expect Lens { unit_view: :us, substance }.totals(amounts, false)
    == [Amount { size: Fraction(total, weighed(:spoons, grams)), family: :teaspoons }]
}
