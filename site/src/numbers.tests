// Which numbers scale and which don't, as the page shows them.
import test_tabs { css }
import ./helpers/pages { ingredients, open_doubled, steps, underlined, warned }

with test_tabs

test "a bare number scales only if what it counts comes next" {
  tab = open_doubled([
    "Mix [1 cup flour], and shape [12] balls.",
    "Put the oven on [350] and set a timer for [10].",
    "Bake at [350] for [20].",
    "Cut into [8].",
    "Cut into [8, fixed].",
    "Cut into [8] wedges.",
  ])
  expect steps(tab) == [
    "Mix 2 cups flour, and shape 24 balls.",
    "Put the oven on 350 and set a timer for 10.",
    "Bake at 350 for 20.",
    "Cut into 8.",
    "Cut into 8 fixed.",
    "Cut into 16 wedges.",
  ]
  expect warned(tab) == ["350", "10", "20", "8"] and underlined(tab) == warned(tab)
  expect ingredients(tab) == ["2 cups flour"]
  expect tab.texts(css("#step-4 .problem"))
    == ["This number won’t scale. Say what it counts, as in “[12] balls”, or add “, fixed”."]
}

test "day-old rolls and s'mores are counted" {
  tab = open_doubled([
    "Tear [2 day-old rolls] and [2 s'mores] into [2% milk] with [500 g 00 flour].",
  ])
  expect ingredients(tab) == ["4 day-old rolls", "4 s'mores", "2% milk", "1 kg 00 flour"]
  expect underlined(tab).is_empty()
}

test "a listed number that won't scale gets a warning" {
  tab = open_doubled([
    "Add [twenty almonds], [~2 eggs] and [1 inch ginger].",
    "Add [1 lb apples (3 medium)].",
    "Add [1 onion, cut into 8] and [2 cans (14 oz each) beans].",
  ])
  expect warned(tab) == ["twenty almonds", "~2 eggs", "1 inch ginger", "2 lb apples (3 medium)"]
  expect underlined(tab) == warned(tab) and ingredients(tab)[3] == "2 lb apples (3 medium)"
  expect tab.texts(css("#step-2 .problem")) == [
    "The number in “3 medium” won’t scale. Give one plain amount, as in [3 eggs] or [50 g ginger].",
  ]
}

test "that warning doesn't make what's set aside look left over" {
  tab = open_doubled(["Slice [1 lb apples, 3 medium, divided].", "Bake the [apples] with [sugar]."])
  expect warned(tab) == ["2 lb apples (3 medium, divided)"]
    and not tab.screen().contains("never used")
  expect tab.count(css(".ingredients [data-underline]")) == 0
}

test "a time in a cook's own words is neither listed nor scaled" {
  tab = open_doubled([
    "Fry [1 onion] for [half an hour].",
    "Cook for [10 minutes per side], then [2 minutes more].",
    "Rest for [a good ten minutes].",
  ])
  expect ingredients(tab) == ["2 onions"] and underlined(tab).is_empty()
  expect steps(tab) == [
    "Fry 2 onions for half an hour.",
    "Cook for 10 minutes per side, then 2 minutes more.",
    "Rest for a good ten minutes.",
  ]
}

test "“chopped” and “beaten” are notes without their commas" {
  tab = open_doubled([
    "Fry [1 onion chopped] and [1 egg beaten] for [half an hour].",
    "Add [1 more onion], and cook for [10 minutes per side], then [2 minutes more].",
    "Rest for [a good ten minutes].",
  ])
  expect ingredients(tab) == ["4 onions", "2 eggs"] and underlined(tab).is_empty()
  expect steps(tab)[..2] == [
    "Fry 2 onions (chopped) and 2 eggs (beaten) for half an hour.",
    "Add 2 more onions, and cook for 10 minutes per side, then 2 minutes more.",
  ]
}

test "a temperature after an amount is neither added nor scaled" {
  tab = open_doubled(["Mix [1 cup 40C water], [1/2 cup 38 C milk] and [250 ml 40c stock]."])
  expect ingredients(tab) == ["2 cups 40C water", "1 cup 38 C milk", "500 ml 40c stock"]
  expect steps(tab) == ["Mix 2 cups 40C water, 1 cup 38 C milk and 500 ml 40c stock."]
  expect underlined(tab).is_empty()
}

test "an amount in two units is still added up" {
  tab = open_doubled(["Mix [1 cup 2 tbsp flour] and [1 lb 4 oz beef]."])
  expect ingredients(tab) == ["2¼ cups flour", "2½ lb beef"] and underlined(tab).is_empty()
}

test "overnight and gas 4 are a time and a temperature" {
  tab = open_doubled(["Soak [1 cup oats] [overnight], and bake at [gas 4]."])
  expect ingredients(tab) == ["2 cups oats"] and underlined(tab).is_empty()
  expect steps(tab) == ["Soak 2 cups oats overnight, and bake at gas 4."]
}

test "a weight after a count gets a warning, unless it's clearly that of each" {
  tab = open_doubled([
    "Beat [2 eggs (~100 g)] and [2 eggs (100-110 g)].",
    "Add [1 chicken (3-4 lb)], [2 eggs (~50 g each)] and [2 cans (14-15 oz) beans].",
  ])
  expect warned(tab) == ["4 eggs (~100 g)", "4 eggs (100-110 g)"] and underlined(tab) == warned(tab)
  expect tab.texts(css("#step-1 .problem"))[0]
    == "The size in “[2 eggs (~100 g)]” won’t scale. Give the size of one, as in “(~50 g each)”."
}

test "an amount that one word parts from its ingredient gets a warning" {
  tab = open_doubled([
    "Beat [2] large [eggs] with [2 cups] whole [milk].",
    "Roll [12] balls in [sugar].",
  ])
  expect warned(tab) == ["4", "4 cups"] and underlined(tab) == warned(tab)
  expect tab.texts(css("#step-1 .problem"))[0]
    == "This amount isn’t listed. If it’s that of the eggs, write “[2 large eggs]”."
}

test "a package's size with no count gets a warning" {
  tab = open_doubled(["Add [14 oz can tomatoes] and [14 oz canned tomatoes]."])
  expect warned(tab) == ["1¾ lb can tomatoes"] and underlined(tab) == warned(tab)
  expect tab.texts(css("#step-1 .problem"))
    == ["This scales the package’s size. Give a count too, as in “[1 can (14 oz) tomatoes]”."]
}
