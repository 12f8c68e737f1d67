// A number that won't scale, or an amount that won't be listed, gets a warning.
import test_tabs { css }
import ../helpers/pages { ingredients, open_doubled, underlined, warned }
import ../helpers/plans { is_warned_of, tripled }

test "the number that begins a listed mark either scales or gets a warning" {
  number = each(
    "2",
    "two",
    "twelve",
    "eleven",
    "Twenty",
    "twenty-four",
    "~2",
    "~ 2",
    "≈2",
    "2+",
    "2x",
    "~½ cup",
    "1 inch",
    "one inch",
    "an inch of",
    "half an inch of",
    "2cm",
    "2-inch",
    "two-inch",
    "3 day old",
  )
  for lead in ["", "about ", "another ", "juice of "] {
    inside = "{lead}{number} limes"
    is_scaled = tripled("[{inside}]").ingredients.any(line => not line.totals.is_empty())
    expect is_warned_of("[{inside}]") != is_scaled and not is_warned_of("[{inside}, fixed]")
  }
}

test "so does a count that opens its parentheses" {
  count = each("3", "3 medium", "three large", "twenty", "~3", "3-4", "1 1/2 large", "2 bags")
  for frame in [
    "1 lb apples (#)",
    "1 lb apples, peeled (#)",
    "1 lb (#) apples",
    "1 bag apples (#)",
  ] {
    inside = frame.replace("#", count)
    expect is_warned_of("[{inside}]") and not is_warned_of("[{inside}, fixed]")
  }
}

test "a number that rightly stays the same gets none" {
  mark = each(
    "[2% milk]",
    "[1.5% milk]",
    "[seventy percent chocolate]",
    "[1 cup 00 flour]",
    "[half-and-half]",
    "[five-spice powder]",
    "[a little oil]",
    "[2 9-inch crusts]",
    "[2 crusts (9-inch)]",
    "[1 cup milk (2%)]",
    "[1 lb beef (80/20)]",
    "[1 cup water (110°F)]",
    "[2 cans beans (14 oz)]",
    "[2 packs buns (6 each)]",
    "[1 box (12) shells]",
    "[1 cup wine (a dry white)]",
    "[1 onion (half diced)]",
    "[1 onion (cut into 8)]",
    "[1 kg flour (00)]",
  )
  expect not is_warned_of(mark)
}

test "an amount one word before a bare ingredient is either listed or gets a warning" {
  number = each("2", "two", "2 cups", "about 100 g", "2, fixed", "1 cup (240 ml)")
  for word in ["large", "whole", "cold", "chopped", "more", "of", "extra-large", "2%", "40°C"] {
    for space in [" ", "\u{a0}"] {
      plan = tripled("Add [{number}]{space}{word}{space}[plums].")
      is_listed = plan.ingredients.any(line => not line.totals.is_empty())
      expect plan.problems.size == if is_listed { 0 } else { 1 }
      expect not plan.problems.any(problem => problem.is_error())
    }
  }
}

test "an amount of something else gets none" {
  step = each(
    "Roll [12] balls in [sugar].",
    "Shape [12] balls. [Sugar] them.",
    "Set out [4] bowls, [salt] and [2] spoons.",
    "Give [4] bowls [2 plums].",
    "Make [4] [cheese] pies.",
    "Add [2 eggs] and [salt].",
  )
  expect tripled(step).problems.is_empty()
}

test "a listed number that won't scale gets a warning" with test_tabs {
  tab = open_doubled([
    "Add [twenty almonds], [~2 eggs] and [1 inch ginger].",
    "Add [1 lb apples (3 medium)].",
    "Add [1 onion, cut into 8] and [2 cans (14 oz each) beans].",
  ])
  expect warned(tab) == ["twenty almonds", "~2 eggs", "1 inch ginger", "2 lb apples (3 medium)"]
  expect underlined(tab) == warned(tab) and ingredients(tab)[3] == "2 lb apples (3 medium)"
  expect tab.texts(css("#step-2 .problem")) == [
    "The number in “3 medium” won’t scale. Give one plain amount, as in [3 eggs] or [50 g ginger].",
  ]
}

test "that warning doesn't make what's set aside look left over" with test_tabs {
  tab = open_doubled(["Slice [1 lb apples, 3 medium, divided].", "Bake the [apples] with [sugar]."])
  expect warned(tab) == ["2 lb apples (3 medium, divided)"]
    and not tab.screen().contains("never used")
  expect tab.count(css(".ingredients [data-underline]")) == 0
}

test "an amount that one word parts from its ingredient gets a warning" with test_tabs {
  tab = open_doubled([
    "Beat [2] large [eggs] with [2 cups] whole [milk].",
    "Roll [12] balls in [sugar].",
  ])
  expect warned(tab) == ["4", "4 cups"] and underlined(tab) == warned(tab)
  expect tab.texts(css("#step-1 .problem"))[0]
    == "This amount isn’t listed. If it’s that of the eggs, write “[2 large eggs]”."
}
