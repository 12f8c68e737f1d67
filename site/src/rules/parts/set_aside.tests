// Whether an amount takes from what was set aside, or is added to the list.
import test_tabs { css }
import ../../helpers/first_steps { melt_spoons, simmer_tomatoes, whisk_sauce }
import ../../helpers/pages { ingredients, open_with, problems, refused, steps, underlined, uses }
import ../../helpers/plans { list, messages, plan_of, pours }

test "portions of a divided ingredient aren't listed a second time" {
  plan = plan_of([
    "Melt [1/2 cup butter, divided].",
    "Beat [1 egg] with half the [butter].",
    "Add [2 Eggs], another [1 tbsp butter] and [the remaining butter].",
  ])
  expect list(plan) == ["butter: ½ cup + 1 tbsp", "egg: 3"]
  expect pours(plan) == ["0>1 ½", "0>1 ½"] and plan.problems.is_empty() and plan.dish == 1
}

test "an ingredient that's prepared alone can be shared out without saying “divided”" {
  plan = plan_of([
    "Melt [1/2 cup butter].",
    "Mix [half the butter] with [oats].",
    "Add [the remaining butter].",
  ])
  expect pours(plan) == ["0>1 ½", "0>1 ½"] and plan.problems.is_empty()
}

test "butter that's alone in a step doesn't take the place of what's still set aside" {
  (melt, rest) = ("Melt [4 tbsp butter, divided].", "Stir in the remaining [butter].")
  (step, listed, poured) = each(
    ("Brown [1 tbsp butter].", "butter: ¼ cup", "0>1 ¼, 0>1 ¾"),
    ("Brown another [1 tbsp butter].", "butter: ¼ cup + 1 tbsp", "0>1 1"),
    ("Brown [14.1875 g butter].", "butter: ¼ cup", "0>1 ¼, 0>1 ¾"),
    ("Brown [1 knob butter].", "butter: ¼ cup, 1 knob", "0>1 1"),
  )
  plan = plan_of([melt, step, rest])
  expect list(plan) == [listed] and pours(plan).join(", ") == poured and plan.problems.is_empty()
}

test "“the remaining” amount is refused once the butter has gone" {
  plan = plan_of([
    each("Melt [4 tbsp butter, divided].", "Melt [4 tbsp butter]."),
    "Use [1 tbsp of the butter], and then [3 tbsp butter].",
    "Stir in the remaining [3 tbsp butter].",
  ])
  expect list(plan) == ["butter: ¼ cup"]
  expect messages(plan) == ["3: This takes more of the butter, but none remains."]
}

test "an amount is listed if what was set aside has none" {
  expect list(plan_of(["[salt, divided]", "[1 tsp salt]"])) == ["salt: 1 tsp"]
}

test "a fixed portion can be too much at a smaller yield" {
  steps = [whisk_sauce, `{2 cups of the sauce, fixed}`, `{the remaining sauce}`]
  expect pours(plan_of(steps, 2)) == ["0>1 ⅓", "0>1 ⅔"]
  expect messages(plan_of(steps, 1, 2))
    == ["2: This takes 1⅓ times the sauce, which is more than there is."]
}

test "a bracketed amount counts with its unit outside, or with no “of”" {
  step = each(`[1/2] cup of the {sauce}`, `[8] tbsp. of the {sauce}`, `[1/2 cup] warm {sauce}`)
  expect pours(plan_of([whisk_sauce, step])) == ["0>1 ⅙"]
}

test "an amount takes from whatever it converts to" {
  (made, quarter) = each(
    ("[200 g sugar, divided]", "[1/4 cup sugar]"),
    ("[2 cups flour, divided]", "[60 g of the flour]"),
    ("[1 cup honey, divided]", "the remaining [85 g honey]"),
    ("[2 sticks butter, divided]", "[4 tbsp butter]"),
    ("[2 cups cold butter, divided]", "[1 stick] of the [cold butter]"),
    ("[1 lb beef, divided]", "[113.4 g beef]"),
    ("Melt [227 g butter].", "[1/4 cup of the butter]"),
    (whisk_sauce, `{180 ml of the sauce}`),
    (whisk_sauce, `all but {540 ml of the sauce}`),
    (whisk_sauce, `all but 540 ml of the {sauce}`),
  )
  plan = plan_of([made, "Use {quarter}."])
  expect pours(plan) == ["0>1 ¼"] and list(plan) == list(plan_of([made]))
}

test "cups and grams stay apart with no known weight, and in any mixture" {
  expect list(plan_of(["[200 g almond flour, divided]", "[1/4 cup almond flour]"]))
    == ["almond flour: 200 g, ¼ cup"]

  plan = plan_of([`Grind [oats] to {2 cups of flour}.`, `Use {60 g of the flour}.`])
  expect plan.pours.is_empty() and plan.problems.last()?.trouble == :other_units
}

test "an amount takes from the latest lot that it converts to" {
  lots = ["[1 cup rice, divided]", "[480 ml rice, divided]", "[100 g rice, divided]"]
  expect pours(plan_of(lots + ["[2 cups rice]", "[120 ml rice]"])) == ["1>3 1", "0>3 ½"]
}

test "the remaining 3 tbsp of a divided butter isn't listed again" with test_tabs {
  tab = open_with([
    melt_spoons,
    "Fry [1 onion] in [1 tbsp of the butter].",
    "Stir in the remaining [3 tbsp butter].",
  ])
  expect ingredients(tab) == ["¼ cup butter", "1 onion"] and underlined(tab).is_empty()
  expect tab.texts(css(".share")) == ["¼ + ¾"]
  tab.click("¼ cup butter")
  expect uses(tab) == [
    "Step 1 measures out ¼ cup",
    "Step 2 takes ¼ of that (1 tbsp)",
    "Step 3 takes ¾ of that (3 tbsp)",
  ]
  tab.type("Yield", "6")
  expect ingredients(tab)[0] == "¼ cup + 2 tbsp butter"
}

test "a plain amount takes from the butter that was set aside" with test_tabs {
  tab = open_with([
    melt_spoons,
    "Fry [1 onion] in [1 tbsp butter].",
    "Stir in the remaining [butter].",
  ])
  expect ingredients(tab) == ["¼ cup butter", "1 onion"] and underlined(tab).is_empty()
  expect steps(tab)[2] == "Stir in the remaining butter (3 tbsp)."
}

test "an amount that's more than the butter that's left is refused" with test_tabs {
  tab = open_with([
    melt_spoons,
    "Fry [1 onion] in [1 tbsp butter].",
    "Stir in the remaining [4 tbsp butter].",
  ])
  expect ingredients(tab) == ["¼ cup butter", "1 onion"]
  expect refused(tab) == ["the remaining 4 tbsp butter"]
  expect problems(tab) == [
    "Step 1: ¾ of the butter is never used.",
    "Step 3: This takes all of the butter, but only ¾ remains.",
  ]
}

test "another spoon of butter is listed, and so is one after the rest has gone" with test_tabs {
  tab = open_with([
    melt_spoons,
    "Fry [1 onion] in half the [butter] and another [1 tbsp butter].",
    "Stir in the remaining [butter].",
    "Dot with [1 tbsp butter].",
  ])
  expect ingredients(tab) == ["¼ cup + 2 tbsp butter", "1 onion"] and underlined(tab).is_empty()
  expect steps(tab)[1] == "Fry 1 onion in half the butter (2 tbsp) and another 1 tbsp butter."
  expect steps(tab)[2] == "Stir in the remaining butter (2 tbsp)."
}

test "where nothing was set aside, “the remaining” amount adds up" with test_tabs {
  tab = open_with([
    "Serves 4",
    "Melt [1 tbsp butter].",
    "Stir in [1 onion] and the remaining [3 tbsp butter].",
  ])
  expect ingredients(tab) == ["¼ cup butter", "1 onion"] and underlined(tab).is_empty()
}

test "“an additional” spoon and a spoon “more” are added to the butter's line" with test_tabs {
  tab = open_with([
    melt_spoons,
    "Mix [2 tbsp butter] with [1 cup flour].",
    "Add an additional [1 tbsp butter], then [1 tbsp more butter].",
    "Top with the remaining [butter].",
  ])
  tab.type("Yield", "8")
  expect ingredients(tab) == ["¾ cup butter", "2 cups flour"] and underlined(tab).is_empty()
  expect steps(tab)[2..] == [
    "Add an additional 2 tbsp butter, then 2 tbsp more butter.",
    "Top with the remaining butter (¼ cup).",
  ]
}

test "whether butter is new is settled at the written yield" with test_tabs {
  tab = open_with([
    "Serves 4",
    "Melt [4 tbsp butter, divided, fixed].",
    "Mix [2 tbsp butter] with [1 cup flour].",
    "Add [2 tbsp butter].",
    "Dot with [1 tbsp butter].",
  ])
  expect ingredients(tab)[0] == "¼ cup + 1 tbsp butter ¼ cup fixed" and underlined(tab).is_empty()

  tab.type("Yield", "8")
  expect ingredients(tab)[0] == "¼ cup + 2 tbsp butter ¼ cup fixed"
  expect problems(tab) == ["Step 3: This takes more of the butter, but none remains."]

  tab.type("Yield", "2")
  expect ingredients(tab)[0] == "¼ cup + 1½ tsp butter ¼ cup fixed"
  expect problems(tab) == ["Step 1: ½ of the butter is never used."]
}

test "a bracketed amount of the sauce takes just that much" with test_tabs {
  (notes, spread, rest) =
    each(("", "1 cup of the sauce", "3 cups"), (", fixed", "½ cup of the sauce fixed", "3½ cups"))
  tab = open_with([
    simmer_tomatoes,
    "Spread [1/2 cup{notes}] of the \{sauce} in a dish.",
    `Add [8 noodles] and the remaining {sauce}.`,
  ])
  expect steps(tab)[2] == "Add 8 noodles and the remaining sauce (1½ cups)."
  expect underlined(tab).is_empty() and tab.texts(css(".share")) == ["¼ + ¾"]
  tab.type("Yield", "8")
  expect steps(tab)[1] == "Spread {spread} in a dish."
  expect steps(tab)[2] == "Add 16 noodles and the remaining sauce ({rest})."
}

test "a bracketed amount that's more than the sauce is refused" with test_tabs {
  tab = open_with([simmer_tomatoes, `Spread [5 cups] of the {sauce} in a dish.`])
  expect refused(tab) == ["5 cups of the sauce"] and tab.count(css(".ribbon")) == 0
  expect problems(tab) == [
    "Step 1: No later step uses the sauce.",
    "Step 2: This takes 2½ times the sauce, which is more than there is.",
  ]
}

test "a bracketed amount of the butter takes just that much" with test_tabs {
  tab = open_with([
    melt_spoons,
    "Use [1 tbsp] of the melted [butter].",
    "Add the remaining [butter].",
  ])
  expect steps(tab)[1] == "Use 1 tbsp of the melted butter." and underlined(tab).is_empty()
  tab.click(css("#step-2 button"))
  expect uses(tab)[1..] == ["Step 2 takes ¼ of that (1 tbsp)", "Step 3 takes ¾ of that (3 tbsp)"]
}
