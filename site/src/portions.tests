// The everyday ways of taking part of something, as the page shows them.
import test_tabs { css }
import ./helpers/pages { ingredients, open_with, problems, refused, steps, underlined, uses }

with test_tabs

const melt = "Serves 4\nMelt [4 tbsp butter, divided]."
const simmer = "Serves 4\nSimmer [3 cups tomatoes] down to \{2 cups of sauce}."

test "the remaining 3 tbsp of a divided butter isn't listed again" {
  tab = open_with([
    melt,
    "Fry [1 onion] in [1 tbsp of the butter].",
    "Stir in the remaining [3 tbsp butter].",
  ])
  expect ingredients(tab) == ["¼ cup butter", "1 onion"] and underlined(tab).is_empty()
  expect tab.texts(css(".share")) == ["¼ + ¾"]
  tab.click("¼ cup butter")
  expect uses(tab) == [
    "Step 1 measures out ¼ cup",
    "Step 2 takes ¼ of that (1 tbsp)",
    "Step 3 takes ¾ of that (3 tbsp)",
  ]
  tab.type("Yield", "6")
  expect ingredients(tab)[0] == "¼ cup + 2 tbsp butter"
}

test "a plain amount takes from the butter that was set aside" {
  tab = open_with([melt, "Fry [1 onion] in [1 tbsp butter].", "Stir in the remaining [butter]."])
  expect ingredients(tab) == ["¼ cup butter", "1 onion"] and underlined(tab).is_empty()
  expect steps(tab)[2] == "Stir in the remaining butter (3 tbsp)."
}

test "an amount that's more than the butter that's left is refused" {
  tab = open_with([
    melt,
    "Fry [1 onion] in [1 tbsp butter].",
    "Stir in the remaining [4 tbsp butter].",
  ])
  expect ingredients(tab) == ["¼ cup butter", "1 onion"]
  expect refused(tab) == ["the remaining 4 tbsp butter"]
  expect problems(tab) == [
    "Step 1: ¾ of the butter is never used.",
    "Step 3: This takes all of the butter, but only ¾ remains.",
  ]
}

test "another spoon of butter is listed, and so is one after the rest has gone" {
  tab = open_with([
    melt,
    "Fry [1 onion] in half the [butter] and another [1 tbsp butter].",
    "Stir in the remaining [butter].",
    "Dot with [1 tbsp butter].",
  ])
  expect ingredients(tab) == ["¼ cup + 2 tbsp butter", "1 onion"] and underlined(tab).is_empty()
  expect steps(tab)[1] == "Fry 1 onion in half the butter (2 tbsp) and another 1 tbsp butter."
  expect steps(tab)[2] == "Stir in the remaining butter (2 tbsp)."
}

test "where nothing was set aside, “the remaining” amount adds up" {
  tab = open_with([
    "Serves 4",
    "Melt [1 tbsp butter].",
    "Stir in [1 onion] and the remaining [3 tbsp butter].",
  ])
  expect ingredients(tab) == ["¼ cup butter", "1 onion"] and underlined(tab).is_empty()
}

test "a bracketed amount of the sauce takes just that much" {
  (notes, spread, rest) =
    each(("", "1 cup of the sauce", "3 cups"), (", fixed", "½ cup of the sauce fixed", "3½ cups"))
  tab = open_with([
    simmer,
    "Spread [1/2 cup{notes}] of the \{sauce} in a dish.",
    `Add [8 noodles] and the remaining {sauce}.`,
  ])
  expect steps(tab)[2] == "Add 8 noodles and the remaining sauce (1½ cups)."
  expect underlined(tab).is_empty() and tab.texts(css(".share")) == ["¼ + ¾"]
  tab.type("Yield", "8")
  expect steps(tab)[1] == "Spread {spread} in a dish."
  expect steps(tab)[2] == "Add 16 noodles and the remaining sauce ({rest})."
}

test "a bracketed amount that's more than the sauce is refused" {
  tab = open_with([simmer, `Spread [5 cups] of the {sauce} in a dish.`])
  expect refused(tab) == ["5 cups of the sauce"] and tab.count(css(".ribbon")) == 0
  expect problems(tab) == [
    "Step 1: No later step uses the sauce.",
    "Step 2: This takes 2½ times the sauce, which is more than there is.",
  ]
}

test "a bracketed amount of the butter takes just that much" {
  tab = open_with([melt, "Use [1 tbsp] of the melted [butter].", "Add the remaining [butter]."])
  expect steps(tab)[1] == "Use 1 tbsp of the melted butter." and underlined(tab).is_empty()
  tab.click(css("#step-2 button"))
  expect uses(tab)[1..] == ["Step 2 takes ¼ of that (1 tbsp)", "Step 3 takes ¾ of that (3 tbsp)"]
}

test "all but half a cup leaves half a cup" {
  (words, shown) = each(
    (`all but {1/2 cup of the sauce}`, "all but 1 cup of the sauce"),
    (`{all but 1/2 cup of the sauce}`, "all but 1 cup of the sauce"),
    (`all but [1/2 cup] of the {sauce}`, "all but 1 cup of the sauce"),
    (`{all but 1/4 of the sauce}`, "all but ¼ of the sauce (3 cups)"),
  )
  tab = open_with([simmer, "Toss [8 noodles] with {words}.", `Top with the remaining {sauce}.`])
  expect steps(tab)[2] == "Top with the remaining sauce (½ cup)." and underlined(tab).is_empty()
  expect tab.texts(css(".share")) == ["¾ + ¼"]
  tab.type("Yield", "8")
  expect steps(tab)[1] == "Toss 16 noodles with {shown}."
  tab.click("4 cups sauce")
  expect uses(tab)[1..] == ["Step 2 takes ¾ of that (3 cups)", "Step 3 takes ¼ of that (1 cup)"]
}

test "all but a quarter leaves too little for half" {
  tab = open_with([
    simmer,
    `Toss [8 noodles] with all but a quarter of the {sauce}.`,
    `Top with half the {sauce}.`,
  ])
  expect steps(tab)[1] == "Toss 8 noodles with all but a quarter of the sauce (1½ cups)."
  expect refused(tab) == ["half the sauce"]
  expect problems(tab) == [
    "Step 1: ¼ of the sauce is never used.",
    "Step 3: This takes ½ of the sauce, but only ¼ remains.",
  ]
}

test "an unbracketed measure of the sauce is refused, and takes none" {
  toss = "{simmer}\nToss [1 lb pasta] with # of the \{sauce}.\nTop with the remaining \{sauce}."
  tab = open_with([toss.replace("#", "[1 cup]")])
  tab.type("Yield", "8")
  expect underlined(tab).is_empty() and tab.texts(css(".share")) == ["½ + ½"]

  tab.click("4 cups sauce")
  for measure in ["three cups", "a cup", "1 cup", "half a cup", "a ladle"] {
    tab.type("Recipe", "")
    tab.paste("Recipe", toss.replace("#", measure))
    expect refused(tab) == ["the sauce"]
    expect problems(tab).last()
      == `Step 2: This measure can’t be counted. Write it like “[1 cup] of the {sauce}”, or take a share such as half.`
    expect uses(tab)[1..]
      == ["Step 2 can’t have what it asks for", "Step 3 takes all of that (4 cups)"]
  }
}

test "a share that's marked fixed is refused, and a fixed amount is taken" {
  tab = open_with([melt, "Grease a pan with [half the butter, fixed]."])
  for servings in ["4", "8"] {
    tab.type("Yield", servings)
    expect refused(tab) == ["half the butter fixed"]
    expect problems(tab).last()
      == "Step 2: A share of the butter can’t be fixed. Give an amount instead, such as 2 tbsp."
  }

  tab.type("Recipe", "{melt}\nGrease a pan with [2 tbsp butter, fixed].")
  tab.click("½ cup butter")
  for (servings, share) in [("8", "¼"), ("4", "½")] {
    tab.type("Yield", servings)
    expect uses(tab)[1] == "Step 2 takes {share} of that (2 tbsp), fixed"
  }
}

test "noodles that are laid on the sauce leave the rest of it for the next layer" {
  layers = [
    "Serves 4",
    `Simmer [3 cups tomatoes] to make the {sauce}.`,
    `Spread half the {sauce} in a dish.`,
    `Lay [6 noodles] on the {sauce}.`,
    `Top with the remaining {sauce}.`,
  ]
  tab = open_with(layers)
  tab.type("Yield", "8")
  tab.click(css(".mixtures .entry"))
  expect uses(tab)[1..]
    == ["Step 2 takes ½ of that", "Step 3 mentions it", "Step 4 takes ½ of that"]
  expect underlined(tab).is_empty()

  tab.type("Recipe", layers[..4].join("\n"))
  expect problems(tab) == ["Step 1: ½ of the sauce is never used."]
}

test "whether butter is new is settled at the written yield" {
  tab = open_with([
    "Serves 4",
    "Melt [4 tbsp butter, divided, fixed].",
    "Mix [2 tbsp butter] with [1 cup flour].",
    "Add [2 tbsp butter].",
    "Dot with [1 tbsp butter].",
  ])
  expect ingredients(tab)[0] == "¼ cup + 1 tbsp butter ¼ cup fixed" and underlined(tab).is_empty()

  tab.type("Yield", "8")
  expect ingredients(tab)[0] == "¼ cup + 2 tbsp butter ¼ cup fixed"
  expect problems(tab) == ["Step 3: This takes more of the butter, but none remains."]

  tab.type("Yield", "2")
  expect ingredients(tab)[0] == "¼ cup + 1½ tsp butter ¼ cup fixed"
  expect problems(tab) == ["Step 1: ½ of the butter is never used."]
}

test "“an additional” spoon and a spoon “more” are added to the butter's line" {
  tab = open_with([
    melt,
    "Mix [2 tbsp butter] with [1 cup flour].",
    "Add an additional [1 tbsp butter], then [1 tbsp more butter].",
    "Top with the remaining [butter].",
  ])
  tab.type("Yield", "8")
  expect ingredients(tab) == ["¾ cup butter", "2 cups flour"] and underlined(tab).is_empty()
  expect steps(tab)[2..] == [
    "Add an additional 2 tbsp butter, then 2 tbsp more butter.",
    "Top with the remaining butter (¼ cup).",
  ]
}

const make_sauce = "Serves 4\nSimmer [2 cups stock] to make \{2 cups of sauce}."

test "half of what is left is half of what is left" {
  half = each("half of what is left of the", "half of your remaining")
  tab = open_with([make_sauce, `Toss [1 lb pasta] with half the {sauce}.`, "Add {half} \{sauce}."])
  expect steps(tab)[2] == "Add {half} sauce (½ cup)."
  expect problems(tab) == ["Step 1: ¼ of the sauce is never used."]
  tab.type("Yield", "8")
  expect steps(tab)[2] == "Add {half} sauce (1 cup)."
}

test "a share that isn't understood is refused, and leaves the sauce" {
  share = each(
    "half the sweet and sour",
    "half the warm, thick",
    "half the amount of",
    "1/3rd of the",
    "1/4-1/2 of the",
  )
  tab = open_with([make_sauce, "Add {share} \{sauce}."])
  expect problems(tab) == [
    "Step 1: No later step uses the sauce.",
    "Step 2: Say just how much, as in “half the” or “2/5 of the”.",
  ]
  expect refused(tab).size == 1 and underlined(tab)[0] == "2 cups of sauce"
}

test "one-fourth is a quarter" {
  tab = open_with([make_sauce, `Add one-fourth of the {sauce}.`])
  expect steps(tab)[1] == "Add one-fourth of the sauce (½ cup)."
  expect problems(tab) == ["Step 1: ¾ of the sauce is never used."]
}

test "half a roll isn't half the sauce" {
  tab = open_with([make_sauce, `Cut [2 rolls] in half and add the {sauce}.`])
  tab.click("2 cups sauce")
  expect uses(tab)[1] == "Step 2 takes all of that (2 cups)"
  expect problems(tab).is_empty()
}
