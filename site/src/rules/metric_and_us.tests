// A recipe in grams or in cups, as the page shows it.
import test_tabs { BrowserTab, css, open_blank_tab, open_tab }
import ../helpers/pages { ingredients, open_in, paste, share, steps, underlined, uses }

with test_tabs

const views: List<Text> = ["As written", "Metric", "US"]

const cake = """
  Serves 4
  Beat [2 sticks butter] with [3/4 cup sugar], [2 eggs] and [1 tsp vanilla].
  Add [2 cups flour], [50 g flour], [1 cup milk] and [1 lb apples].
  Grease a 9-inch pan with [1 tbsp butter, fixed], and bake at 350°F for [25 minutes].
  """

fn chosen_view(tab: BrowserTab) -> List<Text> {
  tab.texts(css("[aria-label=Units] [aria-pressed=true]"))
}

test "Metric weighs what it can, and adds up sticks, cups and grams" {
  tab = open_in("Metric", [cake])
  expect ingredients(tab) == [
    "≈241 g butter ≈14 g fixed", "150 g sugar", "2 eggs", "1 tsp vanilla", "290 g flour",
    "240 ml milk", "≈454 g apples",
  ]
  tab.click(css("#step-1 button", text: "butter"))
  expect uses(tab) == ["Step 1 uses 227 g", "Step 3 uses ≈14 g, fixed", "Exactly 241 3/16 g in all"]

  tab.type("Yield", "8")
  expect ingredients(tab) == [
    "≈468 g butter ≈14 g fixed", "300 g sugar", "4 eggs", "2 tsp vanilla", "580 g flour",
    "480 ml milk", "≈907 g apples",
  ]
  expect steps(tab)[2]
    == "Grease a 9-inch pan with ≈14 g butter fixed, and bake at 350°F for 25 minutes."

  tab.click("1×")
  tab.click("As written")
  expect ingredients(tab)[4] == "2 cups and 50 g flour"
}

test "US has cups for what it can, and ounces for the rest" {
  tab = open_in("US", [
    "Serves 4",
    "Mix [180 g flour], [100 g sugar], [360 ml milk], [567 g potatoes] and [120 g almond flour].",
  ])
  expect ingredients(tab)
    == ["1½ cups flour", "½ cup sugar", "1½ cups milk", "1¼ lb potatoes", "≈4¼ oz almond flour"]
  expect steps(tab)
    == ["Mix 1½ cups flour, ½ cup sugar, 1½ cups milk, 1¼ lb potatoes and ≈4¼ oz almond flour."]
}

test "a pair scales, sets the weight, and is one amount in the other views" {
  whisk = "Serves 4\nWhisk [1 cup (130 g) flour] with [1 cup milk (240 ml)]."
  tab = open_in("2×", [whisk, "Add [1/2 cup flour]."])
  expect steps(tab)[0] == "Whisk 2 cups (260 g) flour with 2 cups milk (480 ml)."
  expect ingredients(tab) == ["3 cups flour", "2 cups milk"]

  tab.click("Metric")
  expect steps(tab) == ["Whisk 260 g flour with 480 ml milk.", "Add 130 g flour."]
  tab.click("390 g flour")
  expect tab.texts(css(".weight")) == ["A cup is 130 g, from this recipe."]

  paste(tab, [whisk, "Add [1/2 cup (60 g) flour]."])
  expect ingredients(tab)[0] == "390 g flour" and underlined(tab).is_empty()
  paste(tab, [whisk, "Add [1/2 cup (100 g) flour]."])
  expect ingredients(tab)[0] == "390 g flour" and underlined(tab) == ["130 g flour"]
  expect tab.texts(css("#step-2 .problem")) == [
    "The two amounts in “[1/2 cup (100 g) flour]” are more than 10% apart. Only the first is counted.",
  ]
}

test "a pair with a range or a ~ is refused in every view, and a package's size isn't" {
  tab = open_in(each("As written", "Metric", "US"), [
    "Serves 4",
    "Sift [1 cup (120-130 g) flour].",
    "Sift [1 cup flour (~120 g)].",
    "Add [2 cans (14-15 oz each) beans] and [1 can (14-15 oz) tomatoes].",
  ])
  tab.type("Yield", "8")
  expect refused_steps(tab) == ["1", "2"]
  expect ingredients(tab) == ["4 cans (14-15 oz each) beans", "2 cans (14-15 oz) tomatoes"]
}

test "only an ingredient with a known weight says what a cup weighs" {
  tab = open_in("US", [`Mix [1 cup sugar], [3/4 cup (100 g) meal] and [1 cup milk] to {flour}.`])
  tab.click("1 cup sugar")
  expect tab.texts(css(".weight")) == ["A cup is 200 g, from the table of known weights."]
  tab.click("¾ cup meal")
  expect tab.texts(css(".weight")) == ["A cup is ≈133 g, from this recipe."]
  for entry in [css(".entry", text: "1 cup milk"), css(".mixtures .entry")] {
    tab.click(entry)
    expect uses(tab).size == 1 and tab.count(css(".weight")) == 0
  }
}

fn refused_steps(tab: BrowserTab) -> List<Text> {
  tab.texts(css(".step:has([data-underline=error]) .step-number"))
}

test "cups take from sugar that was weighed out, in every view" {
  (choice, listed, rest, with_another) = each(
    ("As written", "200 g", "150 g", "200 g and ¼ cup"),
    ("Metric", "200 g", "150 g", "250 g"),
    ("US", "1 cup", "¾ cup", "1¼ cups"),
  )
  text = "Serves 4\nWeigh [200 g sugar, divided].\nBeat # with [2 eggs].\nTop with the remaining [sugar]."
  tab = open_in(choice, [text.replace("#", "[1/4 cup sugar]")])
  expect ingredients(tab) == ["{listed} sugar", "2 eggs"] and underlined(tab).is_empty()
  expect steps(tab)[2] == "Top with the remaining sugar ({rest})."

  paste(tab, [text.replace("#", "[1 1/4 cups sugar]")])
  expect refused_steps(tab) == ["2"]
  paste(tab, [text.replace("#", "another [1/4 cup sugar]")])
  expect ingredients(tab)[0] == "{with_another} sugar"
}

test "milliliters take from cups of sauce, but grams and ladles don't, in every view" {
  (choice, rest, whole) = each(
    ("As written", "1½ cups", "2 cups"),
    ("Metric", "360 ml", "480 ml"),
    ("US", "1½ cups", "2 cups"),
  )
  simmer = "Serves 4\nSimmer [3 cups tomatoes] to make \{2 cups of sauce}."
  top = `Top with the remaining {sauce}.`
  tab = open_in(choice, [simmer, `Toss [1 lb pasta] with {120 ml of the sauce}.`, top])
  expect underlined(tab).is_empty() and steps(tab)[2] == "Top with the remaining sauce ({rest})."

  tab.click("{whole} sauce")
  for part in [`{120 g of the sauce}`, `all but a ladle of the {sauce}`] {
    paste(tab, [simmer, "Toss [1 lb pasta] with {part}.", top])
    expect refused_steps(tab) == ["2"] and uses(tab)[2] == "Step 3 takes all of that ({whole})"
  }
}

// All that the page says of a recipe, apart from its amounts.
fn findings(tab: BrowserTab) -> List<List<Text>> {
  [
    ".problems button",
    ".step .problem",
    ".share",
    ".leftover",
    ".entry .name",
    ".entry [data-underline]",
    ".colors [data-underline=warning]",
    ".colors [data-underline=error]",
    ".step:has([data-underline]) .step-number",
  ].map(part => tab.texts(css(part)))
}

test "no view changes what's new, taken, left over, refused or underlined" {
  set_time_limit(120s)
  tab = open_in(each("½×", "1×", "3×"), [
    "Melt [2 sticks butter, divided, fixed].",
    `Beat [100 g butter] with [1 cup (300 ml) milk] into {1 pint of cream}.`,
    `Fold [1/4 cup butter] and {100 ml of the cream} into [3 oz flour], with {9 g of the cream}.`,
  ])
  as_written = findings(tab)
  expect as_written.all(found => not found.is_empty())
  for choice in views[1..] {
    tab.click(choice)
    expect findings(tab) == as_written
  }
}

test "small amounts stay in spoons, by their size at the yield that's shown" {
  tab = open_in("Metric", [
    "Serves 4",
    "Mix [2 tbsp oil], [1/2 tsp sugar], [2 tsp (7 g) yeast] and [10 ml rum].",
  ])
  expect ingredients(tab) == ["2 tbsp oil", "½ tsp sugar", "7 g yeast", "10 ml rum"]
  expect steps(tab) == ["Mix 2 tbsp oil, ½ tsp sugar, 7 g yeast and 10 ml rum."]
  tab.type("Yield", "8")
  expect ingredients(tab) == ["60 ml oil", "≈4 g sugar", "14 g yeast", "20 ml rum"]
  expect steps(tab) == ["Mix 60 ml oil, ≈4 g sugar, 14 g yeast and 20 ml rum."]
}

test "a share stays in spoons if its whole was written in them, and not in fluid ounces" {
  (whole, total, half) = each(("3 tbsp", "3 tbsp", "1½ tbsp"), ("1 1/2 fl oz", "45 ml", "≈23 ml"))
  tab = open_in("Metric", [
    "Pour [{whole} gin, divided].",
    "Shake half the [gin] to \{{whole} of sour}, with [{whole} rum, fixed] and [1 cup rum].",
  ])
  expect ingredients(tab) == ["{total} gin", "285 ml rum {total} fixed"]
  expect tab.texts(css(".mixtures .entry")) == ["{total} sour"]
  expect steps(tab)[1].starts_with("Shake half the gin ({half})")
  tab.click("{total} gin")
  expect uses(tab) == ["Step 1 measures out {total}", "Step 2 takes ½ of that ({half})"]
}

test "counts aren't converted, and a fixed pair is, but doesn't scale" {
  tab = open_in("2×", [
    "Serves 4",
    "Add [2 cans (14 oz each) beans], [3 cloves garlic], [1 heaping tbsp flour] and [2 sticks cinnamon].",
    "Dust with [1/4 cup (30 g) flour, fixed].",
  ])
  for index, dusted in ["¼ cup (30 g)", "30 g", "¼ cup"] {
    tab.click(views[index])
    expect steps(tab) == [
      "Add 4 cans (14 oz each) beans, 6 cloves garlic, 2 heaping tbsps flour and 4 sticks cinnamon.",
      "Dust with {dusted} flour fixed.",
    ]
  }
}

test "the view is in the copied list, and never in the recipe's text" {
  tab = open_in("Metric", [cake])
  share(tab, "Copy the ingredient list")
  expect (tab.copied() else "").lines() == [
    "≈241 g butter (≈14 g fixed)", "150 g sugar", "2 eggs", "1 tsp vanilla", "290 g flour",
    "240 ml milk", "≈454 g apples",
  ]
  share(tab, "Download the text")
  expect tab.value("Recipe") == cake and tab.downloads().map(file => file.text()) == [cake]

  share(tab, "Copy a link")
  friend = open_tab("/#{(tab.copied() else "").cut('#').1 else ""}", browser: "friend")
  expect friend.value("Recipe") == cake and chosen_view(friend) == ["As written"]
}

test "the browser remembers the view, for every recipe and tab" {
  tab = open_in("Metric", [cake])
  tab.click("Recipes")
  tab.click("Sunday lasagna")
  tab.reload()
  expect chosen_view(tab) == ["Metric"] and ingredients(tab).has("720 ml milk")

  open_tab("/").click("US")
  expect chosen_view(tab) == ["US"]
}

test "the switch works when nothing more can be saved" {
  tab = open_tab("/")
  tab.set_storage_full(true)
  tab.click("Metric")
  expect ingredients(tab).has("300 g flour")
}

test "the switch and the servings both fit a phone" {
  set_time_limit(120s)
  tab = open_blank_tab()
  tab.resize(390, 800)
  tab.visit("/")
  tab.click("Metric")
  for part in ["html", ".recipe", ".servings", ".stepper", "[aria-label=Units]"] {
    expect not tab.overflows_horizontally(css(part))
  }
}
