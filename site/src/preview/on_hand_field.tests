import test_tabs { BrowserTab, css, open_blank_tab }
import ../helpers/pages { choose, have, ingredients, open_for_four, open_with, steps }

with test_tabs

const pancakes = `Whisk [2 eggs] with [1 cup milk], [1 cup flour] and [salt] to make the {batter}.`
const bake = `Bake the {batter} at 425°F for [20 minutes].`

fn reasons(tab: BrowserTab) -> List<Text> { tab.texts(css(".on-hand [role=alert]")) }

test "three eggs scale the recipe up, and one scales it down" {
  tab = open_for_four([pancakes, bake])
  choose(tab, "eggs")
  tab.type("I have", "3")
  expect tab.value("Yield") == "4"
  tab.press("enter")
  expect tab.value("Yield") == "6" and reasons(tab).is_empty()
  expect ingredients(tab) == ["3 eggs", "1½ cups milk", "1½ cups flour", "salt"]
  expect steps(tab)[1] == "Bake the batter at 425°F for 20 minutes."

  have(tab, "1")
  expect tab.value("Yield") == "2" and ingredients(tab)[..2] == ["1 egg", "½ cup milk"]
  expect tab.is_focused("I have")
  tab.click("1×")
  expect tab.value("Yield") == "4" and ingredients(tab)[0] == "2 eggs"
}

test "only an ingredient with an amount has the field, wherever it's clicked" {
  tab = open_for_four([pancakes.replace(`{batter}`, `{3 cups of batter}`), bake])
  for (name, fields) in [("salt", 0), ("batter", 0), ("milk", 1)] {
    tab.click(css("#step-1 button", text: name))
    expect tab.count(css(".uses")) == 1 and tab.count(css(".on-hand input")) == fields
  }
}

test "any unit that converts will do, in any view" {
  tab = open_for_four([pancakes, bake])
  tab.click(each("As written", "Metric", "US"))
  choose(tab, "flour")
  have(tab, "300 g")
  expect tab.value("Yield") == "10"
  tab.click("As written")
  expect ingredients(tab) == ["5 eggs", "2½ cups milk", "2½ cups flour", "salt"]
  tab.click("Metric")
  expect ingredients(tab) == ["5 eggs", "600 ml milk", "300 g flour", "salt"]

  choose(tab, "milk")
  expect tab.value("I have") == ""
  have(tab, "120 ml")
  expect tab.value("Yield") == "2"
  have(tab, "1 1/2 cups")
  expect tab.value("Yield") == "6"
}

test "an amount that isn't accepted gets a reason, and leaves the yield as it was" {
  other_units = "That doesn’t convert to what’s listed. Use the list’s unit."
  (name, typed, reason) = each(
    ("milk", "200 g", other_units),
    ("milk", "2", "Give its unit too, as the list does."),
    ("milk", "0 cups", "It has to be more than zero."),
    ("milk", "lots", "Type one amount, such as 3, 300 g or 1 1/2 cups."),
    ("eggs", "100 g", other_units),
  )
  tab = open_for_four([pancakes, bake])
  tab.type("Yield", "6")
  choose(tab, name)
  have(tab, typed)
  expect reasons(tab) == [reason] and tab.attribute("I have", "aria-invalid") == "true"
  expect tab.value("Yield") == "6" and ingredients(tab)[0] == "3 eggs"
  tab.type("I have", "1")
  expect reasons(tab).is_empty()
}

test "totals that convert are matched together, and others apart" {
  method = "Rub [1 cup flour] into [4 tbsp butter].\nKnead in [60 g flour]."
  tab = open_for_four([method])
  choose(tab, "flour")
  have(tab, "270 g")
  expect tab.value("Yield") == "6" and ingredients(tab)[0] == "1½ cups and 90 g flour"
  tab.click("Metric")
  expect ingredients(tab)[0] == "270 g flour"

  tab.click("As written")
  tab.type("Recipe", "Serves 4\n{method.replace("flour", "almond flour")}")
  choose(tab, "almond flour")
  have(tab, "120 g")
  expect tab.value("Yield") == "8" and ingredients(tab)[0] == "2 cups and 120 g almond flour"
  have(tab, "1/2 cup")
  expect tab.value("Yield") == "2"
}

test "what's taken from a divided ingredient isn't counted again" {
  tab = open_for_four([
    "Melt [1/2 cup butter, divided].",
    "Toss [4 apples] with [2 tbsp butter].",
    "Top with the remaining [butter].",
  ])
  choose(tab, "butter")
  have(tab, "2 sticks")
  expect tab.value("Yield") == "8" and ingredients(tab) == ["1 cup butter", "8 apples"]
  expect steps(tab)[1..]
    == ["Toss 8 apples with ¼ cup butter.", "Top with the remaining butter (¾ cup)."]
}

test "the yield isn't rounded, though the servings show it so" {
  tab = open_with(["Makes 24 cookies", "Mix [340 g flour] with [170 g sugar]."])
  choose(tab, "flour")
  have(tab, "250g")
  for target in ["Yield", "I have"] {
    tab.click(target)
    expect tab.value("Yield") == "≈17.65" and tab.texts(css(".noun")) == ["cookies"]
    expect ingredients(tab) == ["250 g flour", "125 g sugar"]
  }

  tab.click("Make more")
  expect tab.value("Yield") == "18"
}

test "cloves take a plain number too" {
  tab = open_for_four(["Fry [3 cloves garlic] in [2 tbsp oil]."])
  choose(tab, "garlic")
  have(tab, each("6", "6 cloves"))
  expect tab.value("Yield") == "8" and ingredients(tab) == ["6 cloves garlic", "¼ cup oil"]
}

test "a fixed use counts toward the amount, and doesn't scale" {
  tab = open_for_four(["Fry [1 egg] in [1 tbsp oil].", "Add [1 tbsp oil, fixed]."])
  choose(tab, "oil")
  have(tab, "4 tbsp")
  expect tab.value("Yield") == "12" and ingredients(tab) == ["3 eggs", "¼ cup oil 1 tbsp fixed"]
  have(tab, "3 tsp")
  expect reasons(tab) == ["It has to be more than the 1 tbsp that’s fixed."]

  tab.type("Recipe", "Serves 4\nAdd [1 tbsp oil, fixed].")
  expect reasons(tab).is_empty()
  have(tab, "2 tbsp")
  expect reasons(tab) == ["The recipe’s amount is fixed, so no yield changes it."]
  expect tab.value("Yield") == "12"
}

test "the recipe reads as it does when that yield is typed, even if a step then runs short" {
  tab = open_for_four([
    `Boil [3 cups milk] and [7 eggs] to {2 cups of sauce}.`,
    `Use {1 1/2 cups of the sauce, fixed}.`,
  ])
  tab.click(each("As written", "Metric", "US"))
  tab.type("Yield", "lots")
  choose(tab, "eggs")
  have(tab, "2")
  scaled = tab.texts(css(".recipe"))
  expect tab.value("Yield") == "1 1/7" and tab.count(css(".problem.error")) == 1

  tab.click("1×")
  expect tab.texts(css(".recipe")) != scaled
  tab.type("Yield", "8/7")
  expect tab.texts(css(".recipe")) == scaled
}

test "the largest and the smallest amounts are matched too" {
  tab = open_with(["Serves 999999", "Mix [0.000001 g flour] and [999999 gallons milk]."])
  choose(tab, "flour")
  have(tab, "999999 kg")
  expect tab.value("Yield") == "999998000001000000000" and ingredients(tab)[0] == "999999 kg flour"
  choose(tab, "milk")
  have(tab, "1 pinch")
  expect tab.value("Yield") == "≈0.00" and ingredients(tab)[1] == "1 pinch milk"
}

test "what I have isn't saved, and leaves the text alone" {
  tab = open_for_four([pancakes, bake])
  source = tab.value("Recipe")
  choose(tab, "eggs")
  have(tab, "3")
  expect tab.value("Recipe") == source
  tab.reload()
  choose(tab, "eggs")
  expect tab.value("Recipe") == source and tab.value("Yield") == "4" and tab.value("I have") == ""
}

test "the field isn't printed" {
  set_time_limit(120s)
  tab = open_for_four([pancakes, bake])
  choose(tab, "eggs")
  have(tab, "3")
  expect tab.is_visible("I have")
  tab.set_printing(true)
  expect not tab.is_visible("I have") and ingredients(tab)[0] == "3 eggs"
}

test "the field, a reason and a yield in decimals fit a phone" {
  set_time_limit(120s)
  tab = open_blank_tab()
  tab.resize(390, 800)
  tab.visit("/")
  tab.click("Write")
  tab.type("Recipe", "Serves 400\nFry [3 cloves garlic] in [17 tbsp oil].")
  tab.click("Cook")
  choose(tab, "oil")
  have(tab, "5 tbsp")
  choose(tab, "garlic")
  have(tab, "100 g")
  expect tab.value("Yield") == "≈117.65" and reasons(tab).size == 1
  for part in ["html", ".recipe", ".uses", ".on-hand", ".on-hand small", ".stepper input"] {
    expect not tab.overflows_horizontally(css(part))
  }

  expect tab.bounding_box(css(".on-hand small")).y >= tab.bounding_box(css(".on-hand")).y
}

test "two cans are two cans, wherever the can's size is written" {
  tab = open_for_four(["Simmer [1 (14 oz) can tomatoes] with [1 onion]."])
  choose(tab, "(14 oz) can tomatoes")
  have(tab, "2 cans")
  expect tab.value("Yield") == "8" and ingredients(tab)[1] == "2 onions"
  have(tab, "1 can")
  expect tab.value("Yield") == "4" and reasons(tab).is_empty()
  have(tab, "2 jars")
  expect tab.value("Yield") == "4" and reasons(tab).size == 1
}
