import test_tabs { css, open_blank_tab, open_tab }
import ./helpers/pages { ingredients, open_with, steps, underlined }

with test_tabs

test "the first screen has a recipe, with its list gathered from its steps" {
  tab = open_tab("/")
  expect tab.texts(css("h1")) == ["Apple crumb cake"]
  expect ingredients(tab) == [
    "¾ cup butter", "½ cup brown sugar", "2 tsp cinnamon", "2 apples", "1 tbsp lemon juice",
    "2½ cups flour", "⅔ cup sugar", "2 eggs", "½ cup sour cream", "2 tsp baking powder",
    "½ tsp salt", "1 tsp oil fixed",
  ]
  expect steps(tab)[3]
    == "Rub half the butter (¼ cup + 2 tbsp) into 1 cup flour and the remaining spiced sugar to make the crumble."
  expect underlined(tab).is_empty()
}

test "the list says what its totals leave out" {
  tab = open_with([
    "[1 egg], [1 tsp salt], [1 cup flour], [2 tbsp oil]",
    "[an Egg], [salt], [50 g flour], [1 tbsp oil, fixed], [pepper]",
  ])
  expect ingredients(tab) == [
    "2 eggs",
    "1 tsp salt plus more",
    "1 cup and 50 g flour",
    "3 tbsp oil 1 tbsp fixed",
    "pepper",
  ]
}

test "a mixture is underlined until it's all used" {
  glaze = `Beat [1 egg] for the {glaze}.`
  tab = open_with([glaze])
  expect underlined(tab) == ["the glaze"]
    and tab.texts(css(".step .problem")) == ["No later step uses the glaze."]
  tab.type("Recipe", "{glaze}\nBrush on \{a quarter of the glaze}.")
  expect tab.texts(css(".step .problem")) == ["¾ of the glaze is never used."]
  tab.type("Recipe", "{glaze}\nBrush on the \{glaze}.")
  expect underlined(tab).is_empty()
}

test "a step that takes too much is marked as an error" {
  tab = open_with([`[1 egg] {glaze}`, `Use {2/3 of the glaze}.`, `Use half the {glaze}.`])
  expect tab.texts(css(".step [data-underline=error]")) == ["half the glaze"]
  expect tab.texts(css("#step-3 .problem")) == ["This takes ½ of the glaze, but only ⅓ remains."]
}

test "an empty recipe says what to do" {
  tab = open_with([])
  expect tab.texts(css("h1")) == ["Untitled recipe"]
    and tab.has_text(css(".recipe"), "Write a step")
  tab.type("Recipe", "Wait [10 minutes].")
  expect steps(tab) == ["Wait 10 minutes."]
    and tab.is_visible("Put square brackets round an ingredient to list it.")
}

test "Cook puts the editor away, and keeps the yield" {
  tab = open_with(["[1 egg]"])
  tab.click("2×")
  tab.click("Cook")
  expect not tab.is_visible("Recipe") and ingredients(tab) == ["2 eggs"]
  tab.click("Write")
  expect tab.is_visible("Recipe") and tab.value("Recipe") == "[1 egg]"
}

test "a phone starts with the preview, and both views fit it" {
  set_time_limit(120s)
  tab = open_blank_tab()
  tab.resize(360, 740)
  tab.visit("/")
  tab.click("Make less")
  expect not tab.overflows_horizontally(css("html"))
    and not tab.overflows_horizontally(css(".recipe"))
  tab.click("Write")
  expect tab.count(css(".recipe")) == 0 and not tab.overflows_horizontally(css("html"))
}

test "a long recipe still adds up" {
  set_time_limit(120s)
  tab = open_with([])
  step = "Whisk [1/3 cup milk] with [1 egg] and [salt] over a low heat for 5 minutes, until it is thick.\n"
  tab.paste("Recipe", "[2 eggs, divided]\n{step.repeat(60)}")
  expect ingredients(tab) == ["60 eggs", "20 cups milk", "salt"]
}

test "clicking and typing at random never breaks the page" {
  set_time_limit(120s)
  open_tab("/").run_random_steps(80)
}

test "the README's example works" {
  tab = open_with([
    `# Apple crumble`,
    `Serves 4`,
    "",
    `Melt [1/2 cup butter, divided].`,
    `Toss [4 apples] with a quarter of the [butter] for the {filling}.`,
    `Rub the remaining [butter] into [1 cup flour] and [1/2 cup sugar] for the {topping}.`,
    `Brush a dish with [1 tsp oil, fixed]. Add the {filling} and the {topping}, and bake at 350°F.`,
  ])
  expect ingredients(tab)
    == ["½ cup butter", "4 apples", "1 cup flour", "½ cup sugar", "1 tsp oil fixed"]
  expect underlined(tab).is_empty()

  tab.type("Yield", "6")
  expect ingredients(tab)
    == ["¾ cup butter", "6 apples", "1½ cups flour", "¾ cup sugar", "1 tsp oil fixed"]
  expect steps(tab)[1] == "Toss 6 apples with a quarter of the butter (3 tbsp) for the filling."
  expect steps(tab)[3].ends_with("bake at 350°F.")

  tab.type("Recipe", tab.value("Recipe").replace(`and the {topping}`, "and the "))
  expect underlined(tab) == ["the topping"]
}
