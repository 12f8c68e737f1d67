import test_tabs { css, open_tab }
import ../helpers/pages { ingredients, open_with, steps, underlined }

with test_tabs

test "twelve servings rewrite every amount but the fixed one" {
  tab = open_tab("/")
  tab.type("Yield", "12")
  expect ingredients(tab) == [
    "1 cup + 2 tbsp butter", "¾ cup brown sugar", "1 tbsp cinnamon", "3 apples",
    "1½ tbsp lemon juice", "3¾ cups flour", "1 cup sugar", "3 eggs", "¾ cup sour cream",
    "1 tbsp baking powder", "¾ tsp salt", "1 tsp oil fixed",
  ]
  expect steps(tab)[0]
    == "Heat the oven to 350°F, and line a 9-inch pan. Melt 1 cup + 2 tbsp butter (divided)."
  expect steps(tab)[6] == "Bake for 45 to 50 minutes, until a skewer comes out clean."
}

test "the list adds the exact amounts, and not the rounded ones" {
  tab = open_with(["Serves 3", "[1 tsp salt]", "[1 tsp salt]", "[1 tsp salt]"])
  tab.type("Yield", "1")
  expect steps(tab) == ["≈⅜ tsp salt", "≈⅜ tsp salt", "≈⅜ tsp salt"]
  expect ingredients(tab) == ["1 tsp salt"] and tab.texts(css(".noun")) == ["serving"]
}

test "the buttons step down to a quarter and back, and lose nothing on the way" {
  tab = open_with(["Makes 1 loaf", "[1/3 cup oats]"])
  tab.click("Make less")
  tab.click("Make less")
  expect tab.value("Yield") == "¼" and tab.is_disabled("Make less")
  expect ingredients(tab) == ["1 tbsp + 1 tsp oats"]
  tab.click("Make more")
  expect ingredients(tab) == ["⅓ cup oats"]
  tab.click("3×")
  tab.click("2×")
  expect tab.value("Yield") == "2" and tab.texts(css(".noun")) == ["loaves"]
}

test "a yield that isn't a number changes nothing" {
  tab = open_with(["Serves 1", "[2 eggs]"])
  tab.type("Yield", each("0", "", "-2", "lots", "1/0", "99999999999999999999"))
  expect tab.is_visible("Type a number, such as 6 or 1/2.") and ingredients(tab) == ["2 eggs"]
  tab.focus("Recipe")
  expect tab.value("Yield") == "1" and tab.texts(css(".noun")) == ["serving"]
}

test "a yield with more than 16 under the line is shown to two decimals" {
  (typed, shown) = each(
    ("17/16", "1 1/16"),
    ("18/17", "≈1.06"),
    ("2.1", "2 1/10"),
    ("17.65", "17.65"),
    ("1/20", "0.05"),
    ("1.025", "≈1.03"),
    ("2.999", "≈3.00"),
    ("1/300", "≈0.00"),
  )
  tab = open_with(["Serves 1", "[2 eggs]"])
  tab.type("Yield", typed)
  expect tab.value("Yield") == typed
  tab.focus("Recipe")
  expect tab.value("Yield") == shown
}

test "the amounts use the exact yield, and not its decimals" {
  tab = open_with(["Serves 1", "[17 eggs]"])
  tab.type("Yield", "18/17")
  for target in ["Recipe", "Yield", "Recipe"] { tab.focus(target) }

  expect tab.value("Yield") == "≈1.06" and ingredients(tab) == ["18 eggs"]
  tab.type("Yield", "lots")
  expect ingredients(tab) == ["18 eggs"]
}

test "once it's back at 1×, the yield follows the recipe's own" {
  tab = open_with(["Serves 2", "[2 eggs]"])
  tab.click("2×")
  tab.click("1×")
  tab.type("Recipe", "Serves 6\n[2 eggs]")
  expect tab.value("Yield") == "6" and ingredients(tab) == ["2 eggs"]
}

test "a fixed portion is refused at a yield that doesn't make enough" {
  tab = open_with([
    `Boil [3 cups milk] to {2 cups of sauce}.`,
    `Use {1 1/2 cups of the sauce, fixed}.`,
  ])
  expect underlined(tab) == ["2 cups of sauce"]
  tab.click("½×")
  expect tab.texts(css("#step-2 .problem"))
    == ["This takes 1½ times the sauce, which is more than there is."]
}

test "a time or a temperature at the end of a name isn't made singular or plural" {
  tab = open_with(["Serves 2", "[2 eggs at 70 degrees], [2 leeks boiled 30 s]", "[1 pear at 70°F]"])
  tab.click("½×")
  expect steps(tab)[0] == "1 egg at 70 degrees, 1 leeks boiled 30 s"
  expect ingredients(tab)[..2] == ["1 egg at 70 degrees", "1 leeks boiled 30 s"]
  tab.click("2×")
  expect steps(tab)[1] == "2 pears at 70°F"
}

test "the size of a pie isn't its yield" {
  tab = open_with(["Makes 9-inch pie", "[2 eggs]"])
  tab.click("2×")
  expect tab.value("Yield") == "2" and tab.texts(css(".noun")) == ["batches"]
}
