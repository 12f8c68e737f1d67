import test_tabs { css, open_tab }
import ../helpers/pages { ingredients, underlined, uses }

with test_tabs

test "the guide's examples, written out in order, do what it says" {
  tab = open_tab("/")
  tab.click("How to write")
  examples = tab.texts(css("dt"))
  tab.click("Close")
  tab.type("Recipe", "")
  tab.paste("Recipe", examples.join("\n"))
  tab.type("Yield", "8")

  expect underlined(tab).is_empty()
  expect ingredients(tab) == [
    "3 cups flour",
    "4 onions",
    "salt",
    "4 large, ripe tomatoes",
    "1 tbsp oil fixed",
    "2 cups + 2 tbsp butter",
    "8 cups stock",
    "2 cups almond flour",
    "2 cups milk",
  ]
  tab.click("6 cups sauce")
  expect uses(tab) == [
    "Step 12 makes 6 cups",
    "Step 13 takes ⅓ of that (2 cups)",
    "Step 14 takes ⅙ of that (1 cup)",
    "Step 15 takes ⅓ of that (2 cups)",
    "Step 16 takes 1/12 of that (½ cup)",
    "Step 17 takes 1/24 of that (¼ cup)",
    "Step 19 mentions it",
    "Step 20 takes 1/24 of that (¼ cup)",
  ]
  tab.click("Metric")
  expect ingredients(tab)[7..] == ["192 g almond flour", "480 ml milk"]
}
