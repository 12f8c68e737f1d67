// Which words of a mark name its food, as the page shows them.
import test_tabs
import ./helpers/pages { ingredients, open_with, steps, underlined }

with test_tabs

test "a comma between describing words leaves the food on the list" {
  tab = open_with([
    "Serves 4",
    "Brown [4 boneless, skinless chicken thighs] with [2 large, ripe tomatoes] and [1 large, sweet onion, diced].",
    "Add [2 boneless skinless chicken thighs].",
  ])
  tab.type("Yield", "8")
  expect ingredients(tab)
    == ["12 boneless, skinless chicken thighs", "4 large, ripe tomatoes", "2 large, sweet onions"]
  expect steps(tab)[0].ends_with("and 2 large, sweet onions (diced).")
  expect underlined(tab).is_empty()
}

test "cold butter and cold water have a line each" {
  tab = open_with([
    "Serves 4",
    "Rub [1 cup cold, unsalted butter] into [2 cups flour].",
    "Add [1/4 cup cold, filtered water].",
  ])
  expect ingredients(tab)
    == ["1 cup cold, unsalted butter", "2 cups flour", "¼ cup cold, filtered water"]
  expect underlined(tab).is_empty()
}

test "notes still follow the food" {
  tab = open_with(["Serves 4", "Mix [1 cup butter, cold, cubed] and [2 oranges, peeled]."])
  expect ingredients(tab) == ["1 cup butter", "2 oranges"] and underlined(tab).is_empty()
}
