import test_tabs { BrowserTab, css, open_tab }
import ../helpers/pages { open_with, says_list_is_short, steps, uses }

with test_tabs

fn lit_steps(tab: BrowserTab) -> List<Text> { tab.texts(css(".step.lit .step-number")) }

test "clicking an ingredient shows each step that uses it, and a second click puts that away" {
  tab = open_tab("/")
  tab.click("2½ cups flour")
  expect uses(tab) == ["Step 4 uses 1 cup", "Step 5 uses 1½ cups"] and lit_steps(tab) == ["4", "5"]
  tab.click("2×")
  expect uses(tab) == ["Step 4 uses 2 cups", "Step 5 uses 3 cups"]
  tab.click("5 cups flour")
  expect uses(tab).is_empty() and lit_steps(tab).is_empty()
}

test "a divided ingredient shows what each share comes to" {
  tab = open_tab("/")
  tab.click(css("#step-4 button", text: "butter"))
  expect uses(tab) == [
    "Step 1 measures out ¾ cup",
    "Step 4 takes ½ of that (¼ cup + 2 tbsp)",
    "Step 5 takes ½ of that (¼ cup + 2 tbsp)",
  ]
  expect steps(tab)[4].starts_with("Whisk the remaining butter (¼ cup + 2 tbsp) with ⅔ cup sugar")
  tab.press("escape")
  expect lit_steps(tab).is_empty()
}

test "a mixture can be followed too" {
  tab = open_tab("/")
  tab.click(css(".mixtures button", text: "spiced sugar"))
  expect uses(tab) == ["Step 2 makes some", "Step 3 takes ⅓ of that", "Step 4 takes ⅔ of that"]
}

test "a rounded total gives its exact value" {
  tab = open_with(["Serves 7", "[1 cup rice]"])
  tab.type("Yield", "5")
  tab.click("≈⅔ cup + 1 tbsp rice")
  expect uses(tab)[1] == "Exactly 34 2/7 tsp in all"
}

test "no step stays dimmed once the chosen ingredient has been edited away" {
  tab = open_with(["[1 egg]", "[salt]"])
  tab.click("1 egg")
  expect tab.count(css(".step.dim")) == 1
  tab.type("Recipe", "[salt]")
  expect tab.count(css(".step.dim")) == 0
}

test "the list underlines what's measured or made and then left" {
  tab = open_with(["[2 eggs, divided]", `[1 of the eggs] [salt] {glaze}`])
  expect tab.texts(css(".entry [data-underline]")) == ["eggs", "glaze"]
}

test "the list warns when a mark is missing from it" {
  tab = open_with(["[salt] [2-3 eggs]"])
  expect says_list_is_short(tab)
  tab.type("Recipe", "[salt] [3 eggs]")
  expect not says_list_is_short(tab)
}

test "a fixed use says so, and stays as it is beside a scaled one" {
  tab = open_with(["[1 tbsp oil, fixed]", "[1 tbsp oil]"])
  tab.click("3×")
  tab.click(css(".entry"))
  expect tab.texts(css(".entry")) == ["¼ cup oil 1 tbsp fixed"]
  expect uses(tab) == ["Step 1 uses 1 tbsp, fixed", "Step 2 uses 3 tbsp"]
}
