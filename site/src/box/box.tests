import test_tabs { BrowserTab, css, open_tab, wait }
import ../helpers/pages { ingredients, open_with, underlined }

with test_tabs

fn pick(tab: BrowserTab, item: Str) {
  tab.click("Recipes")
  tab.click(css("[role^=menuitem]", text: item))
}

fn titles(tab: BrowserTab) -> List<Text> {
  tab.click("Recipes")
  found = tab.texts(css("[role=menuitemradio]"))
  tab.press("escape")
  found
}

test "another recipe opens at its own yield, with nothing chosen" {
  tab = open_tab("/")
  tab.click("¾ cup butter")
  tab.click("3×")
  pick(tab, "Sunday lasagna")
  expect tab.value("Yield") == "6" and tab.count(css(".step.dim")) == 0
  expect ingredients(tab) == [
    "1 onion", "2 carrots", "3 cloves garlic", "3 tbsp olive oil 1 tbsp fixed", "1½ lb ground beef",
    "1¾ lb crushed tomatoes", "1½ tsp salt", "¼ cup butter", "¼ cup flour", "3 cups milk",
    "1 pinch nutmeg", "8 oz mozzarella", "3 oz parmesan", "12 sheets lasagna", "basil",
  ]
  expect underlined(tab).is_empty()
}

test "the pie's note is true" {
  tab = open_tab("/")
  pick(tab, "Lemon meringue pie")
  expect underlined(tab) == ["meringue"]
  mended = tab.value("Recipe").replace("on three quarters of", "on ")
  tab.type("Recipe", "")
  tab.paste("Recipe", mended)
  expect underlined(tab).is_empty()
}

test "a new recipe is kept once it's written in, and is open after a reload" {
  tab = open_tab("/")
  pick(tab, "New recipe")
  pick(tab, "New recipe")
  expect tab.is_focused("Recipe") and tab.value("Recipe") == ""
  tab.type("Recipe", "# Toast")
  tab.reload()
  expect tab.value("Recipe") == "# Toast"
  expect titles(tab) == ["Apple crumb cake", "Sunday lasagna", "Lemon meringue pie", "Toast"]
}

test "a deleted recipe can be brought back" {
  tab = open_with(["# Toast"])
  pick(tab, "Delete this recipe")
  expect titles(tab) == ["Sunday lasagna", "Lemon meringue pie"]
  tab.click("Undo")
  tab.reload()
  expect tab.value("Recipe") == "# Toast" and titles(tab).size == 3
}

test "an emptied box can still be written in" {
  tab = open_tab("/")
  for _ in 0..4 { pick(tab, "Delete this recipe") }
  tab.reload()
  tab.type("Recipe", "# Toast")
  expect titles(tab) == ["Toast"]
}

test "two tabs keep each other's work" {
  (first, second) = (open_tab("/"), open_tab("/"))
  first.type("Recipe", "# Toast")
  wait(1s)
  expect second.value("Recipe") == "# Toast"

  pick(second, "Sunday lasagna")
  second.type("Recipe", "# Soup")
  first.type("Recipe", "# Jam")
  wait(1s)
  expect titles(second) == ["Jam", "Soup", "Lemon meringue pie"]
    and second.value("Recipe") == "# Soup"
}

test "a recipe that another tab deletes isn't snatched from its writer" {
  (first, second) = (open_with(["# Toast"]), open_tab("/"))
  pick(second, "Delete this recipe")
  wait(1s)
  expect first.value("Recipe") == "# Toast"
  first.type("Recipe", "# Jam")
  expect titles(first) == ["Sunday lasagna", "Lemon meringue pie", "Jam"]
}

test "Undo doesn't erase what another tab has written since the delete" {
  (first, second) = (open_with(["# Toast"]), open_tab("/"))
  pick(second, "Delete this recipe")
  wait(1s)
  first.type("Recipe", "# Toast and jam")
  wait(1s)
  second.click("Undo")
  wait(1s)
  expect first.value("Recipe") == "# Toast and jam" and second.value("Recipe") == "# Toast and jam"
  expect titles(second) == ["Sunday lasagna", "Lemon meringue pie", "Toast and jam"]
}

test "text that can't be saved stays on the page" {
  tab = open_tab("/")
  tab.set_storage_full(true)
  tab.type("Recipe", "[1 egg]")
  expect ingredients(tab) == ["1 egg"] and tab.screen().contains("save")
}
