import test_tabs { css, open_tab }
import ../helpers/pages { open_with }

with test_tabs

test "the colored copy has the same lines as the text" {
  lines: List<Text> = [
    "# Toast",
    "Serves 1",
    "1. Grill [1 slice bread] for [2 minutes] [",
    "> Éclair",
  ]
  tab = open_with([lines.join("\n")])
  expect tab.texts(css(".colors .line")) == lines
  expect tab.texts(css(".colors .is-ingredient")) == ["[1 slice bread]"]
  expect tab.texts(css(".colors [data-underline]")) == ["["]
}

test "a problem leads to its place in the text" {
  tab = open_tab("/")
  expect tab.is_visible("Everything that’s prepared gets used.")
  tab.type("Recipe", `Sauté [1 onion], a {base}.`)
  expect not tab.is_visible("Everything that’s prepared gets used.")
  tab.click("Step 1: No later step uses the base.")
  tab.press("x")
  expect tab.value("Recipe") == `Sauté [1 onion], a x{base}.`
}
