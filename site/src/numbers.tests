// Which numbers scale and which don't, as the page shows them.
import test_tabs { BrowserTab, css }
import ./reading { ingredients, open_with, steps, underlined }

with test_tabs

fn doubled(lines: [Str]) -> BrowserTab {
  tab = open_with(["Serves 4", lines.join("\n")])
  tab.type("Yield", "8")
  tab
}

fn warned(tab: BrowserTab) -> List<Text> { tab.texts(css(".step [data-underline=warning]")) }

test "a bare number scales only if what it counts comes next" {
  tab = doubled([
    "Mix [1 cup flour], and shape [12] balls.",
    "Put the oven on [350] and set a timer for [10].",
    "Bake at [350] for [20].",
    "Cut into [8].",
    "Cut into [8, fixed].",
    "Cut into [8] wedges.",
  ])
  expect steps(tab) == [
    "Mix 2 cups flour, and shape 24 balls.",
    "Put the oven on 350 and set a timer for 10.",
    "Bake at 350 for 20.",
    "Cut into 8.",
    "Cut into 8 fixed.",
    "Cut into 16 wedges.",
  ]
  expect warned(tab) == ["350", "10", "20", "8"] and underlined(tab) == warned(tab)
  expect ingredients(tab) == ["2 cups flour"]
  expect tab.texts(css("#step-4 .problem"))
    == ["This number won’t scale. Say what it counts, as in “[12] balls”, or add “, fixed”."]
}
