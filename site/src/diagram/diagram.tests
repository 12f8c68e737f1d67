import test_tabs { BrowserTab, css, open_tab }
import ../helpers/pages { open_with }

with test_tabs

fn attribute(tab: BrowserTab, selector: Str, name: Str) -> Text {
  tab.attribute(css(selector), name) else panic("{selector} has no {name}")
}

// Finds each ribbon's two bowls from where its path starts and ends.
fn ribbons(tab: BrowserTab) -> List<Text> {
  var title_at = Map<Text, Text>()
  labels = tab.count(css(".share"))
  for index, title in tab.texts(css(".bowl .title")) {
    title_at[attribute(tab, "svg > .bowl:nth-of-type({labels + index + 1})", "transform")] = title
  }

  List.filled_by(tab.count(css(".ribbon")), index => {
    path = attribute(tab, ".ribbon:nth-of-type({index + 1})", "d")
    words = path.words().list()
    from = title_at.get("translate({words[1]} {words[2]})") else "nowhere"
    to = title_at.get("translate({words[words.size - 1]} {words[words.size - 3]})") else "nowhere"
    "{from} > {to}"
  })
}

test "the cake's diagram shows what joins what" {
  tab = open_tab("/")
  expect ribbons(tab) == [
    "spiced sugar > filling", "butter > crumble", "spiced sugar > crumble", "butter > batter",
    "batter > to the table", "filling > to the table", "crumble > to the table",
  ]
  expect tab.texts(css(".share")) == ["⅓", "½", "⅔", "½"]
  expect tab.texts(css(".bowl .steps"))
    == ["step 1", "step 2", "step 3", "step 4", "step 5", "steps 6–7"]
  expect tab.texts(css(".additions")) == [
    "brown sugar + cinnamon", "apples + lemon juice", "flour", "sugar + eggs", "sour cream + flour",
    "baking powder + salt", "oil",
  ]
}

test "an ingredient that's clicked is followed all the way to the table" {
  tab = open_tab("/")
  tab.click(css(".addition", text: "cinnamon"))
  expect tab.texts(css(".bowl.dim .title")) == ["butter", "batter"]
  expect tab.count(css(".ribbon.dim")) == 3
}

test "the yolks aren't followed to where the whites went" {
  tab = open_with([`[2 eggs] {yolks} {whites}`, `{whites} {meringue}`, `{yolks} {meringue}`])
  tab.click(css(".mixtures button", text: "yolks"))
  expect tab.texts(css(".bowl.dim .title")) == ["meringue"]
  expect tab.texts(css(".share")) == ["whites", "yolks"]
}

test "a refused pour isn't drawn, and what's left over is" {
  tab = open_with([`[1 egg] {glaze}`, `{1/4 of the glaze} {half the glaze} {half the glaze}`])
  expect ribbons(tab) == ["glaze > to the table"] and tab.texts(css(".share")) == ["¼ + ½"]
  expect tab.texts(css(".leftover")) == ["¼ never used"]
  expect attribute(tab, ".canvas svg", "aria-label") == "From glaze (step 1) to step 2: ¼ + ½."
}

test "a ribbon is as thick as its share, and a step has its bowl's color" {
  tab = open_tab("/")
  thicknesses =
    List.filled_by(5, i => attribute(tab, ".ribbon:nth-of-type({i + 1})", "stroke-width"))
  expect thicknesses == ["5", "8", "10", "8", "16"]
  hues = List.filled_by(7, i => attribute(tab, "#step-{i + 1} .step-number", "data-hue"))
  expect hues == ["0", "1", "2", "3", "4", "5", "5"]
  expect tab.texts(css(".bowl[data-hue='3'] .title")) == ["crumble"]
}
