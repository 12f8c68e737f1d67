// What the page tests share: writing a recipe, and reading the page back.
import test_tabs { BrowserTab, css, open_tab }

pub fn open_with(lines: [Str]) -> BrowserTab {
  tab = open_tab("/")
  tab.type("Recipe", lines.join("\n"))
  tab
}

pub fn ingredients(tab: BrowserTab) -> List<Text> { tab.texts(css(".ingredients .entry")) }

pub fn steps(tab: BrowserTab) -> List<Text> { tab.texts(css(".step .words")) }

pub fn underlined(tab: BrowserTab) -> List<Text> { tab.texts(css(".step [data-underline]")) }
