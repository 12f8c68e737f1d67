// What the page tests share: writing a recipe, and reading the page back.
import test_tabs { BrowserTab, css, open_tab }

pub fn open_with(lines: [Str]) -> BrowserTab {
  tab = open_tab("/")
  tab.type("Recipe", lines.join("\n"))
  tab
}

pub fn open_doubled(lines: [Str]) -> BrowserTab {
  tab = open_with(["Serves 4", lines.join("\n")])
  tab.type("Yield", "8")
  tab
}

pub fn open_for_four(lines: [Str]) -> BrowserTab {
  tab = open_with([])
  tab.paste("Recipe", "Serves 4\n{lines.join("\n")}")
  tab
}

pub fn paste(tab: BrowserTab, lines: [Str]) {
  tab.type("Recipe", "")
  tab.paste("Recipe", lines.join("\n"))
}

pub fn open_in(choice: Str, lines: [Str]) -> BrowserTab {
  tab = open_with([])
  paste(tab, lines)
  tab.click(choice)
  tab
}

pub fn choose(tab: BrowserTab, name: Str) { tab.click(css(".entry .name", text: name)) }

pub fn have(tab: BrowserTab, typed: Str) {
  tab.type("I have", typed)
  tab.press("enter")
}

pub fn share(tab: BrowserTab, item: Str) {
  tab.click("Share")
  tab.click(item)
}

pub fn ingredients(tab: BrowserTab) -> List<Text> { tab.texts(css(".ingredients .entry")) }

pub fn steps(tab: BrowserTab) -> List<Text> { tab.texts(css(".step .words")) }

pub fn underlined(tab: BrowserTab) -> List<Text> { tab.texts(css(".step [data-underline]")) }

pub fn warned(tab: BrowserTab) -> List<Text> { tab.texts(css(".step [data-underline=warning]")) }

pub fn refused(tab: BrowserTab) -> List<Text> { tab.texts(css(".step [data-underline=error]")) }

pub fn problems(tab: BrowserTab) -> List<Text> { tab.texts(css(".problems button")) }

// What a click on an ingredient or a mixture shows.
pub fn uses(tab: BrowserTab) -> List<Text> { tab.texts(css(".uses p")) }

pub fn says_list_is_short(tab: BrowserTab) -> Bool {
  tab.is_visible("A mark couldn’t be read, so this list may be short.")
}
