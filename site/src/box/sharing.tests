import test_tabs { css, open_tab }
import ../helpers/pages { open_with, share }

with test_tabs

const crepes = "# Crêpes\nBeat [2 eggs] with [salt]."

fn shared_address() -> Text {
  tab = open_with([crepes])
  share(tab, "Copy a link")
  "/#{(tab.copied() else "").cut('#').1 else ""}"
}

test "a link adds its recipe to a friend's box, just once" {
  address = shared_address()
  friend = open_tab(address, browser: "friend")
  expect friend.value("Recipe") == crepes and not friend.address().contains("recipe")
  friend.visit(address)
  friend.click("Recipes")
  expect friend.count(css("[role=menuitemradio]")) == 4
}

test "a link that's cut short is refused" {
  set_time_limit(120s)
  address = shared_address()
  friend = open_tab(address[..each(21, 22, 23, 24)], browser: "friend")
  expect friend.is_visible("That link’s recipe is cut short or damaged.")
  expect friend.texts(css("h1")) == ["Apple crumb cake"]
}

test "the copied list is scaled, and the download is as it was written" {
  tab = open_with([crepes])
  tab.click("3×")
  share(tab, "Copy the ingredient list")
  expect tab.copied() == "6 eggs\nsalt"
  share(tab, "Download the text")
  expect tab.downloads().map(file => (file.name, file.text())) == [("Crêpes.txt", crepes)]
}
