// Steps that only cool something or put it by, as the page shows them.
import test_tabs
import ./helpers/pages { ingredients, open_with, problems, steps, underlined }

with test_tabs

const melt = "Serves 4\nMelt [1/2 cup butter, divided]."
const cool = "Let the [butter] cool."
const toss = "Toss [4 apples] with [2 tbsp butter]."

test "cooling the butter doesn't double it" {
  tab = open_with([melt, each(cool, "Chill the [butter]."), toss, "Top with [6 tbsp butter]."])
  expect ingredients(tab) == ["½ cup butter", "4 apples"] and underlined(tab).is_empty()
  tab.type("Yield", "8")
  expect ingredients(tab) == ["1 cup butter", "8 apples"] and underlined(tab).is_empty()
}

test "cooled butter can still be shared out" {
  tab = open_with([
    melt,
    cool,
    "Toss [4 apples] with half the [butter].",
    "Top with the remaining [butter].",
  ])
  expect steps(tab)[2..]
    == ["Toss 4 apples with half the butter (¼ cup).", "Top with the remaining butter (¼ cup)."]
  expect underlined(tab).is_empty()
}

test "cooled butter can still be left over" {
  tab = open_with([melt, cool, toss])
  expect ingredients(tab) == ["½ cup butter", "4 apples"]
  expect problems(tab) == ["Step 1: ¾ of the butter is never used."]
}

test "sifting the sugar doesn't double it" {
  tab = open_with([
    "Serves 4",
    "Weigh [300 g sugar, divided].",
    "Sift the [sugar].",
    "Beat [2 eggs] with [100 g sugar].",
    "Top with [200 g sugar].",
  ])
  expect ingredients(tab) == ["300 g sugar", "2 eggs"] and underlined(tab).is_empty()
}

const dough_and_glaze =
  "Serves 4\nMix [1 cup flour] for the \{dough}.\nWhisk [1 egg] for the \{glaze}."

test "a glaze that's only chilled is underlined until it's used" {
  forgotten = "{dough_and_glaze}\nChill the \{glaze}.\nBake the \{dough}."
  tab = open_with([forgotten])
  expect underlined(tab) == ["the glaze"]
  expect problems(tab) == ["Step 2: No later step uses the glaze."]
  tab.type("Recipe", "{forgotten}\nBrush with the \{glaze}.")
  expect underlined(tab).is_empty() and problems(tab).is_empty()
}

test "so are whites that are only set aside" {
  tab = open_with([
    "Serves 4",
    `Separate [4 eggs] into {yolks} and {whites}.`,
    `Set the {whites} aside.`,
    `Whisk the {yolks} with [1 cup milk].`,
  ])
  expect underlined(tab) == ["whites"]
}

test "a mousse that's chilled last is the dish" {
  tab = open_with(["Serves 4", `Whisk [2 cups cream] for the {mousse}.`, `Chill the {mousse}.`])
  expect underlined(tab).is_empty() and problems(tab).is_empty()
}
