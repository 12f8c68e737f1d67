// Which words of a mark name its food. No comma among the words that describe it, or before a
// usual word of preparation, changes what's listed.
import test_tabs
import ../amounts/fraction { Fraction }
import ../helpers/pages {
  choose, have, ingredients, open_doubled, open_in, open_with, problems, steps, underlined, uses,
}
import ../helpers/plans { lines, pick, tripled }

const describing: List<Text> = [
  "large", "Cold", "ripe", "boneless", "unsalted", "finely chopped", "very thin", "bone-in",
  "extra-large", "free-range", "room temperature", "peeled and cored", "red", "good quality",
]

const fronts: List<Text> = [
  "", "1 ", "two ", "1 cup ", "about 2 lb of ", "another ", "an extra ", "1 more tbsp ", "a few ",
  "the juice of 2 ", "1 lb (450 g) ", "1 can (14 oz) ", "1 (14 oz) can ", "2 6-ounce ",
]

const notes: List<Text> = ["", ", diced", " diced", ", cold, cubed", ", fixed", ", divided"]

type Picks = List<u8> where it.size <= 40

test "a food is the same ingredient with or without commas between its describing words" (
  front: u8,
  first: u8,
  more: Picks,
  note: u8,
) {
  words = ([first] + more).map(number => pick(describing, number))
  for food in ["plum", "chicken thighs"] {
    marks = [", ", " "].map(
      gap => "[{pick(fronts, front)}{words.join(gap)}{gap}{pick(describing, note)} {food}{pick(notes, note)}]"
    )
    listed = lines(tripled(marks.join(" ")))
    expect listed == lines(tripled("{marks[1]} {marks[1]}"))
    expect listed is [(key, _)] and key.ends_with(food.trim_suffix("s"))
  }
}

test "unlike foods never share a line, however alike they're described" (first: u8, second: u8) {
  described = "1 cup {pick(describing, first)}, {pick(describing, second)}"
  plan = tripled("[{described} butter] [{described} water]")
  expect plan.ingredients.map(line => line.key.cut_last(' ').1) == ["butter", "water"]
}

test "what follows a food is a note, even if the food sounds like a describing word" {
  food = each("butter", "orange", "seaweed", "linseed", "jelly", "egg white", "half-and-half")
  for note in ["cold, cubed", "unsalted", "white parts only", "large, ripe ones", "plus more"] {
    expect tripled("[1 cup {food}, {note}]").ingredients.map(line => line.key) == [food]
  }
}

test "so is what follows a describing word, if it names no food" {
  note = each("beaten", "cold, divided", "for glazing", "at room temperature", "beaten until stiff")
  expect tripled("[1 white, {note}]").ingredients.map(line => line.key) == ["white"]
}

test "a second amount is never taken into the name" {
  expect not tripled(each("[2 large, 3 small eggs]", "[2 large, 6 oz steaks]")).problems.is_empty()
}

test "a later step finds what was set aside, with or without its comma" {
  (made, named) = each(("warm, thick", "warm thick"), ("warm thick", "warm, thick"))
  for step in [
    "[1 cup {made} jam, divided]\nhalf the [{named} jam]",
    "[plums] \{{made} jam}\n\{half the {named} jam}",
  ] {
    expect tripled(step).pours.map(pour => pour.share) == [Fraction(1, 2)]
  }
}

expect tripled("# Warm, spiced cider\n[apples] \{warm spiced cider}").problems.is_empty()

test "words of preparation that end a name mean the same with no comma" {
  note = each(
    "chopped",
    "Beaten",
    "finely diced",
    "very thinly sliced",
    "peeled and grated",
    "cleaned and sliced",
    "chopped fine",
    "hard-boiled",
    "well beaten",
    "freshly ground",
    "halved or quartered",
    "sliced for garnish",
    "minced (see note)",
  )
  for front in [
    "1 onion", "2 large eggs", "1 cup of red jelly", "3 cloves garlic", "2 cloves", "pepper",
  ] {
    for flag in ["", ", divided", " fixed"] {
      (without, with_comma) =
        (tripled("[{front} {note}{flag}]"), tripled("[{front}, {note}{flag}]"))
      expect without == with_comma
    }
  }
}

test "such a word elsewhere stays in the name" {
  name = each(
    "chopped tomato",
    "finely chopped onion",
    "canned diced tomato",
    "lean ground beef",
    "cooked (or canned) bean",
    "fresh chopped (or dried) herb",
    "poppy seed",
    "flatbread",
    "seaweed",
    "coffee ground",
    "wheat thin",
  )
  expect tripled("[2 {name}s]").ingredients.map(line => line.uses[0].name) == ["{name}s"]
}

expect tripled("[1 cup chopped] onions and [finely diced] ham").ingredients.size == 2

test "a comma between describing words leaves the food on the list" with test_tabs {
  tab = open_with([
    "Serves 4",
    "Brown [4 boneless, skinless chicken thighs] with [2 large, ripe tomatoes] and [1 large, sweet onion, diced].",
    "Add [2 boneless skinless chicken thighs].",
  ])
  tab.type("Yield", "8")
  expect ingredients(tab)
    == ["12 boneless, skinless chicken thighs", "4 large, ripe tomatoes", "2 large, sweet onions"]
  expect steps(tab)[0].ends_with("and 2 large, sweet onions (diced).")
  expect underlined(tab).is_empty()
}

test "cold butter and cold water have a line each" with test_tabs {
  tab = open_with([
    "Serves 4",
    "Rub [1 cup cold, unsalted butter] into [2 cups flour].",
    "Add [1/4 cup cold, filtered water].",
  ])
  expect ingredients(tab)
    == ["1 cup cold, unsalted butter", "2 cups flour", "¼ cup cold, filtered water"]
  expect underlined(tab).is_empty()
}

test "notes still follow the food" with test_tabs {
  tab = open_with(["Serves 4", "Mix [1 cup butter, cold, cubed] and [2 oranges, peeled]."])
  expect ingredients(tab) == ["1 cup butter", "2 oranges"] and underlined(tab).is_empty()
}

test "“chopped” and “beaten” are notes without their commas" with test_tabs {
  tab = open_doubled([
    "Fry [1 onion chopped] and [1 egg beaten] for [half an hour].",
    "Add [1 more onion], and cook for [10 minutes per side], then [2 minutes more].",
    "Rest for [a good ten minutes].",
  ])
  expect ingredients(tab) == ["4 onions", "2 eggs"] and underlined(tab).is_empty()
  expect steps(tab)[..2] == [
    "Fry 2 onions (chopped) and 2 eggs (beaten) for half an hour.",
    "Add 2 more onions, and cook for 10 minutes per side, then 2 minutes more.",
  ]
}

test "butter is one ingredient with or without its comma, when it's chilled, shared and weighed"
    with test_tabs {
  tab = open_in("Metric", [
    "Serves 4",
    "Cube [1 cup (227 g) cold, unsalted butter, divided].",
    "Chill the [cold unsalted butter].",
    "Rub [2 tbsp cold unsalted butter] into [1 cup flour].",
    "Add the remaining [cold, unsalted butter].",
  ])
  expect ingredients(tab) == ["227 g cold, unsalted butter", "120 g flour"]
  choose(tab, "cold, unsalted butter")
  expect uses(tab)[2..] == ["Step 3 takes ⅛ of that (≈28 g)", "Step 4 takes ⅞ of that (≈199 g)"]

  have(tab, "454 g")
  expect tab.value("Yield") == "8" and ingredients(tab)[1] == "240 g flour"
  expect uses(tab)[2..] == ["Step 3 takes ⅛ of that (≈57 g)", "Step 4 takes ⅞ of that (≈397 g)"]
  expect problems(tab).is_empty()
}
