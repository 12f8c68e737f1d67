// Describes a food in the ways that cooks do, and checks that no comma changes what's listed.
import ../amounts/fraction { Fraction }
import ../helpers/plans { lines, pick, tripled }

const describing: List<Text> = [
  "large", "Cold", "ripe", "boneless", "unsalted", "finely chopped", "very thin", "bone-in",
  "extra-large", "free-range", "room temperature", "peeled and cored", "red", "good quality",
]

const fronts: List<Text> = [
  "", "1 ", "two ", "1 cup ", "about 2 lb of ", "another ", "an extra ", "1 more tbsp ", "a few ",
  "the juice of 2 ", "1 lb (450 g) ", "1 can (14 oz) ", "1 (14 oz) can ", "2 6-ounce ",
]

const notes: List<Text> = ["", ", diced", " diced", ", cold, cubed", ", fixed", ", divided"]

type Picks = List<u8> where it.size <= 40

test "a food is the same ingredient with or without commas between its describing words" (
  front: u8,
  first: u8,
  more: Picks,
  note: u8,
) {
  words = ([first] + more).map(number => pick(describing, number))
  for food in ["plum", "chicken thighs"] {
    marks = [", ", " "].map(
      gap => "[{pick(fronts, front)}{words.join(gap)}{gap}{pick(describing, note)} {food}{pick(notes, note)}]"
    )
    listed = lines(tripled(marks.join(" ")))
    expect listed == lines(tripled("{marks[1]} {marks[1]}"))
    expect listed is [(key, _)] and key.ends_with(food.trim_suffix("s"))
  }
}

test "unlike foods never share a line, however alike they're described" (first: u8, second: u8) {
  described = "1 cup {pick(describing, first)}, {pick(describing, second)}"
  plan = tripled("[{described} butter] [{described} water]")
  expect plan.ingredients.map(line => line.key.cut_last(' ').1) == ["butter", "water"]
}

test "what follows a food is a note, even if the food sounds like a describing word" {
  food = each("butter", "orange", "seaweed", "linseed", "jelly", "egg white", "half-and-half")
  for note in ["cold, cubed", "unsalted", "white parts only", "large, ripe ones", "plus more"] {
    expect tripled("[1 cup {food}, {note}]").ingredients.map(line => line.key) == [food]
  }
}

test "so is what follows a describing word, if it names no food" {
  note = each("beaten", "cold, divided", "for glazing", "at room temperature", "beaten until stiff")
  expect tripled("[1 white, {note}]").ingredients.map(line => line.key) == ["white"]
}

test "a second amount is never taken into the name" {
  expect not tripled(each("[2 large, 3 small eggs]", "[2 large, 6 oz steaks]")).problems.is_empty()
}

test "a later step finds what was set aside, with or without its comma" {
  (made, named) = each(("warm, thick", "warm thick"), ("warm thick", "warm, thick"))
  for step in [
    "[1 cup {made} jam, divided]\nhalf the [{named} jam]",
    "[plums] \{{made} jam}\n\{half the {named} jam}",
  ] {
    expect tripled(step).pours.map(pour => pour.share) == [Fraction(1, 2)]
  }
}

expect tripled("# Warm, spiced cider\n[apples] \{warm spiced cider}").problems.is_empty()
