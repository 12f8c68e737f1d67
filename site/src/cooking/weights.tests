import ../helpers/plans { doubled }
import ../markup/recipe { read_recipe }
import ./problems { Trouble }

fn weight_of(name: Str, text: Str = "") -> Fraction? {
  subject = Subject { kind: :ingredient, key: nouns.key(name) }
  weights_in(read_recipe(text)).substance(subject).grams_per_cup
}

test "the table has each weight, whatever the capitals and plurals" {
  (grams, names) = each(
    (120, "flour,All-Purpose Flour,plain flour,bread flours,powdered sugar,icing sugar"),
    (200, "Sugar,granulated sugar,caster sugar"),
    (210, "brown sugar,packed brown sugar"),
    (227, "BUTTER,salted butter,unsalted butter"),
    (85, "cocoa powder"),
    (90, "rolled oats,rolled oat"),
    (170, "chocolate chips,Chocolate Chip"),
    (340, "honey"),
  )
  for name in names.split(',') { expect weight_of(name) == Fraction(grams) }
}

expect weight_of(each("almond flour", "peanut butter", "sugar snaps", "oats", "")) is none

test "the first pair of a volume and a weight sets the weight, and beats the table" {
  (name, text, grams) = each(
    ("flour", "[1 cup (130 g) Flour]", 130),
    ("flour", "[65 g flour (1/2 cup)]", 130),
    ("flour", "[1 cup flour]\n[1 cup (130 g) flour, fixed]\n[1 cup (140 g) flour]", 130),
    ("flour", "[1 cup (240 ml) flour] [1 oz (28 g) flour] [120 ml (65 g) flour]", 130),
    ("flour", "[1 cup (240 ml) flour] [1 cup (130 g) bread flour]", 120),
    ("yeast", "[2 tsp (7 g)] of [yeast]", 168),
    ("butter", "[1 stick (113 g) butter]", 226),
    ("almonds", "[20 oz (3 cups) almonds]", 189),
  )
  expect weight_of(name, text) == Fraction(grams)
}

expect weight_of("", "[1 cup (120 g)] flour") is none

test "a pair's weight counts before its own step, but never for a mixture of that name" {
  (opener, closer, pours) = each(("[", "]", 1), ("\{", "}", 0))
  plan = doubled([
    "Boil [water] for {opener}2 cups rice, divided{closer}.",
    "Use {opener}100 g of the rice{closer}.",
    "Add another [1 cup (200 g) rice].",
  ])
  expect plan.pours.map(pour => pour.share) == List.filled(pours, Fraction(1, 4))
}

test "a second amount gets a warning once it's more than 10% off" {
  (mark, is_warned_of) = each(
    ("[1 cup (117 g) flour]", false),
    ("[1 cup (116.9 g) flour]", true),
    ("[1 cup (143 g) flour]", false),
    ("[1 cup (143.1 g) flour]", true),
    ("[130 g flour (1.1 cups)]", false),
    ("[130 g flour (1.11 cups), fixed]", true),
    ("[1 cup milk (250 ml)]", false),
    ("[1 cup milk (300 ml)]", true),
    ("[1 lb (400 g) beef]", true),
    ("[1 cup (1 stick) butter]", true),
    ("[1 cup (500 g) sugar]", false),
  )
  troubles = doubled(["[1 cup (130 g) flour]", mark]).problems.map(it => (it.step, it.trouble))
  expect troubles == if is_warned_of { [(2, Trouble.wording(:pair_disagrees))] } else { [] }
}

test "that warning doesn't hide a refusal" {
  plan = doubled(["[1 cup (130 g) flour, divided]", "[2 cups (100 g) flour]"])
  expect plan.underline_at(plan.events[1].at) == :error
}
