import ../amounts/amount { read_amount }
import ./pieces { Meaning, read_pieces }

fn meaning(step: Str) -> Meaning { read_pieces(step, 0)[0].meaning }

fn mark_in(step: Str) -> Mark {
  :mark(found) = meaning(step) else panic("{step} isn't a mark")
  found
}

// @ stands for where the second amount goes.
const frames: List<Text> = [
  "[#@ butter]",
  "[# butter@]",
  "[about #@ of cold butter, diced]",
  "[#@ butter, fixed]",
  "[# butter@, divided]",
  "[# butter, softened@]",
  "[# butter softened@]",
  "[# butter, melted, divided@]",
  "[# butter@ for the pan]",
  "[#@ more butter]",
  "[#@ of the butter]",
  "[all but #@ butter]",
  "another [#@ butter]",
]

test "a pair is read as its first amount alone would be, with the second beside it" {
  (first, other) = each(
    ("1 cup", "227 g"),
    ("227g", "1 cup"),
    ("1 lb 2 oz", "510 g"),
    ("1 cup plus 2 tbsp", "270 ml"),
    ("half a cup", "1 stick"),
    ("2 sticks", "8 oz."),
  )
  for frame in frames {
    for space in [" ", "\u{a0}"] {
      step = frame.replace("#", first)
      paired = mark_in(step.replace("@", " ({other})".replace(" ", space)))
      expect Mark { ..paired, second: none } == mark_in(step.replace("@", ""))
      expect paired.second == some(Second {
        amount: read_amount("{other} ")?.0 else panic("not an amount"),
        figure: other,
        follows_name: not frame.contains("#@"),
      })
    }
  }
}

test "both amounts keep their places among the words" {
  (step, words) = each(
    ("[1 cup(120g)flour]", "1 cup (120g) flour"),
    ("[1 tbsp. (14 g) of butter]", "1 tbsp. (14 g) of butter"),
    ("[1 more cup (120 g) flour]", "1 cup (120 g) more flour"),
    ("[1 cup milk (240 ml), warmed]", "1 cup milk (240 ml) (warmed)"),
    ("[1 cup (120 g)] of the [flour]", "1 cup (120 g) of the flour"),
  )
  expect mark_in(step).words() == words
}

test "any other second amount is still refused" {
  step = each(
    "[2 eggs (100 g)]",
    "[1 stick (10 g) cinnamon]",
    "[1 heaping tbsp (10 g) flour]",
    "[flour (120 g)]",
    "[(120 g) 1 cup flour]",
    "[half the flour (120 g)]",
    "[1 cup (about 120 g) flour]",
    "[1 cup (4 oz/120 g) flour]",
    "[1 cup water (43 C)]",
    "[1 cup (120 g) flour (4 oz)]",
    "[1 cup flour, 120 g]",
    "[1 cup flour, plus more (30 g)]",
    "[2 (6 oz) cups yogurt]",
    "[2 lb steaks (8 oz) each]",
    `{2 cups (480 ml) of sauce}`,
  )
  expect meaning(step) == :slip(:second_amount)
}

test "a package's size, a setting or a count is no second amount" {
  step = each("[2 cans (14 oz) beans]", "[1 cup water (110°F)]", "[1 lb apples (3)]")
  expect mark_in(step).second is none
}
