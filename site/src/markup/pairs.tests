import ../amounts/amount { read_amount }
import ./pieces { Meaning, read_pieces }

fn meaning(step: Str) -> Meaning { read_pieces(step, 0)[0].meaning }

fn mark_in(step: Str) -> Mark {
  :mark(found) = meaning(step) else panic("{step} isn't a mark")
  found
}

// @ stands for where the second amount goes.
const frames: List<Text> = [
  "[#@ butter]",
  "[# butter@]",
  "[about #@ of cold butter, diced]",
  "[#@ butter, fixed]",
  "[# butter@, divided]",
  "[# butter, softened@]",
  "[# butter softened@]",
  "[# butter, melted, divided@]",
  "[# butter@ for the pan]",
  "[#@ more butter]",
  "[#@ of the butter]",
  "[all but #@ butter]",
  "another [#@ butter]",
]

test "a pair is read as its first amount alone would be, with the second beside it" {
  (first, other) = each(
    ("1 cup", "227 g"),
    ("227g", "1 cup"),
    ("1 lb 2 oz", "510 g"),
    ("1 cup plus 2 tbsp", "270 ml"),
    ("half a cup", "1 stick"),
    ("2 sticks", "8 oz."),
  )
  for frame in frames {
    for space in [" ", "\u{a0}"] {
      step = frame.replace("#", first)
      paired = mark_in(step.replace("@", " ({other})".replace(" ", space)))
      expect Mark { ..paired, second: none } == mark_in(step.replace("@", ""))
      expect paired.second == some(Second {
        amount: read_amount("{other} ")?.0 else panic("not an amount"),
        figure: other,
        follows_name: not frame.contains("#@"),
      })
    }
  }
}

test "both amounts keep their places among the words" {
  (step, words) = each(
    ("[1 cup(120g)flour]", "1 cup (120g) flour"),
    ("[1 tbsp. (14 g) of butter]", "1 tbsp. (14 g) of butter"),
    ("[1 more cup (120 g) flour]", "1 cup (120 g) more flour"),
    ("[1 cup milk (240 ml), warmed]", "1 cup milk (240 ml) (warmed)"),
    ("[1 cup (120 g)] of the [flour]", "1 cup (120 g) of the flour"),
  )
  expect mark_in(step).words() == words
}

test "any other second amount is still refused" {
  step = each(
    "[2 eggs (100 g)]",
    "[1 stick (10 g) cinnamon]",
    "[1 heaping tbsp (10 g) flour]",
    "[flour (120 g)]",
    "[(120 g) 1 cup flour]",
    "[half the flour (120 g)]",
    "[1 cup (about 120 g) flour]",
    "[1 cup (4 oz/120 g) flour]",
    "[1 cup water (43 C)]",
    "[1 cup (120 g) flour (4 oz)]",
    "[1 cup flour, 120 g]",
    "[1 cup flour, plus more (30 g)]",
    "[2 (6 oz) cups yogurt]",
    "[2 lb steaks (8 oz) each]",
    `{2 cups (480 ml) of sauce}`,
  )
  expect meaning(step) == :slip(:second_amount)
}

test "a package's size, a setting or a count is no second amount" {
  step = each("[2 cans (14 oz) beans]", "[1 cup water (110°F)]", "[1 lb apples (3)]")
  expect mark_in(step).second is none
}

test "a range or a ~ in a pair's parentheses is refused" {
  estimate = each(
    "120-130 g",
    "120–130g",
    "120 - 130 g",
    "120~130 g",
    "~120 g",
    "~ 120 g",
    "≈120 g",
    "~120-130 g",
    "1/2-3/4 cup",
    "4-4.5 oz.",
    "~1 stick",
    "1 to 2 sticks",
    "approx. 120-130 g",
    "120-130 g in all",
    "4-5 oz/120-140 g",
    "cold, ~120 g",
  )
  for frame in frames.filter(it => not it.contains("fixed")) {
    step = frame.replace("#", "1 cup").replace("@", " ({estimate})")
    expect read_pieces(step, 0).any(piece => piece.meaning == :slip(:second_amount))
  }
}

test "a fixed mark keeps a range or a ~ in its name, as it keeps “about”" {
  estimate = each("about 120 g", "120-130 g", "~120 g")
  expect mark_in("[1 cup flour ({estimate}), fixed]").name == "flour ({estimate})"
}

test "a range or a ~ that's a size, a setting or a count stays as it's written" {
  words = each(
    "2 cans (14-15 oz each) beans",
    "1 can (14-15 oz) tomatoes",
    "1 (~400 g) tin tomatoes",
    "1 chicken (3-4 lb)",
    "2 cups beans (14-15 oz can)",
    "800 g tomatoes (2x400g)",
    "2 lb steaks (8-10 oz each)",
    "2 lb steaks (8-10 oz) each",
    "1 lb dough (cut into 2-3 oz pieces)",
    "1 lb shrimp (21-25)",
    "1 cup water (105-110°F)",
    "1 cup water (40-43 C)",
    "1 cup water (~43 C)",
  )
  expect mark_in("[{words}]").words() == words and mark_in("[{words}]").second is none
}

expect meaning("[1 cup (120-130 g)] flour") == :slip(:second_amount)
expect meaning("[2 sticks (~227 g) of butter]") == :slip(:second_amount)
expect mark_in("[1 lb pasta, dried (~100 g per head)]").name == "pasta"
expect mark_in("[12 oz milk (1-1/2 cups)]").second?.figure == "1-1/2 cups"
