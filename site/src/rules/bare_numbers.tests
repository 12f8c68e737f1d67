// A number in brackets of its own scales only if what it counts comes next.
import test_tabs { css }
import ../helpers/pages { ingredients, open_doubled, steps, underlined, warned }
import ../helpers/plans { changed, tripled }

fn warnings(step: Str) -> Int {
  tripled(step).problems.count(problem => not problem.is_error())
}

test "a number that counts nothing is kept, with a warning unless it's fixed or a known setting" {
  number = each("8", "350", "1 1/2", "ten", "about 20")
  for after in [
    "", " ", ".", ", turning once", ";", ":", "!", "?", ")", " (or so)", " — no more", "…", "%",
    "-12", " and serve", " Then cool", " until set", "\u{a0}until set", " or so", " for now",
    " with the lid on", " per side", " a side", " each side", " at a time", " more.", " longer",
  ] {
    step = "Give it [{number}]{after}"
    expect changed(step).is_empty() and warnings(step) == 1
    for quiet in ["Give it [{number}, fixed]{after}", "Cool to [{number}]{after}"] {
      expect changed(quiet).is_empty() and warnings(quiet) == 0
    }
  }
}

test "a count with no noun gets that warning, even near the words of a setting" {
  step = each(
    "Make [12] a day ahead.",
    "Move [12] to a second tray.",
    "Fry [12] and 5 minutes later turn them.",
    "Cool and trim to [12].",
    "Freeze up to [12] at a time.",
  )
  expect changed(step).is_empty() and warnings(step) == 1
}

test "a number scales before whatever it counts" {
  number = each("8", "350", "1 1/2", "ten", "about 20")
  for after in [
    " balls", "\u{a0}balls", " more balls", " of them", " of the [eggs]", " [cheese] pies",
    " 2-inch squares", " éclairs", " andouilles", " toasts", " orders", " over-easy eggs",
  ] {
    step = "Serve [{number}]{after}."
    expect changed(step).size == 1 and warnings(step) == 0
  }
}

expect changed("Pour out [1 cup], and then [1/2] a cup.").size == 2

test "a bare number scales only if what it counts comes next" with test_tabs {
  tab = open_doubled([
    "Mix [1 cup flour], and shape [12] balls.",
    "Put the oven on [350] and set a timer for [10].",
    "Bake at [350] for [20].",
    "Cut into [8].",
    "Cut into [8, fixed].",
    "Cut into [8] wedges.",
  ])
  expect steps(tab) == [
    "Mix 2 cups flour, and shape 24 balls.",
    "Put the oven on 350 and set a timer for 10.",
    "Bake at 350 for 20.",
    "Cut into 8.",
    "Cut into 8 fixed.",
    "Cut into 16 wedges.",
  ]
  expect warned(tab) == ["350", "10", "20", "8"] and underlined(tab) == warned(tab)
  expect ingredients(tab) == ["2 cups flour"]
  expect tab.texts(css("#step-4 .problem"))
    == ["This number won’t scale. Say what it counts, as in “[12] balls”, or add “, fixed”."]
}
