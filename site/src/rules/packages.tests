// The size of a package, or of anything that's counted, never scales or stays in silence.
import test_tabs { css }
import ../amounts/amount { Amount }
import ../helpers/pages {
  choose, have, ingredients, open_doubled, open_for_four, problems, underlined, warned,
}
import ../helpers/plans { is_warned_of, tripled }

test "a size that could be that of all the things gets a warning, and no other does" {
  size = each("~100 g", "≈4 oz", "100-110 g", "1/2–3/4 cup", "cold, ~100 ml", "3-4 lb in all")
  for (count, is_several) in [
    ("2", true), ("two", true), ("1 1/2", true), ("3 slices", true), ("1", false), ("1/2", false),
  ] {
    for frame in ["# melon (@)", "# (@) melon", "# melon, peeled (@)"] {
      inside = frame.replace("#", count)
      expect is_warned_of("[{inside.replace("@", size)}]") == is_several
      for quiet in ["{size} each", "{size} per head", "{size} can, drained"] {
        expect not is_warned_of("[{inside.replace("@", quiet)}]")
      }

      for end in [", fixed", " each"] {
        expect not is_warned_of("[{inside.replace("@", size)}{end}]")
      }
    }
  }
}

expect not is_warned_of("[2 melons (cut into 2-3 oz pieces)]")

expect not is_warned_of("[2 melons (8-10 cm)]") and not is_warned_of("[2 melons (~40 C)]")

test "a package's size is never scaled in silence, and the mark that's suggested counts packages" {
  package = each("can", "Tin", "jars", "bag", "block", "bottle", "box", "package", "packet")
  for size in ["14 oz", "400g", "1 lb.", "750 ml", "14 oz (400 g)"] {
    for words in ["{package} plums", "{package} of plums", "large {package} plums, drained"] {
      expect is_warned_of("[{size} {words}]") and not is_warned_of("[{size} {words}, fixed]")
      suggested = tripled("[{size} {words}]").problems[0].message().cut_text("“").1?.cut_text("”").0
      plan = tripled(suggested else "")
      expect plan.problems.is_empty() and plan.ingredients[0].key.ends_with(") plum")
      expect plan.ingredients[0].totals is [Amount { family: :count(_), .. }]
    }
  }
}

test "an amount of what's in a package gets none" {
  mark = each(
    "[14 oz canned plums]",
    "[1 cup plums from a can]",
    "[1 cup of box cake mix]",
    "[1 tsp each salt and pepper]",
    "[1 14 oz can plums]",
    "[1 (14 oz) can plums]",
  )
  expect not is_warned_of(mark)
}

test "a weight after a count gets a warning, unless it's clearly that of each" with test_tabs {
  tab = open_doubled([
    "Beat [2 eggs (~100 g)] and [2 eggs (100-110 g)].",
    "Add [1 chicken (3-4 lb)], [2 eggs (~50 g each)] and [2 cans (14-15 oz) beans].",
  ])
  expect warned(tab) == ["4 eggs (~100 g)", "4 eggs (100-110 g)"] and underlined(tab) == warned(tab)
  expect tab.texts(css("#step-1 .problem"))[0]
    == "The size in “[2 eggs (~100 g)]” won’t scale. Give the size of one, as in “(~50 g each)”."
}

test "a package's size with no count gets a warning" with test_tabs {
  tab = open_doubled(["Add [14 oz can tomatoes] and [14 oz canned tomatoes]."])
  expect warned(tab) == ["1¾ lb can tomatoes"] and underlined(tab) == warned(tab)
  expect tab.texts(css("#step-1 .problem"))
    == ["This scales the package’s size. Give a count too, as in “[1 can (14 oz) tomatoes]”."]
}

test "cans are counted and keep their size, wherever that's written" with test_tabs {
  tab = open_for_four([
    "Drain [2 cans (14 oz) beans].",
    "Add [1 (28 oz) can whole, peeled tomatoes].",
  ])
  choose(tab, "(28 oz) can whole, peeled tomatoes")
  have(tab, "3 cans")
  expect tab.value("Yield") == "12" and ingredients(tab)[0] == "6 cans (14 oz) beans"
  expect problems(tab).is_empty()
}
