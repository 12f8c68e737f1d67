// Puts a measure outside the mark that it measures, in the ways that cooks do, and checks that the
// step never gets all of the thing instead.
import test_tabs { css }
import ../../amounts/amount { Unit }
import ../../amounts/fraction { Fraction }
import ../../cooking/plan { Plan }
import ../../helpers/first_steps { simmer_stock, simmer_tomatoes }
import ../../helpers/pages { open_with, problems, refused, says_list_is_short, underlined, uses }
import ../../helpers/plans { doubled }

fn refused_steps(plan: Plan) -> List<Int> {
  plan.problems.filter(problem => problem.is_error()).map(problem => problem.step)
}

const make_sauce = `Simmer [milk] to make {2 cups of sauce}.`

const melt_butter = "Melt [1 cup butter, divided]."

fn expect_refused(lead: Str, first_step: Str, name: Str) {
  plan = doubled([first_step, "Add {lead}{name}.", "Add the remaining {name}."])
  expect refused_steps(plan) == [2]
  expect plan.pours.map(pour => pour.share) == [Fraction(1)]
}

fn expect_both_refused(lead: Str) {
  expect_refused(lead, make_sauce, `{sauce}`)
  expect_refused(lead, melt_butter, "[butter]")
}

test "any unit is refused" (unit: Unit) {
  for spelling in unit.spellings.split(',') { expect_both_refused("one {spelling} of the ") }
}

test "so is any number of any spoon" {
  spoon = each("cups", "tbsp.", "ladles", "spoonful", "scoop", "dollops", "handful", "sticks")
  for number in [
    "1", "1 1/2", "½", "2-3", "~2", "a", "A", "three", "half a", "a quarter of a", "twenty",
    "twenty-five", "one and a half", "another", "an extra", "one more", "a few", "a couple of",
    "a generous", "two good big",
  ] {
    expect_both_refused("{number} {spoon} of the ")
  }
}

test "so is any way of leading from the measure to the name" {
  measure = each("a cup", "250ml", "a ladle or two", "a cup or so", "1 cup (240 ml)", "a half-cup")
  for article in ["the ", "this ", "the remaining ", "the rest of the ", ""] {
    for described in ["", "warm ", "rich dark red meat ", "warm, thick ", "sweet and sour "] {
      for space in [" ", "\u{a0}"] {
        expect_both_refused("{measure} of {article}{described}".replace(" ", space))
      }
    }
  }
}

test "a mixture is never all taken by a measure that can't be counted, however it's marked" {
  lead = each(
    "two cups ",
    "250ml warm ",
    "[1 cup] tomato ",
    "[1 cup (240 ml)] ",
    "[1 cup (240 ml)] of the ",
    "a cup, or more, of the ",
    "this—a spoon of the ",
    "[salt],a cup of the ",
    "a cup and a half of the ",
    "[2] ladles of the ",
    "[2] scoops of the ",
    "[a ladle] of the ",
    "[1 cup] of the rich dark meat ",
    "[1 cup, fixed] of the rich dark meat ",
  )
  expect_refused(lead, make_sauce, `{sauce}`)
}

test "“all but” a measure with no size is refused, with the advice that the measure alone gets" {
  spoon = each("ladle", "ladleful", "spoon", "spoonful", "scoop", "dollop", "handful")
  for measure in ["a #", "2 #s", "about a #", "a large #", "a few #s", "[2] #s", "a # or two"] {
    lead = "{measure.replace("#", spoon)} of the "
    expect_both_refused("all but {lead}")
    advice = ["all but ", ""].map(
      words => doubled([make_sauce, "Add {words}{lead}\{sauce}."]).problems
        .filter_map(problem => if problem.is_error() { problem.message() } else { none })
    )
    expect advice[0] == advice[1]
  }
}

test "so is “all but” any other measure that can't be counted" {
  measure = each("the last ladle", "the last 2 ladles", "a few tbsp", "2-3 tbsp", "a cup or so")
  expect_both_refused("all but {measure} of the ")
}

test "a scoop has a size in something that was measured in scoops" {
  plan = doubled([`Churn [cream] to {4 scoops of ice}.`, `Serve all but a scoop of the {ice}.`])
  expect plan.pours.map(pour => pour.share) == [Fraction(7, 8)]
}

test "it's refused even if its step has named the mixture already" {
  text = each(
    "{make_sauce} Add a ladle of the \{sauce}.",
    "{make_sauce}\nWarm the \{sauce}, and add a ladle of the \{sauce}.",
  )
  plan = doubled([text, `Add the remaining {sauce}.`])
  expect refused_steps(plan).size == 1 and plan.pours.map(pour => pour.share) == [Fraction(1)]
}

test "a measure of something else isn't a measure of the mixture" {
  step = each(
    `Thin a cup of water with the {sauce}.`,
    `Add a cup of the water and {sauce}.`,
    `Add a cup of the water, {sauce} and salt.`,
    `Add a cup of water. Spoon {sauce} on top.`,
    `Add [1 cup of cream] {sauce}.`,
    `Use a ladle to pour the {sauce}.`,
    `With a ladle spread {sauce}.`,
    `Into a dish ladle remaining {sauce}.`,
    `In a small cup whisk {sauce}.`,
    `Use every drop of the {sauce}.`,
    `Cut in two, then roll each piece of the {sauce}.`,
    `Cut [8] slices of the {sauce}.`,
  )
  plan = doubled([make_sauce, step])
  expect plan.pours.map(pour => pour.share) == [Fraction(1)] and plan.problems.is_empty()
}

test "a measure is only prose if nothing was set aside for it to take" {
  plan = doubled([
    `Boil [1 quart milk] with a pinch of [salt], to make two cups of {sauce}.`,
    `Thin the {sauce} with a cup of the [milk].`,
  ])
  expect plan.ingredients.size == 2 and plan.pours.size == 1 and plan.problems.is_empty()
}

test "an unbracketed measure of the sauce is refused, and takes none" with test_tabs {
  toss =
    "{simmer_tomatoes}\nToss [1 lb pasta] with # of the \{sauce}.\nTop with the remaining \{sauce}."
  tab = open_with([toss.replace("#", "[1 cup]")])
  tab.type("Yield", "8")
  expect underlined(tab).is_empty() and tab.texts(css(".share")) == ["½ + ½"]

  tab.click("4 cups sauce")
  for measure in ["three cups", "a cup", "1 cup", "half a cup", "a ladle"] {
    tab.type("Recipe", "")
    tab.paste("Recipe", toss.replace("#", measure))
    expect refused(tab) == ["the sauce"]
    expect problems(tab).last()
      == `Step 2: This measure can’t be counted. Write it like “[1 cup] of the {sauce}”, or take a share such as half.`
    expect uses(tab)[1..]
      == ["Step 2 can’t have what it asks for", "Step 3 takes all of that (4 cups)"]
  }
}

test "a ladle of a sauce is refused, though its mark is read" with test_tabs {
  tab = open_with([simmer_stock, `Toss [1 lb pasta] with a ladle of the rich and creamy {sauce}.`])
  expect problems(tab) == [
    "Step 1: No later step uses the sauce.",
    `Step 2: This measure can’t be counted. Write it like “[1 cup] of the {sauce}”, or take a share such as half.`,
  ]
  expect not says_list_is_short(tab)
}
