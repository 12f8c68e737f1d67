// A step that only points at something, as "lay it on the {sauce}" does, takes none of it.
import test_tabs { css }
import ../../amounts/fraction { Fraction }
import ../../helpers/first_steps { whisk_sauce }
import ../../helpers/pages { open_with, problems, underlined, uses }
import ../../helpers/plans { messages, plan_of, pours, tripled }

test "a step can take from what it has just made, and mention it again" {
  plan = plan_of([
    `Mix [1 egg] to a {paste}. Spread {half the paste} until the {paste} is thin.`,
    `{paste}`,
  ])
  expect pours(plan) == ["0>1 ½", "0>1 ½"] and plan.problems.is_empty()
}

test "a mixture that has all gone in can be pointed at, but not poured again" {
  spread = `Pour the {sauce} into a dish.`
  expect messages(plan_of([whisk_sauce, spread, `Lay [fish] on the {sauce}.`])).is_empty()
  expect messages(plan_of([whisk_sauce, spread, spread]))
    == ["3: This takes more of the sauce, but none remains."]
}

// What's poured from the sauce, by steps of which none is refused.
fn shares_of_sauce(steps: [Str]) -> List<Fraction> {
  plan = tripled("[milk] \{3 cups sauce}\n{steps.join("\n")}")
  expect not plan.problems.any(problem => problem.is_error())
  plan.pours.map(pour => pour.share)
}

const spread_a_third = `Spread a third of the {sauce}.`

test "to put something on a mixture takes it only if it's untouched" {
  place = each("on", "On", "onto", "on top of", "over", "all over")
  for name in [
    `the {sauce}`,
    `{the sauce}`,
    `{sauce}`,
    `this {sauce}`,
    `the warm {sauce}`,
    `warm {sauce}`,
    `the hot tomato {sauce}`,
  ] {
    for space in [" ", "\u{a0}"] {
      lay = "Lay [fish] {place} {name}.".replace(" ", space)
      expect shares_of_sauce([lay]) == [Fraction(1)]
      expect shares_of_sauce([`Spread the {sauce}.`, lay]) == [Fraction(1)]
      expect shares_of_sauce([spread_a_third, lay, lay]) == [Fraction(1, 3)]
    }
  }
}

test "a mixture that's partly used is still taken by a step that asks for it" {
  (step, thirds) = each(
    (`Pour over the remaining {sauce}.`, 2),
    (`Spoon on {the rest of the sauce}.`, 2),
    (`Spoon on a third of the {sauce}.`, 1),
    (`Spoon on [1 cup] of the {sauce}.`, 1),
    (`Spoon on all but {1 cup of the sauce}.`, 1),
    (`Top with the {sauce}.`, 2),
    (`Spoon {sauce} on top.`, 2),
    (`Over the fish pour {sauce}.`, 2),
    (`Pour over it the {sauce}.`, 2),
    (`Add the left-over {sauce}.`, 2),
    (`Lay [fish] on the {sauce}, and cover it with the {sauce}.`, 2),
  )
  expect shares_of_sauce([spread_a_third, step]) == [Fraction(1, 3), Fraction(thirds, 3)]
}

expect shares_of_sauce([
  spread_a_third,
  `Press [fish] on the {sauce} until the {sauce} oozes.`,
]).size == 1

expect tripled("[oats, divided]\nUse half the [oats].\nScatter over the [oats].").pours.size == 2

test "noodles that are laid on the sauce leave the rest of it for the next layer" with test_tabs {
  layers = [
    "Serves 4",
    `Simmer [3 cups tomatoes] to make the {sauce}.`,
    `Spread half the {sauce} in a dish.`,
    `Lay [6 noodles] on the {sauce}.`,
    `Top with the remaining {sauce}.`,
  ]
  tab = open_with(layers)
  tab.type("Yield", "8")
  tab.click(css(".mixtures .entry"))
  expect uses(tab)[1..]
    == ["Step 2 takes ½ of that", "Step 3 mentions it", "Step 4 takes ½ of that"]
  expect underlined(tab).is_empty()

  tab.type("Recipe", layers[..4].join("\n"))
  expect problems(tab) == ["Step 1: ½ of the sauce is never used."]
}
