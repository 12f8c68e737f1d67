// "All but" an amount or a share leaves just that much, and takes the rest.
import test_tabs { css }
import ../../amounts/fraction { Fraction }
import ../../helpers/first_steps { simmer_tomatoes, whisk_sauce }
import ../../helpers/pages { open_with, problems, refused, steps, underlined, uses }
import ../../helpers/plans { list, messages, plan_of, pours, tripled }

test "“all but” is refused unless more than that is left" {
  (first, second, message) = each(
    ("1 cup", "2 cups", "This leaves all that remains of the sauce, so there’s none to take."),
    ("2 cups", "2 cups", "This leaves ⅔ of the sauce, but only ⅓ remains."),
    ("3 cups", "half", "This takes more of the sauce, but none remains."),
  )
  plan = plan_of([whisk_sauce, "\{{first} of the sauce}", "all but \{{second} of the sauce}"])
  expect messages(plan).last() == "3: {message}" and plan.pours.size == 1
}

test "“all but” an unmarked amount leaves the same at any yield, and keeps its warning" {
  plan = plan_of([whisk_sauce, `Use all but 1 cup of the {sauce}.`, `{sauce}`], 2)
  expect pours(plan) == ["0>1 ⅚", "0>1 ⅙"]
  expect plan.problems.map(problem => problem.trouble) == [:wording(:unmarked_amount)]
  expect pours(plan_of(["[4 eggs, divided]", "Beat all but one of {each("the", "your")} [eggs]."]))
    == ["0>1 ¾"]
}

test "“all but” shares an ingredient that's prepared alone, and no other that isn't divided" {
  most = "Use all but [1 tbsp butter]."
  expect pours(plan_of(["Melt [4 tbsp butter].", most, "[1 tbsp butter]"])) == ["0>1 ¾", "0>1 ¼"]

  plan = plan_of(["Fry [1 egg] in [4 tbsp butter].", most])
  expect list(plan) == ["egg: 1", "butter: ¼ cup"]
  expect plan.problems.map(problem => problem.trouble) == [:not_divided]
}

test "“all but” is only prose where there's nothing to count from" {
  plan = plan_of([
    "Fry [bacon] in [1 cup oil].",
    "Pour off all but [2 tbsp fat], and add all but the [dill].",
    "Pour off all but a tablespoon of the [oil].",
  ])
  expect list(plan) == ["bacon: ", "oil: 1 cup", "fat: 2 tbsp", "dill: "]
  expect plan.problems.is_empty()
}

test "“all but” doesn't reach past its own mark" {
  plan = plan_of([whisk_sauce, `[oil] {dip}`, `all but a third of the {sauce} {dip}`, `{sauce}`])
  expect pours(plan) == ["0>2 ⅔", "1>2 1", "0>2 ⅓"] and plan.problems.is_empty()
}

test "all but a fixed amount isn't said to be fixed, since it grows" {
  plan = tripled("[4 tbsp butter, divided]\nUse all but [1 tbsp butter, fixed].")
  expect plan.pours.map(pour => pour.share) == [Fraction(11, 12)] and not plan.events[1].is_fixed
}

test "all but half a cup leaves half a cup" with test_tabs {
  (words, shown) = each(
    (`all but {1/2 cup of the sauce}`, "all but 1 cup of the sauce"),
    (`{all but 1/2 cup of the sauce}`, "all but 1 cup of the sauce"),
    (`all but [1/2 cup] of the {sauce}`, "all but 1 cup of the sauce"),
    (`{all but 1/4 of the sauce}`, "all but ¼ of the sauce (3 cups)"),
  )
  tab = open_with([
    simmer_tomatoes,
    "Toss [8 noodles] with {words}.",
    `Top with the remaining {sauce}.`,
  ])
  expect steps(tab)[2] == "Top with the remaining sauce (½ cup)." and underlined(tab).is_empty()
  expect tab.texts(css(".share")) == ["¾ + ¼"]
  tab.type("Yield", "8")
  expect steps(tab)[1] == "Toss 16 noodles with {shown}."
  tab.click("4 cups sauce")
  expect uses(tab)[1..] == ["Step 2 takes ¾ of that (3 cups)", "Step 3 takes ¼ of that (1 cup)"]
}

test "all but a quarter leaves too little for half" with test_tabs {
  tab = open_with([
    simmer_tomatoes,
    `Toss [8 noodles] with all but a quarter of the {sauce}.`,
    `Top with half the {sauce}.`,
  ])
  expect steps(tab)[1] == "Toss 8 noodles with all but a quarter of the sauce (1½ cups)."
  expect refused(tab) == ["half the sauce"]
  expect problems(tab) == [
    "Step 1: ¼ of the sauce is never used.",
    "Step 3: This takes ½ of the sauce, but only ¼ remains.",
  ]
}
