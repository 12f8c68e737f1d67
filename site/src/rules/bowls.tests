// Which bowl a step works in, and what the cook is told of anything that's left or can't be found.
import ../cooking/problems { Trouble }
import ../helpers/first_steps { whisk_sauce }
import ../helpers/plans { list, messages, plan_of, pours }

test "what's prepared and not used is reported" {
  expect messages(plan_of([whisk_sauce])) == ["1: No later step uses the sauce."]
  expect messages(plan_of([whisk_sauce, `{1 cup sauce}`])) == ["1: ⅔ of the sauce is never used."]
  expect messages(plan_of(["# White sauce", whisk_sauce])).is_empty()
  expect messages(plan_of(["# Fish with sauce", whisk_sauce])).size == 1
}

test "one bowl can have two names, each with its own account" {
  plan = plan_of([`Separate [2 eggs] into {yolks} and {whites}.`, `Beat the {yolks}.`])
  expect messages(plan) == ["1: No later step uses the whites."]
}

test "a second bowl doesn't swallow the first, which is then picked up again" {
  plan = plan_of([
    "Cream [butter].",
    `In another bowl, sift [flour] to a {powder}.`,
    `Fold in the {powder}.`,
  ])
  expect pours(plan) == ["1>0 1"] and plan.dish == 0 and plan.problems.is_empty()
}

test "a bowl that's put down has to be brought back" {
  (boil, fry) = ("Boil [1 lb pasta].", "Meanwhile, fry [garlic].")
  expect plan_of([boil, fry]).problems.map(problem => (problem.step, problem.trouble))
    == [(1, Trouble.never_joins)]

  plan = plan_of([boil, fry, "Toss with the [pasta]."])
  expect pours(plan) == ["0>1 1"] and plan.problems.is_empty()
  expect list(plan) == ["pasta: 1 lb", "garlic: "]
}

test "each mistake gets its own advice" {
  (step, trouble) = each(
    (`{half the gravy}`, Trouble.not_made),
    ("[half the milk]", Trouble.not_divided),
    ("[half the sauce]", Trouble.needs_braces),
    (`{100 g of the sauce}`, Trouble.other_units),
    (`{suace}`, Trouble.empty_bowl),
    (`[oil] {dip} {1 tsp dip}`, Trouble.size_unknown),
    ("Add 2 cups water.", Trouble.wording(:unmarked_amount)),
  )
  expect plan_of([whisk_sauce, step]).problems.last()?.trouble == trouble
}
