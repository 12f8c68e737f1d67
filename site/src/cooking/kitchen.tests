import ../helpers/plans { list, messages, plan_of, pours }

const make_sauce = `Whisk [2 cups milk] into {3 cups of sauce}.`

test "portions of a divided ingredient aren't listed a second time" {
  plan = plan_of([
    "Melt [1/2 cup butter, divided].",
    "Beat [1 egg] with half the [butter].",
    "Add [2 Eggs], another [1 tbsp butter] and [the remaining butter].",
  ])
  expect list(plan) == ["butter: ½ cup + 1 tbsp", "egg: 3"]
  expect pours(plan) == ["0>1 ½", "0>1 ½"] and plan.problems.is_empty() and plan.dish == 1
}

test "shares are of the whole, unless they say that they're of the rest" {
  plan = plan_of([
    make_sauce,
    `{a third of the sauce}`,
    `{1/2 cup of the sauce}`,
    `{half the remaining sauce}`,
    `{sauce}`,
  ])
  expect pours(plan) == ["0>1 ⅓", "0>1 ⅙", "0>1 ¼", "0>1 ¼"] and plan.problems.is_empty()
}

test "a step that wants more than remains gets nothing" {
  plan = plan_of([
    make_sauce,
    `{2/3 of the sauce}`,
    `{half the sauce}`,
    `{the rest of the sauce}`,
    `{sauce}`,
  ])
  expect pours(plan) == ["0>1 ⅔", "0>1 ⅓"]
  expect messages(plan) == [
    "3: This takes ½ of the sauce, but only ⅓ remains.",
    "5: This takes more of the sauce, but none remains.",
  ]
}

test "a fixed portion can be too much at a smaller yield" {
  steps = [make_sauce, `{2 cups of the sauce, fixed}`, `{the remaining sauce}`]
  expect pours(plan_of(steps, 2)) == ["0>1 ⅓", "0>1 ⅔"]
  expect messages(plan_of(steps, 1, 2))
    == ["2: This takes 1⅓ times the sauce, which is more than there is."]
}

test "what's prepared and not used is reported" {
  expect messages(plan_of([make_sauce])) == ["1: No later step uses the sauce."]
  expect messages(plan_of([make_sauce, `{1 cup sauce}`])) == ["1: ⅔ of the sauce is never used."]
  expect messages(plan_of(["# White sauce", make_sauce])).is_empty()
  expect messages(plan_of(["# Fish with sauce", make_sauce])).size == 1
}

test "one bowl can have two names, each with its own account" {
  plan = plan_of([`Separate [2 eggs] into {yolks} and {whites}.`, `Beat the {yolks}.`])
  expect messages(plan) == ["1: No later step uses the whites."]
}

test "a step can take from what it has just made, and mention it again" {
  plan = plan_of([
    `Mix [1 egg] to a {paste}. Spread {half the paste} until the {paste} is thin.`,
    `{paste}`,
  ])
  expect pours(plan) == ["0>1 ½", "0>1 ½"] and plan.problems.is_empty()
}

test "each mistake gets its own advice" {
  (step, trouble) = each(
    (`{half the gravy}`, Trouble.not_made),
    ("[half the milk]", Trouble.not_divided),
    ("[half the sauce]", Trouble.needs_braces),
    (`{100 g of the sauce}`, Trouble.other_units),
    (`{suace}`, Trouble.empty_bowl),
    (`[oil] {dip} {1 tsp dip}`, Trouble.size_unknown),
    ("Add 2 cups water.", Trouble.unmarked_amount),
  )
  expect plan_of([make_sauce, step]).problems.last()?.trouble == trouble
}

test "an ingredient that's prepared alone can be shared out without saying “divided”" {
  plan = plan_of([
    "Melt [1/2 cup butter].",
    "Mix [half the butter] with [oats].",
    "Add [the remaining butter].",
  ])
  expect pours(plan) == ["0>1 ½", "0>1 ½"] and plan.problems.is_empty()
}

test "butter that's alone in a step doesn't take the place of what's still set aside" {
  (melt, rest) = ("Melt [4 tbsp butter, divided].", "Stir in the remaining [butter].")
  (step, listed, poured) = each(
    ("Brown [1 tbsp butter].", "butter: ¼ cup", "0>1 ¼, 0>1 ¾"),
    ("Brown another [1 tbsp butter].", "butter: ¼ cup + 1 tbsp", "0>1 1"),
    ("Brown [14.1875 g butter].", "butter: ¼ cup", "0>1 ¼, 0>1 ¾"),
    ("Brown [1 knob butter].", "butter: ¼ cup, 1 knob", "0>1 1"),
  )
  plan = plan_of([melt, step, rest])
  expect list(plan) == [listed] and pours(plan).join(", ") == poured and plan.problems.is_empty()
}

test "“the remaining” amount is refused once the butter has gone" {
  plan = plan_of([
    each("Melt [4 tbsp butter, divided].", "Melt [4 tbsp butter]."),
    "Use [1 tbsp of the butter], and then [3 tbsp butter].",
    "Stir in the remaining [3 tbsp butter].",
  ])
  expect list(plan) == ["butter: ¼ cup"]
  expect messages(plan) == ["3: This takes more of the butter, but none remains."]
}

test "an amount is listed if what was set aside has none" {
  expect list(plan_of(["[salt, divided]", "[1 tsp salt]"])) == ["salt: 1 tsp"]
}

test "a second bowl doesn't swallow the first, which is then picked up again" {
  plan = plan_of([
    "Cream [butter].",
    `In another bowl, sift [flour] to a {powder}.`,
    `Fold in the {powder}.`,
  ])
  expect pours(plan) == ["1>0 1"] and plan.dish == 0 and plan.problems.is_empty()
}

test "a bowl that's put down has to be brought back" {
  (boil, fry) = ("Boil [1 lb pasta].", "Meanwhile, fry [garlic].")
  expect plan_of([boil, fry]).problems.map(problem => (problem.step, problem.trouble))
    == [(1, Trouble.never_joins)]

  plan = plan_of([boil, fry, "Toss with the [pasta]."])
  expect pours(plan) == ["0>1 1"] and plan.problems.is_empty()
  expect list(plan) == ["pasta: 1 lb", "garlic: "]
}

test "chilling a mixture or adding to it doesn't use it up" {
  plan = plan_of([
    make_sauce,
    `Chill the {sauce}.`,
    `Stir [dill] into the {sauce}.`,
    `Serve the {sauce}.`,
  ])
  expect pours(plan) == ["0>1 1"] and plan.problems.is_empty()
  expect plan.bowls[0].steps == [1, 2, 3] and plan.bowls[0].additions.size == 2
}

test "a mixture that has all gone in can be pointed at, but not poured again" {
  spread = `Pour the {sauce} into a dish.`
  expect messages(plan_of([make_sauce, spread, `Lay [fish] on the {sauce}.`])).is_empty()
  expect messages(plan_of([make_sauce, spread, spread]))
    == ["3: This takes more of the sauce, but none remains."]
}

test "“all but” is refused unless more than that is left" {
  (first, second, message) = each(
    ("1 cup", "2 cups", "This leaves all that remains of the sauce, so there’s none to take."),
    ("2 cups", "2 cups", "This leaves ⅔ of the sauce, but only ⅓ remains."),
    ("3 cups", "half", "This takes more of the sauce, but none remains."),
  )
  plan = plan_of([make_sauce, "\{{first} of the sauce}", "all but \{{second} of the sauce}"])
  expect messages(plan).last() == "3: {message}" and plan.pours.size == 1
}

test "“all but” an unmarked amount leaves the same at any yield, and keeps its warning" {
  plan = plan_of([make_sauce, `Use all but 1 cup of the {sauce}.`, `{sauce}`], 2)
  expect pours(plan) == ["0>1 ⅚", "0>1 ⅙"]
  expect plan.problems.map(problem => problem.trouble) == [Trouble.unmarked_amount]
  expect pours(plan_of(["[4 eggs, divided]", "Beat all but one of {each("the", "your")} [eggs]."]))
    == ["0>1 ¾"]
}

test "“all but” shares an ingredient that's prepared alone, and no other that isn't divided" {
  most = "Use all but [1 tbsp butter]."
  expect pours(plan_of(["Melt [4 tbsp butter].", most, "[1 tbsp butter]"])) == ["0>1 ¾", "0>1 ¼"]

  plan = plan_of(["Fry [1 egg] in [4 tbsp butter].", most])
  expect list(plan) == ["egg: 1", "butter: ¼ cup"]
  expect plan.problems.map(problem => problem.trouble) == [Trouble.not_divided]
}

test "“all but” is only prose where there's nothing to count from" {
  plan = plan_of([
    "Fry [bacon] in [1 cup oil].",
    "Pour off all but [2 tbsp fat], and add all but the [dill].",
    "Pour off all but a tablespoon of the [oil].",
  ])
  expect list(plan) == ["bacon: ", "oil: 1 cup", "fat: 2 tbsp", "dill: "]
  expect plan.problems.is_empty()
}

test "a bracketed amount counts with its unit outside, or with no “of”" {
  step = each(`[1/2] cup of the {sauce}`, `[8] tbsp. of the {sauce}`, `[1/2 cup] warm {sauce}`)
  expect pours(plan_of([make_sauce, step])) == ["0>1 ⅙"]
}

test "“all but” doesn't reach past its own mark" {
  plan = plan_of([make_sauce, `[oil] {dip}`, `all but a third of the {sauce} {dip}`, `{sauce}`])
  expect pours(plan) == ["0>2 ⅔", "1>2 1", "0>2 ⅓"] and plan.problems.is_empty()
}

test "an amount isn't mistaken for a part of the name" {
  (step, listed) = each(
    ("[a heaping tablespoon of sugar]", "sugar: 2 heaping tablespoons"),
    ("[1 cup flour] [another cup of flour]", "flour: 4 cups"),
    ("[1 egg] [another egg]", "egg: 4"),
    ("[an extra large egg]", "extra large egg: 2"),
    ("[1 egg] [an additional 2 eggs]", "egg: 6"),
    ("[1 lemon] [juice of 1/2 a lemon]", "lemon: 3"),
    ("[grated zest of 1 lemon]", "lemon: 2"),
    ("[1\u{2009}½ cups flour]", "flour: 3 cups"),
  )
  expect list(plan_of([step], 2)) == [listed]
}

test "half the tomato sauce is half" {
  plan = plan_of([make_sauce, `Spread half the tomato {sauce} in a dish.`])
  expect pours(plan) == ["0>1 ½"] and messages(plan) == ["1: ½ of the sauce is never used."]
}

test "a part that isn't understood doesn't take it all" {
  step = each(`Add 1/3 of {sauce}.`, `Add some of the remaining {sauce}.`, `Add a little {sauce}.`)
  expect plan_of([make_sauce, step]).problems.last()?.trouble == :slip(:vague_share)
}

test "triple sec is listed, and a temperature isn't" {
  expect list(plan_of(["Add [triple sec], and bake at [350°F, fixed]."])) == ["triple sec: "]
}

test "divided butter is listed once, among other notes too" {
  notes = each(", divided use", " (melted, divided)", "; divided")
  plan = plan_of(["Melt [1 cup butter{notes}].", "[1/2 cup butter] [1/2 cup butter]"])
  expect list(plan) == ["butter: 1 cup"] and plan.problems.is_empty()
}

test "an amount takes from whatever it converts to" {
  (made, quarter) = each(
    ("[200 g sugar, divided]", "[1/4 cup sugar]"),
    ("[2 cups flour, divided]", "[60 g of the flour]"),
    ("[1 cup honey, divided]", "the remaining [85 g honey]"),
    ("[2 sticks butter, divided]", "[4 tbsp butter]"),
    ("[2 cups cold butter, divided]", "[1 stick] of the [cold butter]"),
    ("[1 lb beef, divided]", "[113.4 g beef]"),
    ("Melt [227 g butter].", "[1/4 cup of the butter]"),
    (make_sauce, `{180 ml of the sauce}`),
    (make_sauce, `all but {540 ml of the sauce}`),
    (make_sauce, `all but 540 ml of the {sauce}`),
  )
  plan = plan_of([made, "Use {quarter}."])
  expect pours(plan) == ["0>1 ¼"] and list(plan) == list(plan_of([made]))
}

test "cups and grams stay apart with no known weight, and in any mixture" {
  expect list(plan_of(["[200 g almond flour, divided]", "[1/4 cup almond flour]"]))
    == ["almond flour: 200 g, ¼ cup"]

  plan = plan_of([`Grind [oats] to {2 cups of flour}.`, `Use {60 g of the flour}.`])
  expect plan.pours.is_empty() and plan.problems.last()?.trouble == :other_units
}

test "an amount takes from the latest lot that it converts to" {
  lots = ["[1 cup rice, divided]", "[480 ml rice, divided]", "[100 g rice, divided]"]
  expect pours(plan_of(lots + ["[2 cups rice]", "[120 ml rice]"])) == ["1>3 1", "0>3 ½"]
}
