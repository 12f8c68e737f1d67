// Puts a step that only cools something, or puts it by, among the steps that use it. That step
// must make no difference to what the others get.
import test_tabs
import ../../amounts/amount { Amount }
import ../../amounts/fraction { Fraction }
import ../../cooking/plan { Plan, Role }
import ../../helpers/first_steps { simmer_stock, whisk_sauce }
import ../../helpers/pages { ingredients, open_with, problems, steps, underlined, uses }
import ../../helpers/plans { doubled, pick, plan_of, pours }

test "chilling a mixture or adding to it doesn't use it up" {
  plan = plan_of([
    whisk_sauce,
    `Chill the {sauce}.`,
    `Stir [dill] into the {sauce}.`,
    `Serve the {sauce}.`,
  ])
  expect pours(plan) == ["0>1 1"] and plan.problems.is_empty()
  expect plan.bowls[0].steps == [1, 2, 3] and plan.bowls[0].additions.size == 2
}

// # stands for the thing, with its article.
const put_by: List<Text> = [
  "Chill #.",
  "Cool # slightly.",
  "Let # cool.",
  "Sift #.",
  "Allow # to cool for 10 minutes.",
  "Refrigerate # until it is firm and cold.",
  "Set # aside.",
  "Set aside #.",
  "Put # in the fridge.",
  "Cover # with foil, and chill.",
  "Rest # for an hour, stirring it now and then.",
  "Keep # warm.",
  "Meanwhile, freeze #.",
  "Heat the oven while # cools.",
  "Once # has cooled, heat the oven.",
  "Let # cool over ice.",
  "Let # stand in a warm place.",
  "Take # off the heat, and let it cool.",
  "Transfer # to the fridge.",
  "Chill #, and stir it now and then.",
  "Chill #, and keep it covered until ready to serve.",
]

const articles: List<Text> = ["the ", "the melted ", "the remaining ", "the rest of the "]

const later_uses: List<Text> = [
  "Toss [4 apples] with [2 tbsp butter].", "Top with [6 tbsp butter].", "Add half the [butter].",
  "Add the remaining [butter].", "Fry [1 egg] in the [butter].", "Add another [1 tbsp butter].",
]

// The list, what each step gets, and what the cook is told.
fn outcome(plan: Plan) -> (List<List<Amount>>, List<Role>, List<Text>) {
  (
    plan.ingredients.map(line => line.totals),
    plan.events.map(event => event.role).filter(role => role != :mentions),
    plan.problems.map(problem => problem.message()),
  )
}

const melt = "Melt [1/2 cup butter, divided]."

test "putting an ingredient by changes nothing, wherever that's done" (
  wording: u8,
  article: u8,
  is_part_used: Bool,
  later: List<u8>,
  shares_step: Bool,
) {
  before = if is_part_used { "{melt}\nStir [oats] with [1 tbsp butter]." } else { melt }
  after = later.map(number => pick(later_uses, number)).join("\n")
  step = pick(put_by, wording).replace("#", "{pick(articles, article)}[butter]")
  gap = if shares_step { " " } else { "\n" }

  // "Meanwhile" gives the rest of its step a bowl of its own.
  opening = if step.starts_with("Meanwhile") { "Meanwhile, wait.{gap}" } else { "" }
  expect outcome(doubled([before, "{step}{gap}{after}"]))
    == outcome(doubled([before, "{opening}{after}"]))
}

test "it takes none if it's named again, whatever else its step says" {
  step = each(
    "Sift the [butter] into a bowl.",
    "Sift the [butter] with [salt].",
    "Pour the [butter] into a bowl to cool.",
    "Let the [butter] cool, then pour it into a jug.",
    "Let the [butter] cool while you slice [4 apples].",
    "Chill the [oil] and the [butter].",
    "Chill [1 cup water] and the [butter].",
  )
  plan = doubled([melt, step, "Add [2 tbsp butter].", "Add [6 tbsp butter]."])
  expect plan.pours.map(pour => pour.share) == [Fraction(1, 4), Fraction(3, 4)]
  expect plan.problems.is_empty()
}

test "a step that goes on to use the last of it still takes that" {
  step = each(
    "Sift the remaining [flour] over the top.",
    "Sift the [flour] into the bowl.",
    "Sift in the [flour].",
    "Sift the [flour] and [1 tsp salt].",
    "Sift [1 tsp salt] and the [flour].",
    "Sift the [flour], and fold it in.",
    "Pour the [flour] over the top, and chill.",
    "Let the [flour] cool, then gently stir into the eggs.",
    "Sift the [flour] over the top.\nDust with another [1 tsp flour].",
  )
  plan = doubled(["[2 cups flour, divided]", "Beat [2 eggs] with half the [flour].", step])
  expect plan.pours.size == 2 and plan.problems.is_empty()
}

test "so does one that puts it into a mixture, or asks for a part of it" {
  step = each(
    `Sift the [flour] into the {batter}.`,
    `Sift the [flour] with [salt] for the {dust}.`,
    "Sift half the [flour].",
    "Sift [1 cup flour].",
  )
  plan = doubled(["[2 cups flour, divided]", `[2 eggs] {batter}`, step, "Add [1 tbsp flour]."])
  expect plan.events.any(
    it => it.step == 3 and it.subject.key == "flour" and it.role is :takes(_, _)
  )
}

const make_both = "Mix [flour] for the \{dough}.\nWhisk [1 egg] for the \{glaze}."

fn never_used(plan: Plan) -> List<Text> {
  plan.problems.filter(problem => problem.trouble is :unused(_)).map(problem => problem.name)
}

test "a mixture that's only put by is never used, while something else is the dish" (
  wordings: List<(u8, u8)>,
  is_part_used: Bool,
  shares_step: Bool,
) {
  names = articles + ["the lemon "]
  kept = wordings.map(
    ((wording, name)) => pick(put_by, wording).replace("#", "{pick(names, name)}\{glaze}")
  )
  made = if is_part_used { "{make_both}\nToss [nuts] in half the \{glaze}." } else { make_both }
  for (before, after) in [
    ("", `Bake the {dough}.`),
    ("", `Sprinkle the {dough} with [sugar] on top.`),
    ("", `Roll out the {dough}, and bake.`),
    ("", `Grease a pan, and press in the {dough}.`),
    ("", "Slice [4 apples] for the \{filling}.\nBake the \{dough} with the \{filling}."),
    ("", "For the \{filling}, slice [4 apples].\nBake the \{dough} with the \{filling}."),
    (`Bake the {dough}.`, "Top with [sugar]."),
    (`Bake the {dough}.`, ""),
  ] {
    gap = if shares_step and not kept.any(step => step.starts_with("Meanwhile")) {
      " "
    } else {
      "\n"
    }

    expect never_used(doubled([made, before, kept.join(gap), after])) == ["glaze"]
  }
}

test "a mixture that's put by last is the dish, and can still be finished" (wording: u8) {
  for after in [
    "",
    "Serve cold.",
    "Top with [berries].",
    "Just before serving, dust it with [cocoa].",
    "Gently stir in [1 cup milk].",
    "Scatter [berries] on top.",
    "Heat the oven. Dust the top with [sugar].",
    "Chill a bowl. Whip for 5 minutes, to make the \{ice}.\nServe the \{ice}.",
  ] {
    step = pick(put_by.filter(it => not it.contains("oven")), wording).replace("#", `the {mousse}`)
    plan = doubled([`Whisk [cream] for the {mousse}.`, step, after])
    expect plan.problems.is_empty() and plan.dish is not none
  }
}

test "so is one that the title names" {
  steps = [`Whisk [cream] for the {mousse}.`, `Chill the {mousse}.`, "Hull [berries]."]
  expect never_used(doubled(steps)) == ["mousse"]
  expect doubled(["# Lemon mousse", steps.join("\n")]).problems.is_empty()
}

test "but not one that's put by after the title's dish is made" {
  steps = ["# Custard", `[4 eggs] {yolks} {whites}`, `Cook the {yolks} to a {custard}.`]
  expect never_used(doubled(steps + [`Set the {whites} aside.`])) == ["whites"]
}

test "a step that goes on to use a mixture takes it" {
  step = each(
    `Let the {glaze} cool, then drizzle it over the top.`,
    `Chill the {glaze}, and spread on the loaf.`,
    `Pour the {glaze} over the loaf, and chill.`,
    `Let the {glaze} run over the loaf.`,
    `Top with cool {glaze}.`,
    `Cover the loaf with the {glaze}.`,
    `Pour the {glaze} over the loaf, and chill until the {glaze} sets.`,
  )
  expect doubled([make_both, `Bake the {dough}.`, step]).problems.is_empty()
}

test "so does one that goes on to add to it" {
  step = each(
    `Let the {dough} cool, then spread the {glaze} over it.`,
    `Let the {dough} cool, then add the {glaze}.`,
    `Cool the {dough}, and cover with the {glaze}.`,
    `Cool the {dough}. Frost it with the {glaze}.`,
    "Let the \{dough} cook.\nAdd the \{glaze}.",
  )
  expect doubled([make_both, step]).problems.is_empty()
}

test "two mixtures that are chilled together stay apart" {
  chill = each(`Chill the {dough} and the {glaze}.`, `Set aside the {glaze} and {dough}.`)
  expect doubled([make_both, chill, `Top the {dough} with the {glaze}.`]).problems.is_empty()
  expect never_used(doubled([make_both, chill, `Bake the {dough}.`])) == ["glaze"]
}

const melt_for_four = "Serves 4\nMelt [1/2 cup butter, divided]."

const cool = "Let the [butter] cool."

const toss = "Toss [4 apples] with [2 tbsp butter]."

test "cooling the butter doesn't double it" with test_tabs {
  tab = open_with([
    melt_for_four,
    each(cool, "Chill the [butter]."),
    toss,
    "Top with [6 tbsp butter].",
  ])
  expect ingredients(tab) == ["½ cup butter", "4 apples"] and underlined(tab).is_empty()
  tab.type("Yield", "8")
  expect ingredients(tab) == ["1 cup butter", "8 apples"] and underlined(tab).is_empty()
}

test "cooled butter can still be shared out" with test_tabs {
  tab = open_with([
    melt_for_four,
    cool,
    "Toss [4 apples] with half the [butter].",
    "Top with the remaining [butter].",
  ])
  expect steps(tab)[2..]
    == ["Toss 4 apples with half the butter (¼ cup).", "Top with the remaining butter (¼ cup)."]
  expect underlined(tab).is_empty()
}

test "cooled butter can still be left over" with test_tabs {
  tab = open_with([melt_for_four, cool, toss])
  expect ingredients(tab) == ["½ cup butter", "4 apples"]
  expect problems(tab) == ["Step 1: ¾ of the butter is never used."]
}

test "sifting the sugar doesn't double it" with test_tabs {
  tab = open_with([
    "Serves 4",
    "Weigh [300 g sugar, divided].",
    "Sift the [sugar].",
    "Beat [2 eggs] with [100 g sugar].",
    "Top with [200 g sugar].",
  ])
  expect ingredients(tab) == ["300 g sugar", "2 eggs"] and underlined(tab).is_empty()
}

const dough_and_glaze =
  "Serves 4\nMix [1 cup flour] for the \{dough}.\nWhisk [1 egg] for the \{glaze}."

test "a glaze that's only chilled is underlined until it's used" with test_tabs {
  forgotten = "{dough_and_glaze}\nChill the \{glaze}.\nBake the \{dough}."
  tab = open_with([forgotten])
  expect underlined(tab) == ["the glaze"]
  expect problems(tab) == ["Step 2: No later step uses the glaze."]
  tab.type("Recipe", "{forgotten}\nBrush with the \{glaze}.")
  expect underlined(tab).is_empty() and problems(tab).is_empty()
}

test "so are whites that are only set aside" with test_tabs {
  tab = open_with([
    "Serves 4",
    `Separate [4 eggs] into {yolks} and {whites}.`,
    `Set the {whites} aside.`,
    `Whisk the {yolks} with [1 cup milk].`,
  ])
  expect underlined(tab) == ["whites"]
}

test "a mousse that's chilled last is the dish" with test_tabs {
  tab = open_with(["Serves 4", `Whisk [2 cups cream] for the {mousse}.`, `Chill the {mousse}.`])
  expect underlined(tab).is_empty() and problems(tab).is_empty()
}

test "warming, seasoning or covering a sauce leaves it for later steps" with test_tabs {
  tab = open_with([
    simmer_stock,
    each(
      `Warm the {sauce}.`,
      `Season the {sauce} with [1 tsp salt].`,
      `Cover the {sauce}, and chill.`,
    ),
    `Toss [1 lb pasta] with half the {sauce}.`,
    `Top with the remaining {sauce}.`,
  ])
  tab.click("2 cups sauce")
  expect uses(tab)[1..]
    == ["Step 2 mentions it", "Step 3 takes ½ of that (1 cup)", "Step 4 takes ½ of that (1 cup)"]
  expect problems(tab).is_empty()
}

test "a share that's chilled is still taken" with test_tabs {
  tab = open_with([
    melt_for_four,
    "Chill half the [butter].",
    "Toss [4 apples] with the remaining [butter].",
  ])
  tab.type("Yield", "8")
  tab.click("1 cup butter")
  expect uses(tab)[1..] == ["Step 2 takes ½ of that (½ cup)", "Step 3 takes ½ of that (½ cup)"]
  expect problems(tab).is_empty()
}

test "the remaining butter is only mentioned if it's chilled, and taken if it's added"
    with test_tabs {
  tab = open_with([melt_for_four, toss, "Chill the remaining [butter]."])
  tab.click("½ cup butter")
  expect uses(tab)[2] == "Step 3 mentions it"
  expect problems(tab) == ["Step 1: ¾ of the butter is never used."]

  tab.type("Recipe", "{melt_for_four}\n{toss}\nAdd the remaining [butter].")
  expect steps(tab)[2] == "Add the remaining butter (¼ cup + 2 tbsp)." and problems(tab).is_empty()
}
