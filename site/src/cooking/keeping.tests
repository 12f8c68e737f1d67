// Puts a step that only cools something, or puts it by, among the steps that use it. That step
// must make no difference to what the others get.
import ../amounts/amount { Amount }
import ../amounts/fraction { Fraction }
import ../markup/recipe { read_recipe }
import ./kitchen { follow }
import ./plan { Plan, Role }

// # stands for the thing, with its article.
const put_by: List<Text> = [
  "Chill #.",
  "Cool # slightly.",
  "Let # cool.",
  "Sift #.",
  "Allow # to cool for 10 minutes.",
  "Refrigerate # until it is firm and cold.",
  "Set # aside.",
  "Set aside #.",
  "Put # in the fridge.",
  "Cover # with foil, and chill.",
  "Rest # for an hour, stirring it now and then.",
  "Keep # warm.",
  "Meanwhile, freeze #.",
  "Heat the oven while # cools.",
  "Once # has cooled, heat the oven.",
  "Let # cool over ice.",
  "Take # off the heat, and let it cool.",
  "Transfer # to the fridge.",
  "Chill #, and keep it covered until ready to serve.",
]

const articles: List<Text> = ["the ", "the melted ", "the remaining ", "the rest of the "]

const uses: List<Text> = [
  "Toss [4 apples] with [2 tbsp butter].", "Top with [6 tbsp butter].", "Add half the [butter].",
  "Add the remaining [butter].", "Fry [1 egg] in the [butter].", "Add another [1 tbsp butter].",
]

fn pick(choices: [Text], number: u8) -> Text { choices[number % choices.size] }

fn doubled(steps: [Str]) -> Plan { follow(read_recipe(steps.join("\n")), Fraction(2)) }

// The list, what each step gets, and what the cook is told.
fn outcome(plan: Plan) -> (List<List<Amount>>, List<Role>, List<Text>) {
  (
    plan.ingredients.map(line => line.totals),
    plan.events.map(event => event.role).filter(role => role != :mentions),
    plan.problems.map(problem => problem.message()),
  )
}

const melt = "Melt [1/2 cup butter, divided]."

test "putting an ingredient by changes nothing, wherever that's done" (
  wording: u8,
  article: u8,
  is_part_used: Bool,
  later: List<u8>,
  shares_step: Bool,
) {
  before = if is_part_used { "{melt}\nStir [oats] with [1 tbsp butter]." } else { melt }
  after = later.map(number => pick(uses, number)).join("\n")
  step = pick(put_by, wording).replace("#", "{pick(articles, article)}[butter]")
  gap = if shares_step { " " } else { "\n" }

  // "Meanwhile" gives the rest of its step a bowl of its own.
  opening = if step.starts_with("Meanwhile") { "Meanwhile, wait.{gap}" } else { "" }
  expect outcome(doubled([before, "{step}{gap}{after}"]))
    == outcome(doubled([before, "{opening}{after}"]))
}

test "it takes none if it's named again, whatever else its step says" {
  step = each(
    "Sift the [butter] into a bowl.",
    "Sift the [butter] with [salt].",
    "Pour the [butter] into a bowl to cool.",
    "Let the [butter] cool, then pour it into a jug.",
    "Let the [butter] cool while you slice [4 apples].",
    "Chill the [oil] and the [butter].",
    "Chill [1 cup water] and the [butter].",
  )
  plan = doubled([melt, step, "Add [2 tbsp butter].", "Add [6 tbsp butter]."])
  expect plan.pours.map(pour => pour.share) == [Fraction(1, 4), Fraction(3, 4)]
  expect plan.problems.is_empty()
}

test "a step that goes on to use the last of it still takes that" {
  step = each(
    "Sift the remaining [flour] over the top.",
    "Sift the [flour] into the bowl.",
    "Sift in the [flour].",
    "Sift the [flour] and [1 tsp salt].",
    "Sift [1 tsp salt] and the [flour].",
    "Sift the [flour], and fold it in.",
    "Pour the [flour] over the top, and chill.",
    "Let the [flour] cool, then gently stir into the eggs.",
    "Sift the [flour] over the top.\nDust with another [1 tsp flour].",
  )
  plan = doubled(["[2 cups flour, divided]", "Beat [2 eggs] with half the [flour].", step])
  expect plan.pours.size == 2 and plan.problems.is_empty()
}

test "so does one that puts it into a mixture, or asks for a part of it" {
  step = each(
    `Sift the [flour] into the {batter}.`,
    `Sift the [flour] with [salt] for the {dust}.`,
    "Sift half the [flour].",
    "Sift [1 cup flour].",
  )
  plan = doubled(["[2 cups flour, divided]", `[2 eggs] {batter}`, step, "Add [1 tbsp flour]."])
  expect plan.events.any(
    it => it.step == 3 and it.subject.key == "flour" and it.role is :takes(_, _)
  )
}
