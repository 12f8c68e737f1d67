// Follows recipes that are put together at random, and checks each against a plain count.
import ../amounts/fraction { Fraction, sum }
import ../cooking/ingredients { Use }
import ../cooking/plan { Plan }
import ../helpers/plans { plan_of }

type Food = flour | milk
type Mixture = sauce | dough
type Twelfths = Int where 1 <= it <= 30
type Servings = Int where 1 <= it <= 9

table Lead      | words: Str {
  bare          | ""
  the           | "the "
  half          | "half the "
  rest          | "the remaining "
  third_of_rest | "a third of the remaining "
  all_but       | "all but a third of the "
  measure       | "[1/4 cup] of the "
  into          | "into the "
  chill         | "chill the "
  sift_rest     | "sift the remaining "
  unclear       | "half the warm, thick "
}

type Phrase =
  | add(Food, Twelfths, is_fixed: Bool, is_divided: Bool)
  | food(Lead, Food)
  | mixture(Lead, Mixture)
  | next_step
  | meanwhile

fn write(phrase: Phrase, adding: Str) -> Text {
  match phrase {
    :add(food, twelfths, is_fixed, is_divided) => {
      notes = "{if is_fixed { ", fixed" } else { "" }}{if is_divided { ", divided" } else { "" }}"
      "{adding} [{twelfths}/12 cup {food.name}{notes}] "
    }
    :food(lead, food) => "and {lead.words}[{food.name}] "
    :mixture(lead, mixture) => "and {lead.words}\{{mixture.name}} "
    :next_step => "\n"
    :meanwhile => "\nMeanwhile "
  }
}

fn cooked(phrases: [Phrase], servings: Int = 4, adding: Str = "add") -> Plan {
  plan_of([phrases.map(phrase => write(phrase, adding)).join("")], servings, 4)
}

// A twelfth of a cup is 4 teaspoons, and the recipe is for 4, so that's a teaspoon a serving.
fn teaspoons(phrase: Phrase, food: Food, servings: Int) -> Int {
  match phrase {
    :add(added, twelfths, is_fixed, _) if added == food => twelfths
      * if is_fixed { 4 } else { servings }
    else => 0
  }
}

test "the list adds up every new use" (phrases: List<Phrase>, servings: Servings) {
  plan = cooked(phrases, servings, adding: "add another")
  for food in Food.all {
    listed = plan.ingredients.filter(line => line.key == food.name).flat_map(line => line.totals)
    expected = phrases.sum(phrase => teaspoons(phrase, food, servings))
    expect sum(listed.map(total => total.size)) == Fraction(expected)
  }
}

test "no more is poured than was made" (phrases: List<Phrase>, servings: Servings, is_extra: Bool) {
  plan = cooked(phrases, servings, adding: if is_extra { "add another" } else { "add" })
  for index, supply in plan.supplies {
    poured = sum(plan.pours.filter(pour => pour.supply == index).map(pour => pour.share))
    expect poured.is_at_most(Fraction(1))
    is_underlined = plan.problems.any(problem => problem.at == supply.at)
    expect is_underlined == not poured.is_one()
  }
}

test "bowls never pour in a circle, and none goes missing" (phrases: List<Phrase>) {
  plan = cooked(phrases)
  for index, pour in plan.pours {
    expect plan.pours[index..].all(later => later.to != pour.from)
  }

  for index, bowl in plan.bowls {
    is_kept = plan.dish == index or plan.supplies.any(supply => supply.bowl == index)
    is_poured = plan.pours.any(pour => pour.from == index)
    expect is_kept or is_poured or plan.problems.any(problem => problem.at == bowl.at)
  }
}

// The marks that add to the list, and what the list calls fixed.
fn new_and_fixed(plan: Plan) -> (List<Int>, List<Use>) {
  new = plan.events.filter(it => it.role is :adds(some(_)) | :sets_aside(some(_))).map(it => it.at)
  (new, plan.ingredients.flat_map(line => line.uses).filter(use => use.is_fixed))
}

test "no yield changes which amounts are new, or the list's fixed ones" (
  phrases: List<Phrase>,
  servings: Servings,
) {
  expect new_and_fixed(cooked(phrases, servings)) == new_and_fixed(cooked(phrases))
}
