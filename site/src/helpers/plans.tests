// What the tests of plans share: following a recipe with no page, and reading the plan back.
import ../amounts/amount { Amount }
import ../amounts/fraction { Fraction }
import ../amounts/measures
import ../amounts/numerals { write_number }
import ../cooking/kitchen { follow }
import ../cooking/plan { Plan }
import ../cooking/scaling { scaled_piece }
import ../markup/pieces { read_pieces }
import ../markup/recipe { read_recipe }

pub fn plan_of(steps: [Str], top: Int = 1, bottom: Int = 1) -> Plan {
  follow(read_recipe(steps.join("\n")), Fraction(top, bottom))
}

pub fn doubled(steps: [Str]) -> Plan { plan_of(steps, 2) }

pub fn tripled(text: Str) -> Plan { plan_of([text], 3) }

// Turns a generated number into one of the wordings.
pub fn pick(choices: [Text], number: u8) -> Text { choices[number % choices.size] }

pub fn lines(plan: Plan) -> List<(Text, List<Amount>)> {
  plan.ingredients.map(line => (line.key, line.totals))
}

pub fn list(plan: Plan) -> List<Text> {
  plan.ingredients.map(
    line => "{line.key}: {line.totals.map(total => measures.practical(total).label()).join(", ")}"
  )
}

pub fn pours(plan: Plan) -> List<Text> {
  plan.pours.map(pour => "{pour.from}>{pour.to} {write_number(pour.share)}")
}

pub fn messages(plan: Plan) -> List<Text> {
  plan.problems.map(problem => "{problem.step}: {problem.message()}")
}

// Returns the marks that change when the recipe is tripled.
pub fn changed(step: Str) -> List<Text> {
  read_pieces(step, 0).filter(it => scaled_piece(it, Fraction(3)) != it).map(it => it.source)
}

// The mark has to be listed, and not refused.
pub fn is_warned_of(mark: Str) -> Bool {
  plan = tripled(mark)
  expect plan.ingredients.size == 1 and not plan.problems.any(problem => problem.is_error())
  not plan.problems.is_empty()
}
