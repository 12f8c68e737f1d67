// Where "fixed" and "divided" count in a mark.
import ../amounts/amount { Amount }
import ../amounts/fraction { Fraction }
import ../helpers/plans { lines, list, plan_of, tripled }

type Note = fixed | divided | melted

test "“fixed” and “divided” count among any notes, and leave the name alone" (
  flag: Note,
  before: Note?,
  after: Note?,
) {
  notes = [before, some(flag), after].filter_map(note => note)
  (is_fixed, is_divided) = (notes.has(:fixed), notes.has(:divided))
  if not is_fixed and not is_divided { return }

  total = Amount { size: Fraction(if is_fixed { 50 } else { 150 }), family: :grams }
  for frame in [", #", "; #", " (#)", "(#).", ", #.", ", # as below"] {
    for joiner in [", ", "; ", " and "] {
      plan = tripled("[50 g butter{frame.replace("#", notes.map(it => it.name).join(joiner))}]")
      expect lines(plan) == [("butter", [total])] and plan.supplies.is_empty() != is_divided
    }
  }
}

expect tripled("[1 pear, divided in two] [1 cauliflower, divided into florets]").supplies.is_empty()

expect tripled("[1 can (14 oz, drained) beans] [1 can (14 oz, whole) plums]").ingredients.size == 2

test "divided butter is listed once, among other notes too" {
  notes = each(", divided use", " (melted, divided)", "; divided")
  plan = plan_of(["Melt [1 cup butter{notes}].", "[1/2 cup butter] [1/2 cup butter]"])
  expect list(plan) == ["butter: 1 cup"] and plan.problems.is_empty()
}
