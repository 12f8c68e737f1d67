// Shares one thing out in random wordings, and checks each step against a cook who keeps count of
// what's in each dish.
import ../../amounts/amount { Amount, Family }
import ../../amounts/fraction { Fraction, sum }
import ../../cooking/plan { Plan, Role }
import ../../helpers/plans { pick, plan_of }
import ../../markup/mark { Kind }

type Count = Int where 1 <= it <= 4

type Servings = Int where 1 <= it <= 9

// A count of one is `step` of the unit, so that amounts in different units are alike in size.
table Unit    | words: Str | step: Int | family: Family {
  spoons      | "tsp"      | 1         | :teaspoons
  milliliters | "ml"       | 5         | :milliliters
  grams       | "g"        | 5         | :grams
  sticks      | "sticks"   | 1         | :count("stick")
  knobs       | "knobs"    | 1         | :count("knob")
}

data Measure { count: Count, unit: Unit, is_fixed: Bool }

type Act =
  | divide(Measure)
  | plain(Measure)
  | extra(Measure)
  | remaining(Measure)
  | part(Measure)
  | quarter
  | rest
  | all_but(Measure)
  | all_but_unmarked(Measure)
  | all_but_quarter
  | all_but_third_of_rest

// Each act's wordings all mean the same. # stands for the amount, ! for where "fixed" goes, and
// < and > for brackets or braces.
fn wordings(act: Act) -> List<Text> {
  match act {
    :divide(_) => ["<# butter!, divided>"]
    :plain(_) => [
      "<# butter!>",
      "<about # of Butter!>",
      "the <# butter!>",
      "[#!] of <butter>",
      "[#!] <butter>",
    ]
    :extra(_) => [
      "another <# butter!>",
      "<another # butter!>",
      "An extra <# butter!>",
      "<an extra # butter!>",
      "(a further <# butter!>)",
      "<A further # of butter!>",
      "another scant <# butter!>",
      "another [#!] of <butter>",
      "an additional <# butter!>",
      "<An additional # butter!>",
      "an additional [#!] of <butter>",
      "<# more butter!>",
      "<about # additional butter!>",
      "[#!] more <butter>",
      "[# more!] <butter>",
    ]
    :remaining(_) => [
      "the remaining <# butter!>",
      "remaining <# of butter!>",
      "the other <# butter!>",
    ]
    :part(_) => [
      "<# of the butter!>",
      "<the remaining # butter!>",
      "another <# of the butter!>",
      "<# more of the butter!>",
      "[# more!] of the <butter>",
      "[#!] of the <butter>",
      "[about #!] of <the butter>",
      "[#] of the melted <butter!>",
      "[#!] of the remaining <butter>",
      "the remaining [#!] of the <butter>",
    ]
    :quarter => ["a quarter of the <butter>", "<1/4 of the butter>", "[1/4] of the <butter>"]
    :rest => ["the remaining <butter>", "<the rest of the butter>"]
    :all_but(_) => [
      "all but <# of the butter!>",
      "<all but # of the butter!>",
      "All but <# butter!>",
      "<All but # butter!>",
      "<all but the last # of the butter!>",
      "all but [#!] of the <butter>",
      "[all but #!] of the <butter>",
      "all but about <# of the butter!>",
      "<all but about # of the remaining butter!>",
      "all but the last [#!] of the melted <butter>",
      "all but the remaining <# butter!>",
    ]
    :all_but_unmarked(_) => [
      "all but # of the <butter>",
      "all but the last # of <butter>",
      "all but about # of <the remaining butter>",
    ]
    :all_but_quarter => [
      "all but a quarter of the <butter>",
      "all but <a quarter of the butter>",
      "<all but 1/4 of the butter>",
      "all but [1/4] of the <butter>",
      "all but about 1/4 of the melted <butter>",
      "all but one quarter of <the butter>",
    ]
    :all_but_third_of_rest => [
      "all but a third of the remaining <butter>",
      "<all but 1/3 of the rest of the butter>",
    ]
  }
}

fn Act.measure(self) -> Measure? {
  match self {
    :divide(it) | :plain(it) | :extra(it) | :remaining(it) | :part(it) | :all_but(it) => it
    :all_but_unmarked(it) => Measure { ..it, is_fixed: true }
    else => none
  }
}

fn Act.leaves_measure(self) -> Bool { self is :all_but(_) | :all_but_unmarked(_) }

fn write(act: Act, choice: u8, kind: Kind = :ingredient) -> Text {
  words = pick(wordings(act), choice).replace("<", kind.opener).replace(">", kind.closer)
  measure = act.measure() else return words
  words
    .replace("#", "{measure.count * measure.unit.step} {measure.unit.words}")
    .replace("!", if measure.is_fixed { ", fixed" } else { "" })
}

data Dish { step: Int, whole: Amount, left: Fraction }

// The recipe is written for 4. Each step has one mark, and so one role.
data Cook {
  servings: Int,
  kind: Kind = :ingredient,
  // What each step did for 4, if this cook has read that through first.
  as_written: List<Role> = [],
  dishes: List<Dish> = [],
  bought: List<Amount> = [],
  roles: List<Role> = [],
}

fn Cook.amount(self, measure: Measure) -> Amount {
  written = measure.count * measure.unit.step
  size = Fraction(written * if measure.is_fixed { 4 } else { @servings }, 4)
  Amount { size, family: measure.unit.family }
}

// How many of the unit fill a cup. A mixture's weight is never known.
fn Cook.in_a_cup(self, family: Family) -> Int? {
  match family {
    :teaspoons => 48
    :milliliters => 240
    :grams if @kind == :ingredient => 227
    :count("stick") => 2
    else => none
  }
}

// The amount's size in the unit that the dish was measured in.
fn Cook.size_in(self, dish: Dish, amount: Amount) -> Fraction? {
  if amount.family == dish.whole.family { return amount.size }
  amount.size.times(Fraction(try @in_a_cup(dish.whole.family), try @in_a_cup(amount.family)))
}

fn Cook.follow(edit self, act: Act) {
  role = @act(act)
  @roles.push(role)
}

fn Cook.act(edit self, act: Act) -> Role {
  if act.measure() is some(measure) { return @act_by_measure(act, @amount(measure)) }
  dish = @dishes.last() else return :refused
  quarter = dish.whole.size.times(Fraction(1, 4))
  (last, left) = (@dishes.size - 1, dish.left)
  match act {
    :quarter => @spoon_out(last, quarter)
    :all_but_quarter => @spoon_down_to(last, quarter)
    :all_but_third_of_rest => @spoon_down_to(last, left.times(Fraction(1, 3)))
    else => @spoon_out(last, left)
  }
}

fn Cook.act_by_measure(edit self, act: Act, amount: Amount) -> Role {
  was_set_aside = @dishes.any(it => @size_in(it, amount) is not none)
  open = @dishes.find_last_where(it => @size_in(it, amount) is not none and not it.left.is_zero())
  is_new = match act {
    :divide(_) | :extra(_) => true
    :plain(_) => if @servings == 4 { open is none } else { @as_written[@roles.size] is :adds(_) }
    :remaining(_) => not was_set_aside
    else => false
  }

  if is_new {
    @bought.push(amount)
    if act is not :divide(_) { return :adds(amount) }
    @dishes.push(Dish { step: @roles.size + 1, whole: amount, left: amount.size })
    return :sets_aside(amount)
  }

  index = open else return :refused
  size = @size_in(@dishes[index], amount) else panic("an open dish suits the amount")
  if act.leaves_measure() { return @spoon_down_to(index, size) }
  if @spoon_out(index, size) is :takes(share, _) { :takes(share, amount) } else { :refused }
}

fn Cook.spoon_down_to(edit self, index: Int, size: Fraction) -> Role {
  above = @dishes[index].left.minus(size) else return :refused
  @spoon_out(index, above)
}

fn Cook.spoon_out(edit self, index: Int, size: Fraction) -> Role {
  edit dish = @dishes[index]
  if size.is_zero() { return :refused }
  dish.left = dish.left.minus(size) else return :refused
  :takes(size.over(dish.whole.size) else panic("a dish starts with some"), Amount {
    ..dish.whole,
    size,
  })
}

// The list, the clicked steps, the underlining and the diagram's pours all have to agree.
fn Cook.expect_same(self, plan: Plan) {
  expect plan.events.filter(it => it.subject.key == "butter").map(it => it.role) == @roles
  listed = plan.ingredients.filter(it => it.key == "butter").flat_map(it => it.totals)
  for unit in Unit.all { expect total(listed, unit) == total(@bought, unit) }

  for index, role in @roles {
    is_left_over = @dishes.any(it => it.step == index + 1 and not it.left.is_zero())
    problems = plan.problems.filter(it => it.step == index + 1)
    expect problems.any(it => it.is_error()) == (role == :refused)
    expect problems.any(it => it.trouble is :unused(_)) == is_left_over
  }

  for index, dish in @dishes {
    poured = sum(plan.pours.filter(it => it.supply == index).map(it => it.share))
    expect poured.times(dish.whole.size).plus(dish.left) == dish.whole.size
  }
}

fn total(amounts: [Amount], unit: Unit) -> Fraction {
  sum(amounts.filter(it => it.family == unit.family).map(it => it.size))
}

fn expect_ingredient_counted(acts: [(Act, u8)], servings: Servings) {
  var reader = Cook { servings: 4 }
  for (act, _) in acts { reader.follow(act) }

  var cook = Cook { servings, as_written: reader.roles }, text = "Start with [salt]. "
  for (act, choice) in acts {
    text.add("Use {write(act, choice)}.\n")
    cook.follow(act)
  }

  cook.expect_same(plan_of([text], servings, 4))
}

test "an ingredient is counted as a cook would count it" (
  acts: List<(Act, u8)>,
  servings: Servings,
) {
  // Until some is set aside, the wordings of "all but" differ, as all_but.tests shows.
  start = acts.find_where(((act, _)) => act is :divide(_)) else acts.size
  marked = acts[..start].filter(((act, _)) => not act.leaves_measure())
  expect_ingredient_counted(marked + acts[start..], servings)
}

test "so is one that the first step sets aside" (acts: List<(Act, u8)>, servings: Servings) {
  first: List<(Act, u8)> = [(:divide(Measure { count: 4, unit: :spoons, is_fixed: false }), 0)]
  expect_ingredient_counted(first + acts, servings)
}

test "so is a mixture, of which every amount is a part" (
  made: Measure,
  acts: List<(Act, u8)>,
  servings: Servings,
) {
  var cook = Cook { servings, kind: :mixture }
  var text = "Churn [cream] to {write(:plain(made), 0, kind: :mixture)}.\n"
  cook.follow(:divide(made))
  cook.bought.clear()  // A mixture is made, and never listed.
  for (act, choice) in acts {
    text.add("Use {write(act, choice, kind: :mixture)}.\n")
    cook.follow(
      if act.measure() is some(measure) and not act.leaves_measure() { :part(measure) } else { act }
    )
  }

  cook.expect_same(plan_of([text], servings, 4))
}

test "butter that's measured out once is listed once, and the steps never get more than that" (
  acts: List<(Act, u8)>,
  servings: Servings,
) {
  // The plain amounts go first, and there's plenty for them, so that none asks for new butter.
  in_spoons = acts.filter(((act, _)) => act.measure()?.unit is none | some(:spoons | :milliliters))
  sharing = in_spoons
    .filter(((act, _)) => act is not (:divide(_) | :extra(_)))
    .sorted_by(((act, _)) => act is not :plain(_))
  written = 4 + 16 * sharing.count(((act, _)) => act is :plain(_))
  later = sharing.map(((act, choice)) => "Use {write(act, choice)}.").join("\n")
  plan = plan_of(["Melt [{written} tsp butter, divided].\n{later}"], servings, 4)

  whole = Amount { size: Fraction(written * servings, 4), family: :teaspoons }
  expect plan.ingredients.flat_map(line => line.totals) == [whole]
  taken = plan.events.filter_map(it => if it.role is :takes(_, amount) { amount } else { none })
  poured = total(taken, :spoons).plus(total(taken, :milliliters).times(Fraction(1, 5)))
  expect poured.is_at_most(whole.size)
}
