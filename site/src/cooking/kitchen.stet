// Follows the steps as a cook would. Each step carries on in the bowl that's in hand, until a step
// names what's in it. That sets the bowl aside, for later steps to take from.
import ../amounts/amount { Amount }
import ../amounts/exact { Ratio }
import ../amounts/fraction { Fraction, exact_sum }
import ../markup/loose_measures
import ../markup/recipe { Recipe, Step }
import ./audit
import ./calls { Call, calls_of }
import ./cues
import ./ingredients { Ingredient, Use }
import ./keeping { keepings_in }
import ./plan { Bowl, Event, Plan, Pour, Role, Subject, Supply }
import ./problems { Problem, Trouble }
import ./taking_none { Reason }
import ./warnings
import ./weights { Weights, weights_in }

part proofs/kitchen

type Kitchen {
  weights: Weights,
  plan: Plan = Plan {},
  uses: List<Use> = [],
  in_hand: Int? = none,
  // Bowls with no name that were put down for a moment. The last is the next to be picked up.
  waiting: List<Int> = [],
  // The names that this step gives its bowl. There are two in "separate into yolks and whites".
  namings: List<Call> = [],
}

pub fn follow(recipe: Recipe, factor: Fraction) -> Plan {
  // Every mark is reported, and the list adds up just those that are reported as uses.
  spec marks = recipe.steps.flat_map(step => audit.named_marks(step.pieces))
  claim if keepings_in(recipe) returns keepings {
    audit.answers(result.events, marks, factor, keepings)
  }

  claim audit.lists(result.ingredients, audit.uses_in(result.events))

  // The diagram and the steps show just what the accounts allowed.
  claim audit.pours_match_accounts(result.pours, result.supplies)
  claim audit.no_pour_escapes(result.pours, result.supplies)
  claim audit.pours_match_events(result.pours, result.events)

  // The cook is told of each refusal, and of whatever is left over.
  claim audit.explains_refusals(result.problems, result.events)
  claim audit.reports_leftovers(result)

  // No more of anything is poured than was made.
  claim every index in 0..result.supplies.size {
    exact.at_most(exact_sum(audit.shares_poured(result.pours, index)), exact.whole(1))
  }

  // Whether an amount is new is settled at the written yield.
  claim if follow_steps(recipe, Fraction(1), []) returns written {
    audit.have_same_sources(result.events, written.plan.events, marks)
  }

  // The two claims that depend on another call always apply.
  claim keepings_in(recipe) returns _ and follow_steps(recipe, Fraction(1), []) returns _

  var kitchen = follow_steps(recipe, Fraction(1), [])
  if factor != Fraction(1) { kitchen = follow_steps(recipe, factor, kitchen.plan.events) }

  // Where a mark has two problems, the one with its wording is told first.
  worded = warnings.problems_in(recipe, kitchen.weights, kitchen.plan.events)
  kitchen.plan.problems = worded + kitchen.plan.problems
  kitchen.finish(recipe.title else "")
  kitchen.plan
}

// `as_written` has what each mark did at the written yield, or is empty while that's found out.
fn follow_steps(recipe: Recipe, factor: Fraction, as_written: [Event]) -> Kitchen {
  spec marks = recipe.steps.flat_map(step => audit.named_marks(step.pieces))
  claim result.is_in_order() and keepings_in(recipe) returns _
  claim audit.have_same_sources(result.plan.events, as_written, marks)
  claim if keepings_in(recipe) returns keepings {
    audit.answers(result.plan.events, marks, factor, keepings)
  }

  var kitchen = Kitchen { weights: weights_in(recipe) }
  keepings = keepings_in(recipe)
  called = calls_of(recipe.steps, factor, keepings)
  for index, step in recipe.steps {
    // Each step leaves the kitchen as the next one needs it.
    invariant kitchen.is_in_order() and kitchen.holds_no_supply()
    invariant audit.answers(
      kitchen.plan.events,
      recipe.steps[..index].flat_map(it => audit.named_marks(it.pieces)),
      factor,
      keepings,
    )
    invariant audit.have_same_sources(
      kitchen.plan.events,
      as_written,
      recipe.steps[..index].flat_map(it => audit.named_marks(it.pieces)),
    )

    kitchen.follow_step(step, called[index], as_written)
  }

  kitchen
}

// No yield changes whether an amount is new or comes from what's set aside.
pub proof fn yield_keeps_sources(recipe: Recipe, factor: Fraction) {
  spec marks = recipe.steps.flat_map(step => audit.named_marks(step.pieces))
  claim if follow(recipe, Fraction(1)) returns written {
    if follow(recipe, factor) returns scaled {
      audit.have_same_sources(scaled.events, written.events, marks)
    }
  }
}

fn Kitchen.follow_step(edit self, step: Step, called: [Call], as_written: [Event]) {
  proved require @is_in_order(), @holds_no_supply()
  claim @is_in_order()
    and @holds_no_supply()
    and @has_answered(called, old @plan.events, as_written)

  tended = taking_none.tended_supply(called, @plan)
  if tended is not none or (cues.starts_fresh_bowl(step) and not called.is_empty()) {
    @turn_to(tended)
  }

  is_shared = @in_hand is none and cues.prepares_to_share(called, @plan)
  for index, call in called {
    invariant @is_in_order() and @has_answered(called[..index], old @plan.events, as_written)

    // A supply's bowl is only in hand while it's tended, so it's never left waiting.
    invariant tended is not none or @holds_no_supply()

    @follow_mark(call, tended?.subject, is_shared, as_written)
  }

  if @in_hand is some(bowl) { @note_step(bowl, step.number) }
  @name_the_bowl()
  if @in_hand is none or tended is not none { @in_hand = @waiting.pop() }
}

// Puts down the bowl that's in hand, for the tended supply's or else a fresh one.
fn Kitchen.turn_to(edit self, tended: Supply?) {
  proved require @is_in_order(), @holds_no_supply()
  proved require if tended is some(supply) { @plan.supplies.has(supply) }
  claim @is_in_order() and @in_hand == tended?.bowl

  if @in_hand is some(bowl) { @waiting.push(bowl) }
  @in_hand = tended?.bowl
}

fn Kitchen.follow_mark(
  edit self,
  call: Call,
  tended: Subject?,
  is_shared: Bool,
  as_written: [Event],
) {
  proved require @is_in_order(), call.subject != tended or call.is_bare()
  claim @is_in_order() and @has_answered([call], old @plan.events, as_written)
  claim if (old self).holds_no_supply() { @holds_no_supply() }

  settled = call.settled_by(as_written.get(@plan.events.size))
  role = @follow_call(call, tended, is_shared, settled) catch trouble {
    @plan.problems.push(call.problem(trouble))
    Role.refused
  }

  event = call.event(role, @plan.last_poured())
  @plan.events.push(event)
}

fn Kitchen.follow_call(
  edit self,
  call: Call,
  tended: Subject?,
  is_shared: Bool,
  settled: Role?,
) -> Role fails Trouble {
  proved require @keeps_accounts(), settled is none or call.mark.request is :measured(_)
  proved require call.subject != tended or call.is_bare()
  claim @keeps_accounts()
  claim if (old self).holds_no_supply() { @holds_no_supply() }
  claim if succeeds {
    audit.is_as_asked(result, call.mark, call.amount, call.keeping)
  }

  claim if fails trouble { trouble.is_error() }
  claim if fails { @has_done(call, :refused, old self) } else { @has_done(call, result, old self) }

  // An amount is listed if it's extra or divided, or if none of that ingredient was ever set aside.
  spec is_fresh = call.mark.is_divided
    or call.mark.sense == :extra
    or (not call.is_all_but()
      and every supply in old @plan.supplies { supply.subject != call.subject })
  claim if call.mark.kind == :ingredient and call.mark.request is :measured(_) and is_fresh {
    settled is not none or (succeeds and audit.is_use(call.subject, result))
  }

  // That's at the written yield, and every other does as that did.
  claim if fails {
    call.keeps_source(:refused, settled)
  } else {
    call.keeps_source(result, settled)
  }

  if settled is some(:adds(_) | :sets_aside(_)) {
    if call.mark.kind == :mixture { return @give_name(call) }
    return @bring_in(call, is_kept: settled is some(:sets_aside(_)))
  }

  if settled is none and @is_new_use(call) {
    return @bring_in(call, is_kept: is_shared or call.mark.is_divided)
  }

  // A step can take a part of what it has just named, and that finishes the bowl.
  if call.says_how_much() and @is_naming(call.subject) { @name_the_bowl() }

  if @cannot_count(call) {
    is_share = call.mark.sense == :unclear_share
    fail if is_share { Trouble.unclear_share } else { Trouble.loose_measure(call.mark.kind) }
  }

  source = @plan.supply_for(call.subject, call.measure())
  has_other_bowl = @in_hand is not none or not @waiting.is_empty()
  if taking_none.reason_for(call, tended, source, @plan, has_other_bowl) is some(reason) {
    return @take_none(call, reason)
  }

  if source is some(supply) { return @draw(call, supply) }
  if call.mark.kind == :ingredient { return @recall(call) }
  if call.mark.request is :portion(_) or settled is not none { fail Trouble.not_made }
  @give_name(call)
}

fn Kitchen.give_name(edit self, call: Call) -> Role {
  @namings.push(call)
  :sets_aside(call.amount)
}

fn Kitchen.is_naming(self, subject: Subject) -> Bool {
  @namings.any(naming => naming.subject == subject)
}

// A loose measure or an unclear share is only prose, unless there's something for it to take from.
fn Kitchen.cannot_count(self, call: Call) -> Bool {
  call.is_uncountable() and (@plan.supply_of(call.subject) is not none or @is_naming(call.subject))
}

// Whether the call adds to the list, and takes nothing from what an earlier one set aside.
fn Kitchen.is_new_use(self, call: Call) -> Bool {
  if call.mark.kind == :mixture or call.mark.request is :mentioned | :portion(_) { return false }
  if call.measure() is none { return not @cannot_count(call) }
  if call.mark.is_divided { return true }
  match call.mark.sense {
    :extra => true
    :plain => not @plan.has_left(call.subject, call.amount)
    :loosely_measured | :unclear_share => @plan.supply_of(call.subject) is none
    :remaining => not @plan.supplies.any(supply => supply.suits(call.subject, call.amount))
    // In "pour off all but [2 tbsp fat]", no step has measured the fat.
    :all_but | :all_but_unmarked(_) =>
      not @plan.events.any(event => event.subject.key == call.subject.key)
  }
}

fn Kitchen.bring_in(edit self, call: Call, is_kept: Bool = false) -> Role {
  bowl = if is_kept { @new_bowl(call) } else { @bowl_in_hand(call) }
  @uses.push(call.use())
  @plan.bowls[bowl].additions.push(call.use())
  if not is_kept { return :adds(call.amount) }

  @plan.supplies.push(call.supply(bowl, @weights))
  :sets_aside(call.amount)
}

// Follows "the onions" or "half the onions" where no onions have been set aside.
fn Kitchen.recall(edit self, call: Call) -> Role fails Trouble {
  is_known = @uses.any(use => use.key == call.subject.key)
  if not is_known and @plan.supply_of(Subject { ..call.subject, kind: :mixture }) is not none {
    fail Trouble.needs_braces
  }

  if call.mark.is_part() or call.amount is not none { fail Trouble.not_divided }
  if is_known { @point_at(call) } else { @bring_in(call) }
}

fn Kitchen.take_none(edit self, call: Call, reason: Reason) -> Role {
  match reason {
    :tended | :repeated => {}
    :put_by(bowl) => @note_step(bowl, call.step)
    :pointed_at => return @point_at(call)
  }

  :mentions
}

// Nothing is taken. But if the subject is in a bowl that's waiting, that bowl joins this one.
fn Kitchen.point_at(edit self, call: Call) -> Role {
  if @waiting.find_last_where(bowl => @plan.goes_into(call.subject, bowl)) is some(place) {
    from = @waiting.remove(place)
    to = @bowl_in_hand(call)
    @plan.pours.push(Pour { from, to, share: Fraction(1), supply: none })
  }

  :mentions
}

fn Kitchen.draw(edit self, call: Call, index: Int) -> Role fails Trouble {
  proved require @keeps_accounts(), @plan.supplies.get(index)?.subject == call.subject
  proved require not call.is_uncountable()
  claim @keeps_accounts()
  claim if (old self).holds_no_supply() { @holds_no_supply() }
  claim if succeeds {
    audit.is_as_asked(result, call.mark, call.amount, call.keeping)
  }

  claim if fails trouble { trouble.is_error() }
  claim if fails { @has_done(call, :refused, old self) } else { @has_done(call, result, old self) }

  if call.mark.is_fixed and call.amount is none { fail Trouble.fixed_share }
  edit supply = @plan.supplies[index]
  share = take_share(call, edit supply)

  // An amount is reported in the unit that it was asked for in.
  asked = call.amount_to_take()
  (from, amount) = (supply.bowl, if asked is none { supply.amount_of(share) } else { asked })
  to = @bowl_in_hand(call)
  @plan.pours.push(Pour { from, to, share, supply: index })
  :takes(share, amount)
}

fn take_share(call: Call, edit supply: Supply) -> Fraction fails Trouble {
  claim supply == Supply { ..old supply, stock: supply.stock }
  claim if fails {
    supply == old supply
  } else {
    supply.stock.taken == old supply.stock.taken + [result]
  }

  // A step is refused only if it would get nothing, or more than is left.
  spec left = (old supply).stock.left.value()
  claim if share_named(call, old supply) returns named {
    if call.is_all_but() {
      fails == exact.at_most(left, named.value())
        and (fails or exact.equal(supply.stock.left.value(), named.value()))
    } else {
      succeeds == (named.value().top > 0 and exact.at_most(named.value(), left))
        and (fails or result == named)
    }
  }

  share = share_named(call, supply)
  if call.is_all_but() {
    return supply.stock.draw_all_but(share) else fail Trouble.nothing_over(share, supply.stock.left)
  }

  if share.is_zero() or not supply.stock.draw(share) {
    fail Trouble.overdrawn(share, supply.stock.left)
  }

  share
}

fn share_named(call: Call, supply: Supply) -> Fraction fails Trouble {
  claim fails
    == (call.measure() is some(wanted)
      and not (supply.size is some(whole)
        and supply.substance.is_convertible(wanted.family, whole.family)))
  claim if succeeds and call.measure() is some(wanted) { audit.is_share_of(supply, result, wanted) }

  if call.measure() is some(wanted) {
    whole = supply.size else fail mismatch(call, :size_unknown)
    converted =
      supply.substance.convert(wanted, whole.family) else fail mismatch(call, :other_units)
    share = converted.size.over(whole.size) else panic("no amount is zero")
    proof share_in_any_unit(
      share.value(),
      whole.size.value(),
      converted.size.value(),
      supply.substance.worth(whole.family),
      supply.substance.quantity(wanted),
    )
    return share
  }

  match call.mark.request {
    :portion(:share(share)) => share
    :portion(:share_of_rest(share)) => supply.stock.left.times(share)
    else => supply.stock.left
  }
}

// "All but a scoop of the {sauce}" gets the same advice as "a scoop of" does.
fn mismatch(call: Call, take trouble: Trouble) -> Trouble {
  is_loose = call.mark.sense is :all_but_unmarked(kept) and loose_measures.has_no_size(kept)
  if is_loose { :loose_measure(call.mark.kind) } else { trouble }
}

fn Kitchen.name_the_bowl(edit self) {
  proved require @keeps_accounts()
  claim @keeps_accounts()
  claim if (old self).holds_no_supply() { @holds_no_supply() }

  if @namings.is_empty() { return }
  named = @in_hand.take()
  for call in replace(edit @namings, []) {
    match named {
      some(bowl) => @plan.supplies.push(call.supply(bowl, @weights))
      none => @plan.problems.push(call.problem(:empty_bowl))
    }
  }
}

fn Kitchen.bowl_in_hand(edit self, call: Call) -> Int {
  bowl = @in_hand else @new_bowl(call)
  @in_hand = bowl
  @note_step(bowl, call.step)
  bowl
}

fn Kitchen.new_bowl(edit self, call: Call) -> Int {
  @plan.bowls.push(Bowl { at: call.at, steps: [call.step] })
  @plan.bowls.size - 1
}

fn Kitchen.note_step(edit self, bowl: Int, step: Int) {
  if not @plan.bowls[bowl].steps.has(step) { @plan.bowls[bowl].steps.push(step) }
}

fn Kitchen.finish(edit self, title: Str) {
  proved require @is_in_order()
  claim @is_in_order() and audit.lists(@plan.ingredients, audit.uses_in(@plan.events))
  claim audit.reports_leftovers(@plan)

  @plan.ingredients = ingredients.gather(@uses)
  prove audit.lists(@plan.ingredients, audit.uses_in(@plan.events)) by {
    lists_the_same_uses(@plan.ingredients, @uses, audit.uses_in(@plan.events))
  }

  served = @served_by_name(title)
  @plan.dish = served?.bowl else @in_hand
  unused =
    @plan.supplies.filter(supply => not supply.stock.left.is_zero() and supply.at != served?.at)
  for index, supply in unused {
    invariant every done in unused[..index] { audit.warns_of(@plan.problems, done) }

    trouble = Trouble.unused(supply.stock.left)
    @plan.problems.push(Problem { at: supply.at, step: supply.step, name: supply.name, trouble })
  }

  for index in @waiting {
    (at, step) = (@plan.bowls[index].at, @plan.bowls[index].steps[0])
    @plan.problems.push(Problem { at, step, name: "", trouble: :never_joins })
  }

  @plan.problems.sort_by(problem => problem.at)
}

// A recipe for apple pie can end by making the pie, with no step that uses it.
fn Kitchen.served_by_name(self, title: Str) -> Supply? {
  last = try @plan.supplies.last()
  if @in_hand is not none or not last.stock.left.is_one() { return none }
  if last.subject.is_named_by(title) { last } else { none }
}
