// Finds the yield that uses up what the cook has of one ingredient.
import ../amounts/amount { Amount, Family, read_amount }
import ../amounts/conversion { Substance }
import ../amounts/exact { Ratio }
import ../amounts/fraction { Fraction }
import ../amounts/nouns
import ../markup/packages
import ../markup/pieces { Piece }
import ../markup/recipe { Recipe }
import ../markup/request { after_of, read_quantity }
import ../markup/words { with_plain_spaces }
import ./audit
import ./ingredients { Ingredient, Use }
import ./keeping { Keeping, keepings_in }
import ./kitchen { follow }
import ./plan { Event, Subject }
import ./weights { weights_in }
import ./yields

part proofs/on_hand

pub type Refusal =
  | unreadable
  | zero
  | needs_unit
  | other_units
  | all_fixed
  | too_little(fixed: Amount)

// Reads what the cook typed. `listed` is what the list shows, which says what a plain number
// counts.
pub fn read(typed: Str, subject: Subject, listed: [Amount]) -> Amount fails Refusal {
  text = with_plain_spaces(typed).words().list().join(" ")
  if read_amount(text) is some((number, rest)) and number.size.is_zero() {
    if rest.is_empty() or rest.starts_with(" ") { fail Refusal.zero }
  }

  // "6 cloves" ends with the spice's name, but with garlic's unit, which needs a space after it.
  had = read_named(text, subject) else read_named("{text} ", subject) else fail Refusal.unreadable

  // The cans of [1 (14 oz) can tomatoes] are in the name, so they're what a plain number counts.
  is_package = had.family is :count(noun) and packages.opening(subject.key) == noun
  if is_package and listed.any(total => total.family == :count("")) {
    return Amount { ..had, family: :count("") }
  }

  is_plain_number = had.family == :count("") and read_quantity(text)?.1 == ""
  if not is_plain_number or listed.any(total => total.family == had.family) { return had }
  [counted] = listed.filter(total => total.family is :count(_)) else fail Refusal.needs_unit
  Amount { ..had, family: counted.family }
}

// The amount, if all that follows it is the subject's name or the end of that, as in "3 eggs".
fn read_named(text: Str, subject: Subject) -> Amount? {
  (found, rest) = try read_quantity(text)
  name = nouns.name_key(after_of(rest))
  is_named = name == subject.key or " {nouns.head(subject.key)}".ends_with(" {name}")
  if name.is_empty() or is_named { found } else { none }
}

// The yield at which the list calls for exactly `had`, in all the uses that convert to it.
pub fn count_for(recipe: Recipe, subject: Subject, had: Amount) -> Fraction fails Refusal {
  claim if succeeds and weights_in(recipe) returns weights {
    if weights.substance(subject) returns substance
        and yields.factor(recipe.yield(), result) returns factor
        and follow(recipe, factor) returns scaled {
      calls_for(scaled.ingredients, subject.key, substance, had)
    }
  }

  // It's refused only if none of those uses scales, or if the fixed ones need all that there is.
  claim if weights_in(recipe) returns weights {
    if weights.substance(subject) returns substance
        and follow(recipe, Fraction(1)) returns written {
      succeeds
        == (written.ingredients.first_where(it => it.key == subject.key) is some(line)
          and can_match(needs_of(line.uses), substance, had))
    }
  }

  // Nobody is told to cook nothing.
  claim if succeeds { not result.is_zero() }

  substance = weights_in(recipe).substance(subject)
  written = follow(recipe, Fraction(1))
  line = written.ingredients.first_where(it => it.key == subject.key) else fail Refusal.other_units
  multiple = factor_for(line.uses, substance, had)
  count = recipe.yield().count.times(multiple)
  proof is_something(count.value(), recipe.yield().count.value(), multiple.value())
  proof if yields.factor(recipe.yield(), count) returns factor {
    is_same_factor(factor.value(), multiple.value(), recipe.yield().count.value(), count.value())
    scales_to(recipe, line, substance, had, multiple, factor)
  }

  count
}

// The fixed uses come out of `had` first, and the others are scaled to use up the rest.
fn factor_for(uses: [Use], substance: Substance, had: Amount) -> Fraction fails Refusal {
  spec needs = needs_of(uses)
  claim succeeds == can_match(needs, substance, had)
  claim if succeeds {
    not result.is_zero()
      and not had.size.is_zero()
      and exact.equal(
        scaled_quantity(needs, substance, had.family, result.value()),
        substance.quantity(had),
      )
  }

  fixed = total_of(uses, substance, had.family, is_fixed: true)
  scaling = total_of(uses, substance, had.family, is_fixed: false)
  spec worth = substance.worth(had.family)
  spec fixed_part = part_of(needs, substance, had.family, is_fixed: true)
  spec scaling_part = part_of(needs, substance, had.family, is_fixed: false)
  proof keeps_order(had.size.value(), fixed.value(), worth, fixed_part)
  if scaling.is_zero() {
    fail if fixed.is_zero() { Refusal.other_units } else { Refusal.all_fixed }
  }

  if had.size.is_at_most(fixed) { fail Refusal.too_little(Amount { ..had, size: fixed }) }

  rest = had.size.minus(fixed) else panic("there's more than the fixed part")
  factor = rest.over(scaling) else panic("some of it scales")
  proof uses_it_up(had.size.value(), fixed.value(), scaling.value(), rest.value(), factor.value())
  proof in_any_unit(
    had.size.value(),
    fixed.value(),
    scaling.value(),
    factor.value(),
    worth,
    fixed_part,
    scaling_part,
  )
  factor
}

// Adds up the fixed uses that convert to `family`, or else the others that do.
fn total_of(uses: [Use], substance: Substance, family: Family, is_fixed: Bool) -> Fraction {
  claim exact.equal(
    exact.times(result.value(), substance.worth(family)),
    part_of(needs_of(uses), substance, family, is_fixed),
  )

  var total = Fraction(0)
  for at, use in uses {
    invariant exact.equal(
      exact.times(total.value(), substance.worth(family)),
      part_of(needs_of(uses[..at]), substance, family, is_fixed),
    )

    prove needs_of(uses[..at + 1]) == needs_of(uses[..at]) + [(use.amount, use.is_fixed)]
    if use.is_fixed != is_fixed { continue }
    used = use.amount else continue
    converted = substance.convert(used, family) else continue
    spec before = total.value()
    total = total.plus(converted.size)
    proof adds_in_any_unit(
      total.value(),
      before,
      converted.size.value(),
      substance.worth(family),
      part_of(needs_of(uses[..at]), substance, family, is_fixed),
      substance.quantity(used),
    )
  }

  total
}

// The rest of this file says what the claims mean, and isn't built into the page.

// The ingredient has a line, whose uses that convert to `had` come to the very same quantity.
spec fn calls_for(lines: [Ingredient], key: Str, substance: Substance, had: Amount) -> Bool {
  (any line in lines { line.key == key }) and every line in lines {
    if line.key == key {
      exact.equal(quantity_of(needs_of(line.uses), substance, had.family), substance.quantity(had))
    }
  }
}

spec fn can_match(needs: [(Amount?, Bool)], substance: Substance, had: Amount) -> Bool {
  part_of(needs, substance, had.family, is_fixed: false).top > 0
    and not exact.at_most(
      substance.quantity(had),
      part_of(needs, substance, had.family, is_fixed: true),
    )
}

// Each use's amount, and whether that's fixed.
spec fn needs_of(uses: [Use]) -> [(Amount?, Bool)] { uses.map(use => (use.amount, use.is_fixed)) }

spec fn part_of(
  needs: [(Amount?, Bool)],
  substance: Substance,
  family: Family,
  is_fixed: Bool,
) -> Ratio {
  quantity_of(needs.filter(need => need.1 == is_fixed), substance, family)
}

// The sum of the amounts that convert to `family`.
spec fn quantity_of(needs: [(Amount?, Bool)], substance: Substance, family: Family) -> Ratio {
  claim result.top >= 0 and result.bottom > 0

  last = needs.last() else return exact.whole(0)
  earlier = quantity_of(needs[..needs.size - 1], substance, family)
  used = last.0 else return earlier
  if substance.is_convertible(used.family, family) {
    exact.plus(earlier, substance.quantity(used))
  } else {
    earlier
  }
}
