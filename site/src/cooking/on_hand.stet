// Finds the yield that uses up what the cook has of one ingredient.
import ../amounts/amount { Amount, Family, read_amount }
import ../amounts/conversion { Substance }
import ../amounts/fraction { Fraction }
import ../amounts/nouns
import ../markup/recipe { Recipe }
import ../markup/request { after_of, read_quantity }
import ../markup/settings { with_plain_spaces }
import ./ingredients { Use }
import ./kitchen { follow }
import ./plan { Subject }
import ./weights { weights_in }

pub type Refusal =
  | unreadable
  | zero
  | needs_unit
  | other_units
  | all_fixed
  | too_little(fixed: Amount)

// Reads what the cook typed. `listed` is what the list shows, which says what a plain number
// counts.
pub fn read(typed: Str, subject: Subject, listed: [Amount]) -> Amount fails Refusal {
  text = with_plain_spaces(typed).words().list().join(" ")
  if read_amount(text) is some((number, rest)) and number.size.is_zero() {
    if rest.is_empty() or rest.starts_with(" ") { fail Refusal.zero }
  }

  // "6 cloves" ends with the spice's name, but with garlic's unit, which needs a space after it.
  had = read_named(text, subject) else read_named("{text} ", subject) else fail Refusal.unreadable
  if had.family != :count("") or listed.any(total => total.family == had.family) { return had }
  [counted] = listed.filter(total => total.family is :count(_)) else fail Refusal.needs_unit
  Amount { ..had, family: counted.family }
}

// The amount, if all that follows it is the subject's name or the end of that, as in "3 eggs".
fn read_named(text: Str, subject: Subject) -> Amount? {
  (found, rest) = try read_quantity(text)
  name = nouns.key(after_of(rest))
  is_named = name == subject.key or " {nouns.head(subject.key)}".ends_with(" {name}")
  if name.is_empty() or is_named { found } else { none }
}

// The yield at which the list calls for exactly `had`, in all the uses that convert to it.
pub fn count_for(recipe: Recipe, subject: Subject, had: Amount) -> Fraction fails Refusal {
  substance = weights_in(recipe).substance(subject)
  written = follow(recipe, Fraction(1))
  line = written.ingredients.first_where(it => it.key == subject.key) else fail Refusal.other_units
  recipe.yield().count.times(factor_for(line.uses, substance, had))
}

// The fixed uses come out of `had` first, and the others are scaled to use up the rest.
fn factor_for(uses: [Use], substance: Substance, had: Amount) -> Fraction fails Refusal {
  fixed = total_of(uses, substance, had.family, is_fixed: true)
  scaling = total_of(uses, substance, had.family, is_fixed: false)
  if scaling.is_zero() {
    fail if fixed.is_zero() { Refusal.other_units } else { Refusal.all_fixed }
  }

  if had.size.is_at_most(fixed) { fail Refusal.too_little(Amount { ..had, size: fixed }) }

  rest = had.size.minus(fixed) else panic("there's more than the fixed part")
  rest.over(scaling) else panic("some of it scales")
}

// Adds up the fixed uses that convert to `family`, or else the others that do.
fn total_of(uses: [Use], substance: Substance, family: Family, is_fixed: Bool) -> Fraction {
  amounts = uses.filter(use => use.is_fixed == is_fixed).filter_map(use => use.amount)
  fraction.sum(amounts.filter_map(used => substance.convert(used, family)?.size))
}
