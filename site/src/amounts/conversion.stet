// Turns an amount into another kind of unit, exactly.
import ./amount { Amount, Family }
import ./exact { Ratio }
import ./fraction { Fraction }
import ./nouns

// What's known of the thing that's measured. Only butter comes in sticks of a known size.
pub data Substance { grams_per_cup: Fraction? = none, is_butter: Bool = false }
  where grams_per_cup is not some(weight) or not weight.is_zero()

pub type Dimension = volume | weight

const other_butters: List<Text> = ["almond", "apple", "cashew", "cocoa", "pecan", "pistachio"]

pub fn is_butter(name: Str) -> Bool {
  match nouns.key(nouns.head(name)).words().list().reversed() {
    ["butter"] => true
    ["butter", kind, ..] => not other_butters.has(kind) and not kind.ends_with("nut")
    else => false
  }
}

// A count has none.
pub fn Substance.dimension(self, family: Family) -> Dimension? {
  match family {
    :teaspoons | :milliliters => :volume
    :grams | :ounces => :weight
    :count(noun) => if @is_butter and noun == "stick" { :volume } else { none }
  }
}

pub fn Substance.converts(self, from: Family, to: Family) -> Bool {
  claim result == @is_convertible(from, to)

  if from == to { return true }
  (some(had), some(wanted)) = (@dimension(from), @dimension(to)) else return false
  had == wanted or @grams_per_cup is not none
}

pub fn Substance.convert(self, amount: Amount, family: Family) -> Amount? {
  claim (result is not none) == @is_convertible(amount.family, family)
  claim if result is some(converted) {
    converted.family == family and @is_as_much(converted, amount)
  }

  claim if amount.family == family { result == amount }

  // Cups never become grams, or grams cups, without a known weight.
  claim if @grams_per_cup is none and result is not none {
    (amount.family is :grams | :ounces) == (family is :grams | :ounces)
  }

  if amount.family == family { return amount }
  if not @converts(amount.family, family) { return none }
  (from, to) = (@unit_size(amount.family), @unit_size(family))
  base = amount.size.times(from)
  size = base.over(to) else panic("no unit is zero")

  // Both quantities come to `base`.
  proof is_quantity(base.value(), amount.size.value(), from.value(), @worth(amount.family))
  proof is_quantity(base.value(), size.value(), to.value(), @worth(family))
  proof exact.equal_is_transitive(
    @quantity(Amount { size, family }),
    base.value(),
    @quantity(amount),
  )
  Amount { size, family }
}

// In grams if it can be weighed, and otherwise in milliliters.
fn Substance.unit_size(self, family: Family) -> Fraction {
  claim exact.equal(result.value(), @worth(family))

  milliliters = match family {
    :grams => return Fraction(1)
    :ounces => return Fraction(2835, 100)
    :milliliters => 1
    :teaspoons => 5
    :count(_) => if @dimension(family) is none { return Fraction(1) } else { 120 }
  }

  weight = @grams_per_cup else return Fraction(milliliters)
  weight.times(Fraction(milliliters, 240))
}

// The rest of this file says what the claims mean, and isn't built into the page.

pub spec fn Substance.is_convertible(self, from: Family, to: Family) -> Bool {
  (is_from_volume, is_to_volume) = (@cups_in(from) is not none, @cups_in(to) is not none)
  (is_from_weight, is_to_weight) = (from is :grams | :ounces, to is :grams | :ounces)
  is_across = (is_from_volume and is_to_weight) or (is_from_weight and is_to_volume)
  from == to
    or (is_from_volume and is_to_volume)
    or (is_from_weight and is_to_weight)
    or (is_across and @grams_per_cup is not none)
}

// Whether the two are the very same quantity.
pub spec fn Substance.is_as_much(self, one: Amount, other: Amount) -> Bool {
  @is_convertible(one.family, other.family) and exact.equal(@quantity(one), @quantity(other))
}

pub spec fn Substance.quantity(self, amount: Amount) -> Ratio {
  exact.times(amount.size.value(), @worth(amount.family))
}

// One unit, on a scale that's shared by all the units that it converts to.
pub spec fn Substance.worth(self, family: Family) -> Ratio {
  claim result.top > 0 and result.bottom > 0

  if family == :ounces { return Ratio { top: 2835, bottom: 100 } }
  cups = @cups_in(family) else return exact.whole(1)
  exact.times(cups, if @grams_per_cup is some(weight) { weight.value() } else { exact.whole(240) })
}

// A cup is 48 teaspoons of 5 ml, or two sticks of butter.
spec fn Substance.cups_in(self, family: Family) -> Ratio? {
  if family == :teaspoons { return Ratio { top: 1, bottom: 48 } }
  if family == :milliliters { return Ratio { top: 1, bottom: 48 * 5 } }
  if family == :count("stick") and @is_butter { Ratio { top: 1, bottom: 2 } } else { none }
}

proof fn is_quantity(base: Ratio, size: Ratio, unit: Ratio, worth: Ratio) {
  require size.bottom > 0, unit.bottom > 0
  require exact.equal(base, exact.times(size, unit)), exact.equal(unit, worth)
  claim exact.equal(base, exact.times(size, worth))
}
