// The three views of a recipe's amounts. A view only rewords what following the recipe has found,
// and is never passed to the kitchen.
import json { Json }
import ../amounts/amount { Amount, Family }
import ../amounts/conversion { Substance }
import ../amounts/fraction { Fraction }
import ../amounts/measures { Measure }
import ./ingredients { Ingredient, adds_up, totals_of }
import ./plan { Subject }
import ./weights { Weights }

pub table UnitView | label: Str {
  as_written       | "As written"
  metric           | "Metric"
  us               | "US"
}

UnitView is Json

// How a view shows the amounts of one ingredient or mixture. Below, `has_fluid_unit` says that an
// amount was written in fluid ounces, pints or the like, which add up with spoons but aren't ones.
pub data Lens { unit_view: UnitView, substance: Substance }

pub fn UnitView.lens(self, subject: Subject, weights: Weights) -> Lens {
  Lens { unit_view: self, substance: weights.substance(subject) }
}

// What the list gives for an ingredient.
pub fn Lens.listed(self, line: Ingredient) -> List<Amount> {
  claim any converted: List<Amount> {
    @are_true_to(converted, line.uses.filter_map(use => use.amount)) and adds_up(result, converted)
  }

  @totals(line.uses.filter_map(use => use.amount), line.uses.any(use => use.has_fluid_unit))
}

fn Lens.totals(self, uses: [Amount], has_fluid_unit: Bool) -> List<Amount> {
  totals_of(@convert_all(uses, has_fluid_unit))
}

// Converts amounts that are to be added up.
fn Lens.convert_all(self, uses: [Amount], has_fluid_unit: Bool) -> List<Amount> {
  claim @are_true_to(result, uses)

  // Those that convert to each other come to one total.
  claim if @unit_view != :as_written {
    every index, use in uses {
      every place, other in uses {
        if @substance.is_convertible(use.family, other.family) {
          result[index].family == result[place].family
        }
      }
    }
  }

  is_small = not has_fluid_unit and @stay_in_spoons(uses)
  uses.map(use => @converted(use, is_small))
}

// Converts an amount that's shown by itself.
pub fn Lens.convert(self, amount: Amount, has_fluid_unit: Bool) -> Amount {
  claim @is_true_to(result, amount)

  @converted(amount, is_small: not has_fluid_unit and @stay_in_spoons([amount]))
}

fn Lens.converted(self, amount: Amount, is_small: Bool) -> Amount {
  if is_small and amount.family == :teaspoons { return amount }
  @substance.convert(amount, @family_for(amount.family))
    else panic("a view only chooses a unit that the amount converts to")
}

fn Lens.family_for(self, written: Family) -> Family {
  claim @substance.is_convertible(written, result)

  dimension = @substance.dimension(written) else return written
  is_weighed = @substance.grams_per_cup is not none
  match @unit_view {
    :as_written => written
    :metric => if is_weighed or dimension == :weight { :grams } else { :milliliters }
    :us => if is_weighed or dimension == :volume { :teaspoons } else { :ounces }
  }
}

// Whether the total that has any spoons in it has nothing else, and is too small to weigh or pour.
fn Lens.stay_in_spoons(self, uses: [Amount]) -> Bool {
  if @unit_view != :metric { return false }
  added = uses.filter(use => @substance.converts(use.family, :teaspoons))
  least_teaspoons = Fraction(if @substance.grams_per_cup is none { 12 } else { 1 })
  added.all(use => use.family == :teaspoons)
    and not least_teaspoons.is_at_most(fraction.sum(added.map(use => use.size)))
}

// Rounds an amount that has been converted.
pub fn Lens.measure(self, amount: Amount) -> Measure {
  claim result.is_fair(amount)

  match @unit_view {
    :as_written => measures.practical(amount)
    :metric => measures.practical(amount, is_metric: true)
    :us => measures.practical_in_us(amount)
  }
}

// The words for an amount that's shown by itself.
pub fn Lens.label(self, amount: Amount, has_fluid_unit: Bool) -> Text {
  @measure(@convert(amount, has_fluid_unit)).label()
}

spec fn Lens.are_true_to(self, shown: [Amount], uses: [Amount]) -> Bool {
  shown.size == uses.size and every index, use in uses { @is_true_to(shown[index], use) }
}

// What's shown is the very same quantity, in one of the view's units. Cups never become grams, or
// grams cups, without a known weight.
pub spec fn Lens.is_true_to(self, shown: Amount, real: Amount) -> Bool {
  crosses_over = (shown.family is :grams | :ounces) != (real.family is :grams | :ounces)
  can_only_stay =
    @unit_view == :as_written or (@unit_view == :metric and shown.family == :teaspoons)
  @substance.is_as_much(shown, real)
    and @has_unit_for(shown.family)
    and (if crosses_over { @substance.grams_per_cup is not none })
    and (if can_only_stay { shown == real })
}

// Metric has spoons too, for small amounts.
pub spec fn Lens.has_unit_for(self, family: Family) -> Bool {
  is_weighed = @substance.grams_per_cup is not none
  @unit_view == :as_written or match family {
    :teaspoons => true
    :grams => @unit_view == :metric
    :milliliters => @unit_view == :metric and not is_weighed
    :ounces => @unit_view == :us and not is_weighed
    :count(_) => not @substance.is_convertible(family, :teaspoons)
  }
}
