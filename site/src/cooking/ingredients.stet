// Gathers the ingredient list from the uses that the steps make.
import ../amounts/amount { Amount, Family }
import ../amounts/exact
import ../amounts/fraction { Fraction, exact_sum }

// One mark that brings an ingredient into the recipe. `key` is the same for "egg" and "Eggs".
pub data Use {
  key: Text,
  name: Text,
  amount: Amount?,
  is_fixed: Bool = false,
  has_fluid_unit: Bool = false,
}

// A line of the list. It has a total for each family of units that its uses are measured in.
pub data Ingredient { key: Text, uses: List<Use>, totals: List<Amount> }

// Each amount has just one total to count toward, and each total is exact.
pub spec fn adds_up(totals: [Amount], amounts: [Amount]) -> Bool {
  families = totals.map(total => total.family)
  counts_once = every used in amounts { families.count(family => family == used.family) == 1 }
  counts_once and every total in totals {
    is_sum(total, amounts) and any used in amounts { used.family == total.family }
  }
}

spec fn is_sum(total: Amount, amounts: [Amount]) -> Bool {
  sizes = amounts.filter(used => used.family == total.family).map(used => used.size)
  exact.equal(total.size.value(), exact_sum(sizes))
}

// Nothing is left off the list, listed twice or listed with no use.
pub spec fn is_list_of(lines: [Ingredient], uses: [Use]) -> Bool {
  has_all = every use in uses { lines.count(line => line.key == use.key) == 1 }
  has_all and every line in lines {
    own = uses.filter(use => use.key == line.key)
    own.size > 0 and line.uses == own and adds_up(line.totals, own.filter_map(use => use.amount))
  }
}

// The ingredients are in the order of their first uses.
pub fn gather(uses: [Use]) -> List<Ingredient> {
  claim is_list_of(result, uses)

  distinct(uses.map(use => use.key)).map(key => ingredient(key, uses.filter(use => use.key == key)))
}

fn ingredient(key: Str, take uses: List<Use>) -> Ingredient {
  claim result.key == key and result.uses == uses
  claim adds_up(result.totals, uses.filter_map(use => use.amount))

  totals = totals_of(uses.filter_map(use => use.amount))
  Ingredient { key, uses, totals }
}

pub fn totals_of(amounts: [Amount]) -> List<Amount> {
  claim adds_up(result, amounts)

  families = distinct(amounts.map(used => used.family))
  families.map(family => total_in(family, amounts))
}

fn total_in(family: Family, amounts: [Amount]) -> Amount {
  claim result.family == family and is_sum(result, amounts)

  sizes = amounts.filter(used => used.family == family).map(used => used.size)
  Amount { size: fraction.sum(sizes), family }
}

fn distinct<T: Equal + Copy>(items: [T]) -> List<T> {
  claim every item in items { result.count(other => other == item) == 1 }
  claim every item in result { items.has(item) }

  var found = List<T>()
  for item in items {
    if not found.has(item) { found.push(item) }
  }

  found
}
