// The preview's sentences about ingredients and mixtures.
import ../amounts/amount { Amount }
import ../amounts/measures { practical }
import ../amounts/nouns
import ../cooking/ingredients { Ingredient }

pub fn amounts_label(amounts: [Amount]) -> Text {
  amounts.map(amount => practical(amount).label()).join(" and ")
}

// The cook's own spelling is used if one of the steps has it in the right number.
pub fn listed_name(line: Ingredient) -> Text {
  first = line.uses[0].name
  count = line.totals.first_where(total => total.family == :count("")) else return first
  is_plural = practical(count).is_plural
  for use in line.uses {
    if use.amount is some(used) and practical(used).is_plural == is_plural { return use.name }
  }

  nouns.inflect(first, is_plural)
}

// What the total leaves unsaid: that some of it doesn't scale, or that more is needed.
pub fn remarks(line: Ingredient) -> List<Text> {
  measured = line.uses.filter_map(use => use.amount)
  fixed = line.uses.filter(use => use.is_fixed).filter_map(use => use.amount)
  var found = List<Text>()
  if not fixed.is_empty() {
    found.push(if fixed.size == measured.size { "fixed" } else { "{amounts_label(fixed)} fixed" })
  }

  if 0 < measured.size < line.uses.size { found.push("plus more") }
  found
}
