// The preview's sentences about ingredients and mixtures.
import ../amounts/amount { Amount }
import ../amounts/measures { practical }
import ../cooking/ingredients { Ingredient }
import ../cooking/plan { Event }
import ../cooking/problems { share_of }
import ../cooking/scaling { inflected_name }

pub fn amounts_label(amounts: [Amount]) -> Text { amounts.map(label).join(" and ") }

// The cook's own spelling is used if one of the steps has it in the right number.
pub fn listed_name(line: Ingredient) -> Text {
  first = line.uses[0].name
  count = line.totals.first_where(total => total.family == :count("")) else return first
  is_plural = practical(count).is_plural
  for use in line.uses {
    if use.amount is some(used) and practical(used).is_plural == is_plural { return use.name }
  }

  inflected_name(first, is_plural)
}

// What the total leaves unsaid: that some of it doesn't scale, or that more is needed.
pub fn remarks(line: Ingredient) -> List<Text> {
  measured = line.uses.filter_map(use => use.amount)
  fixed = line.uses.filter(use => use.is_fixed).filter_map(use => use.amount)
  var found = List<Text>()
  if not fixed.is_empty() {
    found.push(if fixed.size == measured.size { "fixed" } else { "{amounts_label(fixed)} fixed" })
  }

  if 0 < measured.size < line.uses.size { found.push("plus more") }
  found
}

// Finishes a sentence that begins "Step 3".
pub fn describe(event: Event) -> Text {
  words = match event.role {
    :adds(some(amount)) => "uses {label(amount)}"
    :adds(none) => "uses some"
    :sets_aside(amount) => {
      verb = if event.subject.kind == :mixture { "makes" } else { "measures out" }
      "{verb} {amount.map(label) else "some"}"
    }
    :takes(share, some(amount)) => "takes {share_of(share)} that ({label(amount)})"
    :takes(share, none) => "takes {share_of(share)} that"
    :mentions => "mentions it"
    :refused => "can’t have what it asks for"
  }

  if event.is_fixed { "{words}, fixed" } else { words }
}

// The totals with no rounding, if any of them was rounded.
pub fn exactly(totals: [Amount]) -> Text? {
  if totals.all(total => practical(total).is_exact) { return none }
  "Exactly {totals.map(total => measures.exact(total).text).join(" and ")} in all"
}

pub fn label(amount: Amount) -> Text { practical(amount).label() }

pub fn shopping_list(lines: [Ingredient]) -> Text {
  rows = lines.map(line => {
    notes = remarks(line).map(remark => " ({remark})").join("")
    "{amounts_label(line.totals)} {listed_name(line)}{notes}"
  })

  rows.map(row => row.trim()).join("\n")
}
