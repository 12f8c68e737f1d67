// The preview's sentences about ingredients and mixtures.
import ../amounts/amount { Amount }
import ../amounts/measures { practical }
import ../cooking/ingredients { Ingredient }
import ../cooking/on_hand { Refusal }
import ../cooking/plan { Event, Subject }
import ../cooking/problems { share_of }
import ../cooking/scaling { inflected_name }
import ../cooking/unit_views { Lens, UnitView }
import ../cooking/weights { Weights }

// `totals` are already in the view's units, here and below.
pub fn totals_label(totals: [Amount], lens: Lens) -> Text {
  totals.map(total => lens.measure(total).label()).join(" and ")
}

// The cook's own spelling is used if one of the steps has it in the right number.
pub fn listed_name(line: Ingredient) -> Text {
  first = line.uses[0].name
  count = line.totals.first_where(total => total.family == :count("")) else return first
  is_plural = practical(count).is_plural
  for use in line.uses {
    if use.amount is some(used) and practical(used).is_plural == is_plural { return use.name }
  }

  inflected_name(first, is_plural)
}

// What the total leaves unsaid: that some of it doesn't scale, or that more is needed.
pub fn remarks(line: Ingredient, lens: Lens) -> List<Text> {
  measured = line.uses.filter_map(use => use.amount)
  fixed = line.uses
    .filter(use => use.is_fixed)
    .filter_map(use => lens.label(try use.amount, use.has_fluid_unit))
  var found = List<Text>()
  if not fixed.is_empty() {
    found.push(if fixed.size == measured.size { "fixed" } else { "{fixed.join(" and ")} fixed" })
  }

  if 0 < measured.size < line.uses.size { found.push("plus more") }
  found
}

// Finishes a sentence that begins "Step 3".
pub fn describe(event: Event, lens: Lens) -> Text {
  words = match event.role {
    :adds(some(amount)) => "uses {lens.label(amount, event.has_fluid_unit)}"
    :adds(none) => "uses some"
    :sets_aside(amount) => {
      verb = if event.subject.kind == :mixture { "makes" } else { "measures out" }
      "{verb} {amount.map(it => lens.label(it, event.has_fluid_unit)) else "some"}"
    }
    :takes(share, some(amount)) =>
      "takes {share_of(share)} that ({lens.label(amount, event.has_fluid_unit)})"
    :takes(share, none) => "takes {share_of(share)} that"
    :mentions => "mentions it"
    :refused => "can’t have what it asks for"
  }

  if event.is_fixed { "{words}, fixed" } else { words }
}

// The totals with no rounding, if any of them was rounded.
pub fn exactly(totals: [Amount], lens: Lens) -> Text? {
  if totals.all(total => lens.measure(total).is_exact) { return none }
  "Exactly {totals.map(total => measures.exact(total).text).join(" and ")} in all"
}

// What a cup of the ingredient weighs, and who says so.
pub fn cup_weight(subject: Subject, weights: Weights) -> Text? {
  grams = try weights.substance(subject).grams_per_cup
  weight = practical(Amount { size: grams, family: :grams }, is_metric: true).label()
  source = if weights.is_stated(subject) { "this recipe" } else { "the table of known weights" }
  "A cup is {weight}, from {source}."
}

// Why the recipe can't be scaled to what the cook has.
pub fn explain(refusal: Refusal, lens: Lens) -> Text {
  match refusal {
    :unreadable => "Type one amount, such as 3, 300 g or 1 1/2 cups."
    :zero => "It has to be more than zero."
    :needs_unit => "Give its unit too, as the list does."
    :other_units => "That doesn’t convert to what’s listed. Use the list’s unit."
    :all_fixed => "The recipe’s amount is fixed, so no yield changes it."
    :too_little(fixed) =>
      "It has to be more than the {lens.label(fixed, has_fluid_unit: false)} that’s fixed."
  }
}

pub fn shopping_list(lines: [Ingredient], unit_view: UnitView, weights: Weights) -> Text {
  rows = lines.map(line => {
    lens = unit_view.lens(Subject { kind: :ingredient, key: line.key }, weights)
    notes = remarks(line, lens).map(remark => " ({remark})").join("")
    "{totals_label(lens.listed(line), lens)} {listed_name(line)}{notes}"
  })

  rows.map(row => row.trim()).join("\n")
}
