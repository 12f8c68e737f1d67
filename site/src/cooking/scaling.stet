// What a change of yield or of view does to a step. The list, the diagram and the method all get
// their amounts from here.
import ../amounts/amount { Amount, has_unit }
import ../amounts/exact
import ../amounts/fraction { Fraction }
import ../amounts/measures { Measure }
import ../amounts/nouns
import ../markup/mark { Mark }
import ../markup/pairs { Second }
import ../markup/pieces { Piece }
import ../markup/settings { read_setting, read_setting_unit }
import ./plan { subject_of }
import ./unit_views { Lens, UnitView }
import ./weights { Weights }

pub fn scaled_amount(mark: Mark, factor: Fraction) -> Amount? {
  claim (result is none) == (mark.amount() is none)
  claim if mark.is_fixed { result == mark.amount() }
  claim if not mark.is_fixed and result is some(scaled) and mark.amount() is some(written) {
    scaled.family == written.family
      and exact.equal(scaled.size.value(), exact.times(written.size.value(), factor.value()))
  }

  found = try mark.amount()
  if mark.is_fixed { found } else { Amount { ..found, size: found.size.times(factor) } }
}

// The piece as it reads at this yield.
pub fn scaled_piece(piece: Piece, factor: Fraction) -> Piece {
  claim if piece.meaning is :setting(_) | :prose | :unmarked_amount | :lone_number {
    result == piece
  }

  claim if piece.meaning is :mark(mark) and (mark.is_fixed or mark.amount() is none) {
    result == piece
  }

  claim if piece.meaning is :slip(_) or factor.is_one() { result == piece }
  claim result.start == piece.start and result.source == piece.source

  // Every other mark gets a figure for its scaled amount, and keeps the rest of its words.
  claim if piece.meaning is :mark(mark) and not mark.is_fixed and not factor.is_one() {
    if scaled_amount(mark, factor) returns some(scaled) {
      result.meaning is :mark(shown)
        and shows(shown.figure, scaled)
        and is_scaled(shown.second, mark.second, factor)
        and keeps_words(shown, mark)
    }
  }

  :mark(written) = piece.meaning else return piece
  if written.is_fixed or factor.is_one() { return piece }
  scaled = scaled_amount(written, factor) else return piece
  second = written.second.map(it => scaled_second(it, factor))
  shown = reworded(written, scaled, measures.practical(scaled))
  Piece { ..piece, meaning: :mark(Mark { ..shown, second }) }
}

// The piece as it reads at this yield and in this view.
pub fn shown_piece(piece: Piece, factor: Fraction, unit_view: UnitView, weights: Weights) -> Piece {
  claim if unit_view == :as_written and scaled_piece(piece, factor) returns scaled {
    result == scaled
  }

  // A view changes nothing but the words of a mark's amount.
  claim result.start == piece.start and result.source == piece.source
  claim if piece.meaning is :mark(mark) and mark.amount() is not none {
    result.meaning is :mark(shown) and keeps_words(shown, mark)
  } else {
    result == piece
  }

  // Metric and US show one figure, and it's the written one only if that's still true.
  claim if unit_view != :as_written and piece.meaning is :mark(mark) {
    if scaled_amount(mark, factor) returns some(scaled)
        and weights.substance(subject_of(mark)) returns substance {
      lens = Lens { unit_view, substance }
      can_stay = (mark.is_fixed or factor.is_one()) and lens.has_unit_for(scaled.family)
      result.meaning is :mark(shown)
        and shown.second is none
        and (shows_in(lens, shown.figure, scaled) or (can_stay and shown.figure == mark.figure))
    }
  }

  if unit_view == :as_written { return scaled_piece(piece, factor) }
  :mark(written) = piece.meaning else return piece
  scaled = scaled_amount(written, factor) else return piece
  lens = unit_view.lens(subject_of(written), weights)
  converted = lens.convert(scaled, written.has_fluid_unit())
  single = Mark { ..written, second: none }

  // What stays in spoons is shown in spoons, even if it was written as ⅛ cup.
  is_in_units = converted.family == scaled.family
    and not (unit_view == :metric and has_unit(written.figure, [:cup]))
  if is_in_units and (written.is_fixed or factor.is_one()) {
    return Piece { ..piece, meaning: :mark(single) }
  }

  Piece { ..piece, meaning: :mark(reworded(single, converted, lens.measure(converted))) }
}

// Whether the figure is a fair measure of the amount, once that's in the view's units.
spec fn shows_in(lens: Lens, figure: Str, amount: Amount) -> Bool {
  any converted: Amount {
    lens.is_true_to(converted, amount)
      and if lens.measure(converted) returns measure { is_label(figure, measure, converted) }
  }
}

fn scaled_second(written: Second, factor: Fraction) -> Second {
  claim is_scaled(result, written, factor)

  amount = Amount { ..written.amount, size: written.amount.size.times(factor) }
  Second { ..written, amount, figure: measures.practical(amount).label() }
}

spec fn is_scaled(shown: Second?, written: Second?, factor: Fraction) -> Bool {
  before = written else return shown is none
  after = shown else return false
  after.amount.family == before.amount.family
    and exact.equal(
      after.amount.size.value(),
      exact.times(before.amount.size.value(), factor.value()),
    )
    and shows(after.figure, after.amount)
}

spec fn shows(figure: Str, amount: Amount) -> Bool {
  if measures.practical(amount) returns measure { is_label(figure, measure, amount) }
}

spec fn is_label(figure: Str, measure: Measure, amount: Amount) -> Bool {
  sign = if measure.is_exact { "" } else { "≈" }
  measure.is_fair(amount) and figure == "{sign}{measure.text}"
}

// This covers a time or a temperature in the name or the notes, as in "1 cup 110°F water".
spec fn keeps_words(shown: Mark, written: Mark) -> Bool {
  shown == Mark {
    ..written,
    figure: shown.figure,
    link: shown.link,
    name: shown.name,
    second: shown.second,
  }
    and keeps_link(shown.link, written)
    and (written.name == shown.name or is_inflected(shown.name, written))
}

spec fn keeps_link(link: Str, written: Mark) -> Bool {
  written.link == link
    or written.link == ".{link}"
    or (written.amount()?.family == :count("") and link == " of one{written.link}")
}

spec fn is_inflected(name: Str, written: Mark) -> Bool {
  written.amount()?.family == :count("")
    and any is_plural: Bool { name == nouns.inflect(written.name, is_plural) }
}

fn reworded(mark: Mark, scaled: Amount, measure: Measure) -> Mark {
  proved require measure.is_fair(scaled)
  claim is_label(result.figure, measure, scaled) and keeps_words(result, mark)
  claim result.second == mark.second

  link = scaled_link(mark, measure.size)
  Mark { ..mark, figure: measure.label(), link, name: scaled_name(mark, scaled) }
}

fn scaled_link(mark: Mark, shown: Fraction) -> Text {
  claim keeps_link(result, mark)

  // "½ of the eggs" would be half of them, and not half an egg.
  is_part_of_one = mark.amount()?.family == :count("") and shown.floor() == 0
  if is_part_of_one and mark.link.lower_ascii().contains(" of ") { return " of one{mark.link}" }

  // The dot in "2 tbsp. oil" belongs to the old unit.
  mark.link.strip_prefix(".") else mark.link
}

// The cook's own spelling is kept, unless one egg has become several or several have become one.
pub fn scaled_name(mark: Mark, scaled: Amount) -> Text {
  claim result == mark.name or is_inflected(result, mark)

  :measured(written) = mark.request else return mark.name
  if written.family != :count("") { return mark.name }
  is_plural = measures.practical(scaled).is_plural
  if is_plural == measures.exact(written).is_plural { return mark.name }
  inflected_name(mark.name, is_plural)
}

// The last word is often the noun, but not in "eggs boiled 10 minutes".
pub fn inflected_name(name: Str, is_plural: Bool) -> Text {
  inflected = nouns.inflect(name, is_plural)
  last = name.words().list().last() else ""
  is_setting = read_setting(last) is not none or read_setting_unit(last) is not none
  if is_setting and not inflected.ends_with(last) { name } else { inflected }
}
