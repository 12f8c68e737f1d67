// What a change of yield does to a step. The list, the diagram and the method all get their
// amounts from here.
import ../amounts/amount { Amount }
import ../amounts/exact
import ../amounts/fraction { Fraction }
import ../amounts/measures
import ../amounts/nouns
import ../markup/mark { Mark }
import ../markup/pieces { Piece }

pub fn scaled_amount(mark: Mark, factor: Fraction) -> Amount? {
  claim (result is none) == (mark.amount() is none)
  claim if mark.is_fixed { result == mark.amount() }
  claim if not mark.is_fixed and result is some(scaled) and mark.amount() is some(written) {
    scaled.family == written.family
      and exact.equal(scaled.size.value(), exact.times(written.size.value(), factor.value()))
  }

  found = try mark.amount()
  if mark.is_fixed { found } else { Amount { ..found, size: found.size.times(factor) } }
}

// The piece as it reads at this yield.
pub fn scaled_piece(piece: Piece, factor: Fraction) -> Piece {
  claim if piece.meaning is :setting(_) | :prose | :unmarked_amount { result == piece }
  claim if piece.meaning is :mark(mark) and (mark.is_fixed or mark.amount() is none) {
    result == piece
  }

  :mark(written) = piece.meaning else return piece
  if written.is_fixed or factor.is_one() { return piece }
  scaled = scaled_amount(written, factor) else return piece
  Piece { ..piece, meaning: :mark(reworded(written, scaled)) }
}

fn reworded(mark: Mark, scaled: Amount) -> Mark {
  measure = measures.practical(scaled)

  // The dot in "2 tbsp. oil" belongs to the old unit.
  link = mark.link.strip_prefix(".") else mark.link
  Mark { ..mark, figure: measure.label(), link, name: scaled_name(mark, scaled) }
}

// The cook's own spelling is kept, unless one egg has become several or several have become one.
pub fn scaled_name(mark: Mark, scaled: Amount) -> Text {
  :measured(written) = mark.request else return mark.name
  if written.family != :count("") { return mark.name }
  is_plural = measures.practical(scaled).is_plural
  if is_plural == measures.exact(written).is_plural { return mark.name }
  nouns.inflect(mark.name, is_plural)
}
