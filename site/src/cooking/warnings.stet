// What the cook is told about how a step is worded. None of it changes what a step gets. To add a
// warning, give it a case and a message here, and have `trouble_with` look for it.
import ../markup/mark { Mark }
import ../markup/packages
import ../markup/pairs
import ../markup/pieces { Piece }
import ../markup/recipe { Recipe }
import ../markup/stray_numbers
import ../markup/words { with_plain_spaces }
import ./plan { Event }
import ./problems { Problem, Trouble }
import ./weights { Weights }

pub type Warning =
  | unmarked_amount                          // 2 cups [flour]
  | lone_number                              // cut into [8].
  | stray_number(words: Text)                // [twenty almonds]
  | pair_disagrees                           // [1 cup milk (300 ml)]
  | size_of_several                          // [2 eggs (~100 g)]
  | uncounted_package(counted: Text)         // [14 oz can tomatoes]
  | parted_amount(food: Text, joined: Text)  // [2] large [eggs]

// `source` is the piece as it was typed.
pub fn Warning.message(self, source: Str) -> Text {
  match self {
    :unmarked_amount =>
      "“{source}” won’t scale outside a mark. Bracket it, with “, fixed” if it shouldn’t scale."
    :lone_number =>
      "This number won’t scale. Say what it counts, as in “[12] balls”, or add “, fixed”."
    :stray_number(words) =>
      "The number in “{words}” won’t scale. Give one plain amount, as in [3 eggs] or [50 g ginger]."
    :pair_disagrees =>
      "The two amounts in “{source}” are more than 10% apart. Only the first is counted."
    :size_of_several =>
      "The size in “{source}” won’t scale. Give the size of one, as in “(~50 g each)”."
    :uncounted_package(counted) =>
      "This scales the package’s size. Give a count too, as in “[{counted}]”."
    :parted_amount(food, joined) =>
      "This amount isn’t listed. If it’s that of the {food}, write “[{joined}]”."
  }
}

// Finds the warnings, and the marks that were left unread. `events` has what the other marks did.
pub fn problems_in(recipe: Recipe, weights: Weights, events: [Event]) -> List<Problem> {
  listed = Set.of(events.filter(event => event.is_listed()).map(event => event.at))
  var found = List<Problem>()
  for step in recipe.steps {
    for index, piece in step.pieces {
      if trouble_with(piece, step.pieces[index + 1..], weights) is some(trouble) {
        found.push(Problem { at: piece.start, step: step.number, name: piece.source, trouble })
      }

      // This comes on top of any other, but only for a mark that adds to the list.
      :mark(mark) = piece.meaning else continue
      if listed.has(piece.start) and stray_numbers.find(mark) is some(words) {
        trouble = Trouble.wording(:stray_number(words))
        found.push(Problem { at: piece.start, step: step.number, name: mark.name, trouble })
      }
    }
  }

  found
}

// A piece gets the first of these that fits. `later` is the rest of its step.
fn trouble_with(piece: Piece, later: [Piece], weights: Weights) -> Trouble? {
  warning: Warning = match piece.meaning {
    :slip(slip) => return :slip(slip)
    :unmarked_amount => :unmarked_amount
    :lone_number => :lone_number
    :mark(mark) if weights.disagrees_with(mark) => :pair_disagrees
    :mark(mark) if pairs.has_size_of_several(mark) => :size_of_several
    :mark(mark) if packages.with_count(mark) is some(counted) => :uncounted_package(counted)
    :mark(mark) => try parted_amount(mark, later)
    :prose | :setting(_) => return none
  }

  :wording(warning)
}

// Just one word keeps the amount of "[2] large [eggs]" off the list.
fn parted_amount(measure: Mark, later: [Piece]) -> Warning? {
  if not measure.name.is_empty() { return none }
  next = try later.find_where(piece => piece.meaning is :mark(_))
  :mark(named) = later[next].meaning else return none
  if named.kind != :ingredient or not named.figure.is_empty() { return none }

  between =
    with_plain_spaces("{later[..next].map(piece => piece.source).join("")}{named.lead}{named.link}")
  [word] = between.words().list() else return none
  ends_phrase = word.bytes.last() is some('.' | ',' | ';' | ':' | '!' | '?')
  if ends_phrase or word.equals_no_case_ascii("of") { return none }
  Warning.parted_amount(named.name, "{measure.words()} {word} {named.name}")
}
