// A volume or a weight that's given twice, as in [1 cup (120 g) flour].
import ../amounts/amount { Amount }
import ../amounts/conversion { Substance, is_butter }
import ../amounts/fraction { Fraction }
import ../amounts/numerals { read_number }
import ./mark { Mark }
import ./mark_reader { read_phrase }
import ./packages { has_package_or_each }
import ./preparations
import ./request { after_of, read_quantity }
import ./setting_words { spells_time_or_temperature }
import ./words { starts_word }

// The one in parentheses, which is shown but never counted.
pub data Second { amount: Amount, figure: Text, follows_name: Bool }

// Like the words of preparation, these are about all of the mark's amount.
const plain_notes: List<Text> = [
  "",
  "fixed",
  "divided",
  "packed",
  "room temperature",
  "at room temperature",
]

const rough_signs: List<Text> = ["~", "≈"]

// The "x" of "(2x400g)" isn't one of these.
const range_signs: List<Text> = ["-", "–", "—", "~", "to ", "or "]

// Reads an ingredient's phrase and notes, if they have a pair.
pub fn read(phrase: Str, notes: [Text]) -> Mark? {
  claim if result is some(found) { found.spares_settings() }

  if read_in_phrase(phrase, notes) is some(found) { return found }

  // In "1 cup flour, plus more (30 g)", the weight isn't the cup's.
  for index, note in notes {
    (words, aside) = note.cut('(')
    if not is_plain_note(words.trim().lower_ascii()) { break }
    rest = aside else continue
    if not rest.ends_with(")") { break }
    others = notes[..index] + [Text(words.trim())] + notes[index + 1..]
    return read_in_phrase("{phrase} ({rest}", others)
  }

  none
}

fn is_plain_note(note: Str) -> Bool {
  plain_notes.has(note) or preparations.is_note(note.words().list())
}

fn read_in_phrase(phrase: Str, notes: [Text]) -> Mark? {
  claim if result is some(found) { found.spares_settings() }

  for at, byte in phrase.bytes {
    if byte != '(' { continue }
    (aside, some(after)) = phrase[at + 1..].cut(')') else break
    figure = aside.trim()
    other = read_alone(figure) else continue
    before = phrase[..at].trim_end()
    gap = if after.is_empty() or after.starts_with(" ") or after.starts_with(".") {
      ""
    } else {
      " "
    }

    found = read_phrase(:ingredient, "{before}{gap}{after}", notes)

    // The ounces in "2 (6 oz) cups yogurt" are the size of each cup.
    figure_end = found.lead.size + found.figure.size
    if before.size < figure_end or not is_pair(found, other) { break }
    follows_name = before.size > figure_end + found.link.size
    return Mark { ..found, second: Second { amount: other, figure, follows_name } }
  }

  none
}

// The amount, if there's nothing else in the text.
fn read_alone(text: Str) -> Amount? {
  claim result is none or not spells_time_or_temperature("{text} ")

  // A word such as "stick" is only a unit if more is to come.
  (found, rest) = try read_quantity("{text} ")
  if rest is " " | ". " { found } else { none }
}

// Whether a range or a ~ stands where a pair's second amount would, as in [1 cup (~120 g) flour].
pub fn has_estimate(found: Mark) -> Bool {
  if found.kind != :ingredient { return false }

  // Parentheses that aren't a pair's are read into the name, as in "(~1 stick) of butter".
  name = found.name.strip_prefix("(")?.cut(')').1 else found.name
  named = Mark { ..found, name: after_of(name) }
  estimates_in(found).any(other => is_pair(named, other))
}

// Whether one could be the size of all that's counted, as in [2 eggs (~100 g)].
pub fn has_size_of_several(found: Mark) -> Bool {
  count = found.amount() else return false
  is_several = count.family is :count(_) and not count.size.is_at_most(Fraction(1))
  if not is_several or found.is_fixed { return false }

  spaced = found.words().lower_ascii().split_in(ascii_set("(),/")).join(" ")
  not is_of_one(spaced) and estimates_in(found).any(size => size.family is not :count(_))
}

fn estimates_in(found: Mark) -> List<Amount> {
  asides = "{found.name}{found.notes}".split('(').list()[1..].map(part => Text(part.cut(')').0))
  asides
    .filter(aside => not is_of_one(aside))
    .flat_map(aside => aside.split(',').list().filter_map(clause => estimate_in(clause.trim())))
}

fn is_of_one(words: Str) -> Bool {
  has_package_or_each(words) or words.words().list().has("per")
}

// It has to open or close the clause, since "cut into 2-3 oz pieces" is as true at any yield.
fn estimate_in(clause: Str) -> Amount? {
  for at in 0..clause.size {
    if not starts_word(clause, at) { continue }
    (found, rest) = read_estimate("{clause[at..]} ") else continue
    if at == 0 or rest is " " | ". " { return found }
  }

  none
}

// Reads "~120 g", or the upper end of "120-130 g".
fn read_estimate(text: Str) -> (Amount, Str)? {
  rough = after_sign(text, rough_signs)
  read_quantity(after_lower_end(rough else text) else try rough)
}

fn after_lower_end(text: Str) -> Str? { after_sign((try read_number(text)).1, range_signs) }

fn after_sign(text: Str, signs: [Text]) -> Str? {
  for sign in signs {
    if text.trim_start().strip_prefix(sign) is some(rest) { return rest.trim_start() }
  }

  none
}

fn is_pair(found: Mark, other: Amount) -> Bool {
  first = found.amount() else return false
  if found.name.words().list().any(word => word is "each" | "per") { return false }
  substance = Substance { is_butter: is_butter(found.name) }
  substance.dimension(first.family) is not none and substance.dimension(other.family) is not none
}
