// A measure that leads into a mark but is no part of it, as in "a ladle of the {sauce}". It can't
// be counted, so it's only looked for to keep the step from taking all of the sauce.
import ../amounts/amount { Amount, with_unit }
import ../amounts/fraction { Fraction }
import ../amounts/nouns
import ./descriptions { can_follow_the, only_tells_state, tells_state_or_flavor }
import ./mark { Mark }
import ./numbers { after_loose_number }
import ./request { the_leftovers }
import ./sense { after_all_but }
import ./words { after_words, definite_words, is_content_word, with_plain_spaces }

// In bytes, with all the words between the measure and the mark.
pub const longest_phrase = 120

// As in "a good big ladle".
const most_sizing_words = 2

const spoons: List<Text> = ["ladle", "ladleful", "spoon", "spoonful", "scoop", "dollop", "handful"]
const after_unit: List<Text> = ["", "more", "each", "or so", "or two", "or more", "and a half"]
const between_words = ascii_set(" -~()[]")

// "[8] slices of the {cake}" only says how to cut it.
const cuts: List<Text> = ["] slices", "] pieces", "] strips", "] cubes", "] sheets"]

// `before` is all of the step that's before the mark.
pub fn leads_into(before: Str, named: Mark) -> Bool {
  if named.amount() is not none { return false }
  text = "{before.last_bytes(longest_phrase)}{named.lead}{named.figure}{named.link}"
  phrase = with_plain_spaces(text).lower_ascii()
  for end, byte in reverse phrase.bytes {
    if byte != ' ' { continue }
    (measure, link) = (phrase[..end], phrase[end..].trim())
    is_measured = match after_words(link, "of") {
      some(rest) =>
        leads_to_name(rest) and ends_with_measure(measure.trim_end_chars(ascii_set(".,")))
      none => named.kind == :mixture and measures_without_of(measure, link)
    }

    if is_measured { return true }
  }

  false
}

// A scoop or a handful is read as a count, but says nothing of how much it holds.
pub fn has_no_size(measure: Amount) -> Bool {
  measure.family is :count(noun) and spoons.any(spoon => noun.ends_with(spoon))
}

// "Two cups warm {sauce}" is a measure, but "in a cup whisk {sauce}" and "in a bowl scoop {sauce}"
// aren't.
fn measures_without_of(measure: Str, link: Str) -> Bool {
  is_close = if measure.ends_with("]") { can_follow_the(link) } else { only_tells_state(link) }
  if not is_close or not could_all_describe(link) { return false }
  last = words_of(measure).last() else return false
  with_unit(Fraction(1), after_loose_number(last) else last).0.family is not :count(_)
    and ends_with_measure(measure)
}

fn leads_to_name(text: Str) -> Bool {
  could_all_describe(
    after_words(text, the_leftovers) else after_words(text, definite_words) else text
  )
}

// "Sweet and sour" describes the next name, but "water and" doesn't.
fn could_all_describe(text: Str) -> Bool {
  var can_go_on = false
  for word in text.replace(",", " and").words() {
    if not is_content_word(word) and not (word == "and" and can_go_on) { return false }
    can_go_on = tells_state_or_flavor(word)
  }

  true
}

// A comma stays on its word, unless the measure goes on past it.
fn words_of(text: Str) -> List<Text> {
  whole = text.replace(", fixed", "").replace(", or ", " or ")
  spaced = whole.replace(",", ", ").replace("–", " ").replace("—", " ")
  spaced.split_in(between_words).filter(word => not word.is_empty()).map(word => Text(word))
}

fn ends_with_measure(text: Str) -> Bool {
  if cuts.any(cut => text.ends_with(cut)) { return false }
  parts = words_of(text)
  for start in 0..parts.size {
    ending = parts[start..].join(" ")

    if is_measure(ending) { return true }

    // "The last ladle" is all that's left, but "all but the last ladle" isn't.
    if after_all_but(ending) is some(kept) and after_words(kept, "the last") is some(unit) {
      if is_unit(unit) { return true }
    }
  }

  false
}

fn is_measure(text: Str) -> Bool {
  var rest = after_loose_number(text) else return false
  while after_loose_number(rest) is some(after) { rest = after }

  for _ in 0..=most_sizing_words {
    if is_unit(rest) { return true }
    (word, some(after)) = rest.cut(' ') else return false
    if not is_content_word(word) { return false }
    rest = after
  }

  false
}

fn is_unit(text: Str) -> Bool {
  (word, after) = text.cut(' ')
  if spoons.has(nouns.key(word)) { return after_unit.has(after else "") }

  // A word such as "sticks" is only a unit if more is to come.
  unfinished = "{text} "
  (measure, rest) = with_unit(Fraction(1), unfinished)
  measure.family != :count("") and after_unit.has(rest.trim())
}
