// Why a mark is left unread. It's shown as it was typed, and neither listed nor scaled.
import ../amounts/numerals { read_number }
import ./mark { Kind, Mark }
import ./numbers { after_range, has_measure }
import ./packages { sizes_each_one }
import ./pairs
import ./request { read_quantity }
import ./settings { after_celsius, read_setting }
import ./unclear_shares
import ./words { after_words, before_words, begins_with_phrase, starts_word }

pub type Slip = unclosed(Kind) | nameless | range | unclear_number | second_amount | unclear_share

// Only the first word of "two fifths of" is read as a number, which would leave one of these.
const unread_fractions = "thirds of the,quarters of the,fourths of,fifths of,sixths of,sevenths of,eighths of,ninths of,tenths of"

// A number after one of these is an amount, where another might only describe the food.
const joiners = "plus,+,and,&,or,minus,less"
const estimates = "from,about,up to,at least"

// A number that's left in the name wouldn't be scaled, so it's refused and not shown wrongly.
pub fn slip_in(found: Mark) -> Slip? {
  is_bare_amount = found.kind == :ingredient and found.request is :measured(_)
  if found.name.is_empty() and not is_bare_amount { return :nameless }
  if found.is_fixed { return none }

  from_figure = "{found.figure}{found.link}{found.name}"
  if is_range(from_figure) { return :range }
  if has_unclear_number(from_figure, found.name) { return :unclear_number }
  if unclear_shares.spoils_from_inside(found, from_figure) { return :unclear_share }
  if has_second_amount(found) { :second_amount } else { none }
}

fn has_unclear_number(from_figure: Str, name: Str) -> Bool {
  if read_setting(from_figure) is none and read_number(from_figure) is some((_, rest)) {
    if rest.starts_with("/") { return true }
  }

  is_part_of_number(name.cut(' ').0) or begins_with_phrase(name, unread_fractions)
}

// These are what's left of "two and a half", or the whole of "-1" or of a number that's too long.
fn is_part_of_number(word: Str) -> Bool {
  word == "and"
    or word == "or"
    or word == "to"
    or (word.to_int() is not none and read_number(word) is none)
}

fn has_second_amount(found: Mark) -> Bool {
  // A temperature can open the name, and directly after the amount even "4 C" is one.
  can_be_cups = found.figure.is_empty() and read_setting(found.name) is none
  food = if can_be_cups { found.name[..] } else { after_celsius(found.name) else found.name }
  described = "{food}{found.notes}"
  if has_amount_after(joiners, described) { return true }
  if found.request.is_bare() and has_amount_as_note(described) { return true }
  if pairs.has_estimate(found) { return true }
  is_sized = has_measure(described) or has_amount_after(estimates, described)
  is_sized and not sizes_each_one(found)
}

fn has_amount_after(phrases: Str, text: Str) -> Bool {
  for at in 0..text.size {
    if not starts_word(text, at) { continue }
    rest = after_words(text[at..], phrases) else continue
    if is_about_cutting(text[..at]) { continue }
    is_added = after_words(text[at..], "plus,+") is not none and read_quantity(rest) is not none
    if is_added or begins_with_amount(rest) { return true }
  }

  false
}

// Whether it ends as "cut into" and "cut in 6" do, before "about 8" and "or 8".
fn is_about_cutting(before: Str) -> Bool {
  before_words(before.trim_end_chars(ascii_set("0123456789 ")), "in,into") is not none
}

fn has_amount_as_note(text: Str) -> Bool {
  text.split_in(ascii_set(",("))[1..].any(note => begins_with_amount(note.trim_start()))
}

// With no unit, "a" and "half" are seldom amounts here, as in "or a neutral oil".
fn begins_with_amount(text: Str) -> Bool {
  words = text.cut_in(ascii_set(",)")).0
  (quantity, rest) = read_quantity(words) else return is_range(words)
  if rest.starts_with(" times") { return false }
  quantity.family != :count("") or after_words(words, "a,an,half") is none
}

fn is_range(text: Str) -> Bool {
  (_, rest) = read_number(text) else return false
  read_setting(text) is none and after_range(rest) is not none
}
