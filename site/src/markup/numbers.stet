// Where a number is, in figures or in words, and where its phrase ends.
import ../amounts/amount { after_noun, begins_with_letter, begins_with_word, read_amount }
import ../amounts/numerals { read_number }
import ./request { after_number_word }
import ./setting_words { ends_phrase }
import ./words { after_gap, after_words, joining_words, starts_word }

// Like the joining words, these give a number nothing to count, as in "[5] a side".
const afterthoughts: List<Text> = [
  "a", "an", "the", "longer", "again", "ahead", "total", "uncovered",
]

// These are never read as an amount.
const large_numbers = "eleven,thirteen,fourteen,fifteen,sixteen,seventeen,eighteen,nineteen,twenty,thirty,forty,fifty,sixty,seventy,eighty,ninety"

const loose_numbers = "a,an,another,few,several,couple of,couple"

// The sides of "9x13" are read as a range is.
const range_and_side_signs: List<Text> = ["-", "–", "—", "to ", "or ", "x", "×", "by "]

// Whether the text that follows a number begins with something for it to count.
pub fn names_something(text: Str) -> Bool {
  claim if ends_phrase(text) { not result }

  if text.bytes.first() is none | some('-' | '.' | ',' | ';' | ':' | '!' | '?' | ')') {
    return false
  }

  name = after_gap(text)
  if begins_with_any_noun(name, joining_words) or begins_with_any_noun(name, afterthoughts) {
    return false
  }

  if not begins_as_name(name) { return false }

  // "More" needs a noun of its own.
  rest = after_noun(name, "more") else after_noun(name, "extra") else return true
  begins_as_name(after_gap(rest)) and not begins_with_any_noun(after_gap(rest), joining_words)
}

fn begins_as_name(text: Str) -> Bool {
  begins_with_letter(text) or read_number(text) is not none or text.bytes.first() is some('[' | '{')
}

// "Over-easy" doesn't begin with the word "over".
fn begins_with_any_noun(text: Str, choices: [Text]) -> Bool {
  claim if (any word in choices { begins_with_word(text, word) }) { result }

  choices.any(word => after_noun(text, word) is some(rest) and not rest.starts_with("-"))
}

// What follows a number in figures or in words, even one that's too large to be read.
pub fn after_any_number(text: Str) -> Str? {
  (after_number(text) else try after_words(text, large_numbers)).trim_start()
}

// The same, where "a" and "few" count as numbers too.
pub fn after_loose_number(text: Str) -> Str? {
  after_any_number(text) else after_words(text, loose_numbers)
}

pub fn after_number(text: Str) -> Str? { read_number(text)?.1 else after_number_word(text) }

// What follows the second half of a range, such as " to 30", if `text` begins with one.
pub fn after_range(text: Str) -> Str? {
  for sign in range_and_side_signs {
    high = text.trim_start().strip_prefix(sign) else continue
    if after_number(high.trim_start()) is some(rest) { return rest }
  }

  none
}

pub fn has_measure(text: Str) -> Bool {
  for at in 0..text.size {
    if not starts_word(text, at) { continue }
    if read_amount(text[at..]) is some((found, _)) and found.family is not :count(_) { return true }
  }

  false
}

// 1,500 is fifteen hundred to some cooks, and one and a half to others.
pub fn has_comma_in_number(text: Str) -> Bool {
  for at in 2..text.size {
    if text[at - 1] == ',' and text[at - 2].is_digit() and text[at].is_digit() { return true }
  }

  false
}
