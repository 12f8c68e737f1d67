// Everyday words that say where a number is, and where its phrase ends.
import ../amounts/amount { after_noun, begins_with_letter, begins_with_word }
import ../amounts/numerals { read_number }
import ./request { after_words }
import ./setting_words { ends_phrase }
import ./settings { after_gap, after_number }

// These go on to something else, so none of them is a part of a name.
pub const joining_words: List<Text> = [
  "and", "then", "until", "till", "or", "but", "plus", "so", "if", "as", "when", "while", "once",
  "before", "after", "for", "to", "at", "in", "into", "on", "onto", "over", "under", "with",
  "without", "from", "by", "per", "each",
]

// Nor do these name what a number counts, as in "[5] a side" and "[10] longer".
const afterthoughts: List<Text> = [
  "a", "an", "the", "longer", "again", "ahead", "total", "uncovered",
]

// These are never read as an amount.
const large_numbers = "eleven,thirteen,fourteen,fifteen,sixteen,seventeen,eighteen,nineteen,twenty,thirty,forty,fifty,sixty,seventy,eighty,ninety"

const loose_numbers = "a,an,another,few,several,couple of,couple"

// Whether the text that follows a number begins with something for it to count.
pub fn names_something(text: Str) -> Bool {
  claim if ends_phrase(text) { not result }

  if text.bytes.first() is none | some('-' | '.' | ',' | ';' | ':' | '!' | '?' | ')') {
    return false
  }

  name = after_gap(text)
  if begins_with_any(name, joining_words) or begins_with_any(name, afterthoughts) { return false }
  if not begins_as_name(name) { return false }

  // "More" needs a noun of its own.
  rest = after_noun(name, "more") else after_noun(name, "extra") else return true
  begins_as_name(after_gap(rest)) and not begins_with_any(after_gap(rest), joining_words)
}

fn begins_as_name(text: Str) -> Bool {
  begins_with_letter(text) or read_number(text) is not none or text.bytes.first() is some('[' | '{')
}

// "Over-easy" doesn't begin with the word "over".
fn begins_with_any(text: Str, choices: [Text]) -> Bool {
  claim if (any word in choices { begins_with_word(text, word) }) { result }

  choices.any(word => after_noun(text, word) is some(rest) and not rest.starts_with("-"))
}

// What follows a number in figures or in words, even one that's too large to be read.
pub fn after_any_number(text: Str) -> Str? {
  (after_number(text) else try after_words(text, large_numbers)).trim_start()
}

// The same, where "a" and "few" count as numbers too.
pub fn after_loose_number(text: Str) -> Str? {
  after_any_number(text) else after_words(text, loose_numbers)
}

// Whether the words begin with one of the comma-separated `phrases`.
pub fn is_among(words: Str, phrases: Str) -> Bool { after_words(words, phrases) is not none }
