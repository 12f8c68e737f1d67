// Everyday words that say where a number is, and where its phrase ends.
import ./request { after_words }
import ./settings { after_number }

// These go on to something else, so none of them is a part of a name.
pub const joining_words: List<Text> = [
  "and", "then", "until", "till", "or", "but", "plus", "so", "if", "as", "when", "while", "once",
  "before", "after", "for", "to", "at", "in", "into", "on", "onto", "over", "under", "with",
  "without", "from", "by", "per", "each",
]

// These are never read as an amount.
const large_numbers = "eleven,thirteen,fourteen,fifteen,sixteen,seventeen,eighteen,nineteen,twenty,thirty,forty,fifty,sixty,seventy,eighty,ninety"

const loose_numbers = "a,an,another,few,several,couple of,couple"

// What follows a number in figures or in words, even one that's too large to be read.
pub fn after_any_number(text: Str) -> Str? {
  (after_number(text) else try after_words(text, large_numbers)).trim_start()
}

// The same, where "a" and "few" count as numbers too.
pub fn after_loose_number(text: Str) -> Str? {
  after_any_number(text) else after_words(text, loose_numbers)
}
