// The words that say how an amount is meant, as in "another [1 tbsp butter]".
import ./request { Request, after_words, the_rest }

pub type Sense =
  | plain
  | extra      // another 1 tbsp butter
  | remaining  // the remaining 3 tbsp butter

const extras = "another,an extra,a further"
const hedges = "about,around,roughly,approximately,a scant,scant,a generous,a heaping,heaping"

// Drops a word such as "about" or "another" from the front.
pub fn without_hedge(text: Str) -> Str {
  after_words(text, extras) else after_words(text, hedges) else text
}

// Reads the sense at the front of a mark, and returns it with the words that follow.
pub fn read_sense(phrase: Str) -> (Sense, Str) {
  if after_words(phrase, extras) is some(rest) { return (Sense.extra, rest) }
  (Sense.plain, without_hedge(phrase))
}

// The sense that the end of `prose` gives to the request after it, and where its words start.
pub fn sense_before(prose: Str, asks: Request) -> (Sense, Int)? {
  if asks is not :measured(_) { return none }
  unhedged = before_words(prose, hedges) else prose
  if before_words(unhedged, extras) is some(earlier) { return (Sense.extra, earlier.size) }
  (Sense.remaining, (try before_words(unhedged, the_rest)).size)
}

// What comes before the first of the comma-separated `phrases` that `text` ends with.
fn before_words(text: Str, phrases: Str) -> Str? {
  lower = (text.strip_suffix("\u{a0}") else text).trim_end().lower_ascii()
  for phrase in phrases.split(',') {
    earlier = lower.strip_suffix(phrase) else continue
    if earlier.bytes.last() is not some('a'..='z') { return text[..earlier.size] }
  }

  none
}
