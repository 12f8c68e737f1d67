// The words that say how an amount is meant, as in "another [1 tbsp butter]".
import ../amounts/amount { Amount, begins_with_letter }
import ../amounts/numerals { read_number }
import ./request { Request, after_more, read_quantity, read_request, the_rest }
import ./unclear_shares
import ./words { after_words, before_words }

pub type Sense =
  | plain
  | extra                     // another 1 tbsp butter
  | remaining                 // the remaining 3 tbsp butter
  | all_but                   // all but a quarter of the sauce
  | all_but_unmarked(Amount)  // all but 1 cup of the {sauce}, where the cup doesn't scale
  | loosely_measured          // a ladle of the {sauce}
  | unclear_share             // half the sweet and sour {sauce}

const all_but = "all but"
const extras = "another,an extra,a further,an additional"

// These can come between "all but" and the amount that it leaves.
const before_amount_left = "{the_rest},the last,the,a"

const hedges = "about,around,roughly,approximately,a scant,scant,a generous,a heaping,heaping"

// "An extra virgin olive oil" isn't one more of anything.
const qualities = "virgin,sharp,firm,lean,fine,dry,dark"

// Drops a word such as "about" or "another" from the front.
pub fn without_hedge(text: Str) -> Str {
  after_words(text, extras) else after_words(text, hedges) else text
}

pub fn before_hedge(text: Str) -> Str { before_words(text, hedges) else text }

// What follows "all but", "all but about" or the "all but the last" before a figure.
pub fn after_all_but(text: Str) -> Str? {
  rest = without_hedge(try after_words(text, all_but))
  if after_words(rest, before_amount_left) is some(figure) and read_number(figure) is not none {
    return figure
  }

  rest
}

// Reads the sense at the front of a mark, and returns it with the words that follow.
pub fn read_sense(phrase: Str) -> (Sense, Str) {
  // "[all but the crusts]" gives no amount to leave, and stays a name.
  if after_all_but(phrase) is some(rest) and not read_request(rest).0.is_bare() {
    return (Sense.all_but, rest)
  }

  if counts_by_article(phrase) { return (Sense.plain, phrase) }
  if after_words(phrase, extras) is some(rest) { return (Sense.extra, without_hedge(rest)) }
  (Sense.plain, without_hedge(phrase))
}

// "Another egg" is given its number, so that there's a figure to scale.
pub fn with_implied_one(phrase: Str) -> Text {
  rest = after_words(phrase, extras) else return phrase
  has_no_number = begins_with_letter(rest) and read_request(without_hedge(rest)).0 == :unmeasured
  is_countable = read_quantity("a {rest}") is not none and after_words(rest, qualities) is none
  if not has_no_number or not is_countable or counts_by_article(phrase) { return phrase }
  "{phrase.trim_suffix(rest)}1 {rest}"
}

// "1 more tbsp butter" becomes "1 tbsp more butter", so that its figure is in one piece.
pub fn with_more_after_unit(phrase: Str) -> Text {
  for at, byte in phrase.bytes {
    if byte != ' ' { continue }
    after = after_more(phrase[at..]) else continue
    if before_words(phrase[..at], "an") is not none { break }
    joined = "{phrase[..at]} {after}"
    (_, rest) = read_quantity(without_hedge(joined)) else break
    if rest.size >= after.size { break }
    more = phrase[at..].trim_suffix(after).trim()
    return "{joined.trim_suffix(rest)} {more}{rest.trim_prefix(".")}"
  }

  phrase
}

// "1 tbsp more butter" is another tablespoon. `link` is what's between the figure and the name.
pub fn Sense.with_link(self, link: Str, asks: Request) -> Sense {
  if self != :plain { return self }
  if after_more(link) is not none { return :extra }
  if unclear_shares.is_in_link(link, asks) { :unclear_share } else { :plain }
}

// The "a" is the number in "a heaping cup" and "an extra large egg", but not in "a heaping ½ cup".
fn counts_by_article(phrase: Str) -> Bool {
  has_unit = read_quantity(phrase) is some((quantity, _)) and quantity.family != :count("")
  has_unit or after_words(phrase.cut(',').0, "an extra large") is not none
}

// The sense that the end of `prose` gives to the request after it, and where its words start.
pub fn sense_before(prose: Str, asks: Request) -> (Sense, Int)? {
  if asks.is_bare() { return none }
  unhedged = before_hedge(prose)
  before_amount = before_words(unhedged, before_amount_left) else unhedged
  if before_words(before_amount, all_but) is some(earlier) { return (Sense.all_but, earlier.size) }

  if asks is not :measured(_) { return none }
  if before_words(unhedged, extras) is some(earlier) { return (Sense.extra, earlier.size) }
  (Sense.remaining, (try before_words(unhedged, the_rest)).size)
}
