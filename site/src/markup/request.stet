// The words at the front of a mark, which say how much it asks for.
import ../amounts/amount { Amount, read_amount, with_unit }
import ../amounts/fraction { Fraction }
import ./setting_words { is_time_or_temperature }
import ./settings
import ./words { after_words, definite_words }

pub type Request =
  | unmeasured        // salt
  | measured(Amount)  // 2 cups flour
  | mentioned         // the sauce
  | portion(Portion)

// Whether it names something without saying how much.
pub fn Request.is_bare(self) -> Bool { self is :mentioned | :unmeasured }

// A part of something that an earlier step has set aside.
pub type Portion =
  | share(Fraction)          // half the sauce
  | share_of_rest(Fraction)  // half the remaining sauce, or all of it
  | amount(Amount)           // 1 cup of the sauce

table NumberWord | words: Str                                  | top: Int | bottom: Int {
  one_and_a_half | "one and a half"                            | 3        | 2
  half           | "half,a half,one half,one-half"             | 1        | 2
  third          | "third,a third,one third,one-third"         | 1        | 3
  two_thirds     | "two thirds,two-thirds"                     | 2        | 3
  quarter        | "quarter,a quarter,one quarter,one-quarter" | 1        | 4
  fourth         | "a fourth,one fourth,one-fourth"            | 1        | 4
  three_quarters | "three quarters,three-quarters"             | 3        | 4
  fifth          | "a fifth,one fifth,one-fifth"               | 1        | 5
  sixth          | "a sixth,one sixth,one-sixth"               | 1        | 6
  eighth         | "an eighth,one eighth,one-eighth"           | 1        | 8
  dozen          | "a dozen,one dozen,twelve"                  | 12       | 1
  one            | "a,an,one"                                  | 1        | 1
  two            | "two"                                       | 2        | 1
  three          | "three"                                     | 3        | 1
  four           | "four"                                      | 4        | 1
  five           | "five"                                      | 5        | 1
  six            | "six"                                       | 6        | 1
  seven          | "seven"                                     | 7        | 1
  eight          | "eight"                                     | 8        | 1
  nine           | "nine"                                      | 9        | 1
  ten            | "ten"                                       | 10       | 1
}

// These begin as a number does, but aren't one.
pub const not_numbers =
  "a little,a few,a bit,a couple,a touch,a drizzle,half and half,half & half,five spice"

pub const the_rest = "the rest of the,the rest of,rest of the,the remainder of the,the remaining,remaining,the other,the last of the,what remains of the,what's left of the,what’s left of the"

// "The leftover [rice]" can be yesterday's, so those words only count after a share.
pub const the_leftovers =
  "{the_rest},the leftover,your remaining,what is left of the,what is left of your"

// Reads a request from the front of `text`, and returns it with the name that follows.
pub fn read_request(text: Str) -> (Request, Str) {
  if after_words(text, "all of,all") is some(rest)
      and read_share(Fraction(1), rest) is some(found) {
    return found
  }

  if after_words(text, the_rest) is some(rest) {
    return read_named_portion(rest) else (Request.portion(:share_of_rest(Fraction(1))), rest)
  }

  if after_words(text, "the") is some(rest) {
    return read_named_portion(rest) else (Request.mentioned, rest)
  }

  (quantity, after) = read_quantity(text) else return (Request.unmeasured, text)
  rest = after_of(after)
  if is_share(quantity) and read_share(quantity.size, rest) is some(found) { return found }
  match after_words(rest, the_rest) else after_words(rest, "the") {
    some(name) => (Request.portion(:amount(quantity)), name)
    none => (Request.measured(quantity), rest)
  }
}

fn read_share(share: Fraction, text: Str) -> (Request, Str)? {
  if after_words(text, the_leftovers) is some(name) {
    return (Request.portion(:share_of_rest(share)), name)
  }

  (Request.portion(:share(share)), try after_words(text, definite_words))
}

// Reads the end of "the other half of the dough", or of "the remaining 2 tbsp butter".
fn read_named_portion(text: Str) -> (Request, Str)? {
  (quantity, after) = try read_quantity(text)
  rest = after_of(after)
  if is_share(quantity) and read_share(quantity.size, rest) is some(found) { return found }
  (Request.portion(:amount(quantity)), after_words(rest, "the") else rest)
}

// "1/3 of the eggs" is a share of them, but "3 of the eggs" is three eggs.
pub fn is_share(quantity: Amount) -> Bool {
  quantity.family == :count("") and quantity.size.floor() == 0
}

// Reads an amount in figures or in words. A time or a temperature is never one.
pub fn read_quantity(text: Str) -> (Amount, Str)? {
  claim result is none or not is_time_or_temperature(text)

  if settings.read_setting(text) is not none { return none }
  (quantity, rest) = read_amount(text) else try read_words(text)

  // This keeps "2% milk", "00 flour" and "2-quart dish" as names.
  ends_cleanly = rest.is_empty() or rest.starts_with(" ") or rest.starts_with(". ") or rest == "."
  if quantity.size.is_zero() or not ends_cleanly { return none }
  (quantity, rest)
}

fn read_words(text: Str) -> (Amount, Str)? {
  if after_words(text, not_numbers) is not none { return none }
  for number in NumberWord.all {
    after = after_words(text, number.words) else continue
    name = after_words(after, "of a,of an,a,an") else after
    if settings.read_setting_unit(name) is not none { return none }
    spoken = text[..text.size - name.size].trim_end()
    return with_unit(Fraction(number.top, number.bottom), text[spoken.size..])
  }

  none
}

// What follows a number that's spelled out. The "a" in "to a second tray" isn't one.
pub fn after_number_word(text: Str) -> Str? {
  if after_words(text, "a,an") is not none { return none }
  for number in NumberWord.all {
    if after_words(text, number.words) is some(rest) { return rest }
  }

  none
}

// Skips what joins an amount to its name, as in "2 tbsp. of oil" or "1 cup more of the sauce".
pub fn after_of(text: Str) -> Str {
  rest = after_more(text) else text.trim_prefix(".").trim_start()
  after_words(rest, "of") else rest
}

// What follows "more", if that comes first in the text after an amount.
pub fn after_more(text: Str) -> Str? {
  rest = try after_words(text.trim_prefix(".").trim_start(), "more,additional")
  if after_words(rest, "or less") is none { rest } else { none }
}
