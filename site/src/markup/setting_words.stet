// The words that are proved to make a number a time or a temperature. They're listed apart from the
// reader's own table, so that a slip there can't change what's claimed.
import ../amounts/amount { begins_with_word }
import ../amounts/numerals { read_number }

const words: List<Text> = [
  "second", "sec", "minute", "min", "hour", "hr", "day", "week", "°f", "°c", "°", "degree",
  "fahrenheit", "celsius",
]

const phrase_enders: List<Text> = ["and", "then", "until", "or", "for"]

// Whether the text after a number gives it nothing to count, so that it could be either.
pub spec fn ends_phrase(text: [u8]) -> Bool {
  text.first() is none | some('.' | ',' | ';' | ':' | '!' | '?' | ')')
    or (text.first() == ' ' and any word in phrase_enders { begins_with_word(text[1..], word) })
}

pub spec fn is_unit(text: [u8]) -> Bool {
  any word in words { begins_with_word(text, word) }
}

// The unit comes at once, or after a space or a hyphen.
pub spec fn begins_with_unit(text: [u8]) -> Bool {
  if text.first() is some(' ' | '-') { is_unit(text[1..]) } else { is_unit(text) }
}

// Whether the text begins with a number in figures, and then one of those units.
pub spec fn is_time_or_temperature(text: Str) -> Bool {
  read_number(text) is some((_, rest)) and begins_with_unit(rest)
}

// The same, of a text that a claim has put together, which can't be passed to `read_number`.
pub spec fn spells_time_or_temperature(bytes: [u8]) -> Bool {
  any text: Text { text.bytes == bytes and is_time_or_temperature(text) }
}
