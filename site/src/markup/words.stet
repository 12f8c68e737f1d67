// Finds words and phrases in a text, and lists the small words that several readers look for. A
// list that's one string has commas between its phrases.

// These are read just as "the" is, so "half this {sauce}" is a share.
pub const definite_words = "the,this,that,your"

// The others aren't read, but still show that "half our {sauce}" is a share, and can't take it all.
pub const loose_definite_words = "{definite_words},these,those,my,our,its,their"

// These show that a verb has an object, which needn't be definite, as in "grease a pan".
pub const object_openers = "{definite_words},a,an"

// These end the words that describe a name, so that "half the bread with {sauce}" isn't half the
// sauce. Unlike the joining words, they include some that a name can have, as "cream of leek" does.
pub const description_enders = "{object_openers},of,and,or,but,then,add,with,in,into,to,on,onto,over,under,for,from,at,by,as,around,between"

// These go on to something else, so none of them is a part of a name.
pub const joining_words: List<Text> = [
  "and", "then", "until", "till", "or", "but", "plus", "so", "if", "as", "when", "while", "once",
  "before", "after", "for", "to", "at", "in", "into", "on", "onto", "over", "under", "with",
  "without", "from", "by", "per", "each",
]

pub const punctuation = ascii_set(".,;:!?()[]\{}")

// Text that's pasted from the web often has one of these before a unit.
const fixed_spaces: List<Text> = ["\u{a0}", "\u{202f}", "\u{2009}"]

// What follows the first of the `phrases` that `text` begins with.
pub fn after_words(text: Str, phrases: Str) -> Str? {
  for phrase in phrases.split(',') {
    if not text.first_bytes(phrase.size).equals_no_case_ascii(phrase) { continue }
    rest = text[phrase.size..]
    if rest.is_empty() or rest.starts_with(" ") { return rest.trim_start() }
  }

  none
}

// What comes before the first of the `phrases` that `text` ends with.
pub fn before_words(text: Str, phrases: Str) -> Str? {
  lower = without_end_space(text).lower_ascii()
  for phrase in phrases.split(',') {
    earlier = lower.strip_suffix(phrase) else continue
    if earlier.bytes.last() is not some('a'..='z') { return text[..earlier.size] }
  }

  none
}

pub fn begins_with_phrase(text: Str, phrases: Str) -> Bool {
  after_words(text, phrases) is not none
}

pub fn is_one_of(word: Str, choices: Str) -> Bool { after_words(word, choices) == "" }

// Whether it could name something or describe it, since it neither joins nor ends a phrase.
pub fn is_content_word(word: Str) -> Bool {
  word.bytes.find_in(punctuation) is none
    and not joining_words.has(word)
    and not is_one_of(word, description_enders)
}

// A slash parts the words in "350°F/180°C", but not in "1/3".
pub fn starts_word(text: Str, at: Int) -> Bool {
  if at == 0 or text[at - 1] is ' ' | '(' { return true }
  at >= 2 and text[at - 1] == '/' and not text[at - 2].is_digit()
}

// Returns the words in lower case.
pub fn outside_parentheses(text: Str) -> List<Text> {
  parts = text.lower_ascii().split('(').list().map(part => Text(part.cut(')').1 else part))
  parts.join(" ").words().list().map(word => Text(word))
}

pub fn with_plain_spaces(text: Str) -> Text {
  var plain = Text(text)
  for space in fixed_spaces { plain = plain.replace(space, " ") }

  plain
}

pub fn without_end_space(text: Str) -> Str {
  for space in fixed_spaces {
    if text.strip_suffix(space) is some(rest) { return rest.trim_end() }
  }

  text.trim_end()
}

// Skips the space or the hyphen that parts a number from its unit.
pub fn after_gap(text: Str) -> Str {
  if text.strip_prefix("-") is some(rest) { return rest }
  for space in fixed_spaces {
    if text.strip_prefix(space) is some(rest) { return rest }
  }

  text.trim_start()
}
