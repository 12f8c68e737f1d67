// An amount of something, and how to read one such as "1 cup plus 2 tbsp" or "3 cloves".
import unicode
import ./fraction { Fraction }
import ./nouns
import ./numerals

// Amounts only add up within one family, and conversion.stet moves them to another. A count's noun
// is a word such as "clove", or is empty when the things themselves are counted.
pub type Family = teaspoons | milliliters | grams | ounces | count(noun: Text)

// The size is in the unit that the family is named for, so a cup has a size of 48.
pub data Amount { size: Fraction, family: Family }

pub table Unit | family: Family | top: Int | bottom: Int | spellings: Str {
  pinch        | :teaspoons     | 1        | 16          | "pinch,pinches"
  teaspoon     | :teaspoons     | 1        | 1           | "tsp,teaspoon"
  tablespoon   | :teaspoons     | 3        | 1           | "tbsp,tbs,tablespoon"
  fluid_ounce  | :teaspoons     | 6        | 1           | "fl oz,fl. oz,fluid ounce"
  cup          | :teaspoons     | 48       | 1           | "cup,c"
  pint         | :teaspoons     | 96       | 1           | "pint,pt"
  quart        | :teaspoons     | 192      | 1           | "quart,qt"
  gallon       | :teaspoons     | 768      | 1           | "gallon,gal"
  milliliter   | :milliliters   | 1        | 1           | "ml,milliliter,millilitre"
  centiliter   | :milliliters   | 10       | 1           | "cl"
  deciliter    | :milliliters   | 100      | 1           | "dl"
  liter        | :milliliters   | 1000     | 1           | "l,liter,litre"
  gram         | :grams         | 1        | 1           | "g,gram"
  kilogram     | :grams         | 1000     | 1           | "kg,kilo,kilogram"
  ounce        | :ounces        | 1        | 1           | "oz,ounce"
  pound        | :ounces        | 16       | 1           | "lb,pound"
}

const counted_nouns: List<Text> = [
  "bag", "block", "bottle", "box", "bulb", "bunch", "can", "clove", "cube", "dash", "drop", "ear",
  "handful", "head", "jar", "knob", "loaf", "package", "packet", "piece", "rasher", "rib", "scoop",
  "sheet", "slice", "splash", "sprig", "stalk", "stick", "strip", "tin",
]

const sizes: List<Text> = [
  "heaping", "heaped", "rounded", "scant", "generous", "large", "big", "small",
]

// "2 C" is two cups, but "180 C" is an oven.
pub const most_cups_as_c = 20

// Reads the amount that `text` begins with, and returns it with the text that follows.
pub fn read_amount(text: Str) -> (Amount, Str)? {
  (number, after_number) = try numerals.read_number(text)
  (first, after_first) = with_unit(number, after_article(number, after_number))
  var total = first, rest = after_first
  while read_addition(rest) is some((more, after)) and more.family == total.family {
    total.size = total.size.plus(more.size)
    rest = after
  }

  (total, rest)
}

// The "a" belongs to the fraction in "1/2 a cup" and "¼ of an onion".
fn after_article(number: Fraction, text: Str) -> Str {
  if number.floor() != 0 { return text }
  for article in [" a", " an", " of a", " of an"] {
    if text.strip_prefix(article) is some(rest) and rest.starts_with(" ") { return rest }
  }

  text
}

// Reads the second half of "1 cup plus 2 tbsp" or of "1 lb 2 oz".
fn read_addition(text: Str) -> (Amount, Str)? {
  after_plus = text.strip_prefix(" plus ") else text.strip_prefix(" + ")
  (number, rest) = try numerals.read_number(after_plus else try text.strip_prefix(" "))

  // The C of "1 cup 4 C water" is a temperature's.
  can_be_cups = after_plus is not none and number.is_at_most(Fraction(most_cups_as_c))
  if not can_be_cups and after_noun(rest.trim_start(), "c") is not none { return none }

  found = with_unit(number, rest)
  if found.0.family is :count(_) { none } else { found }
}

// Gives `number` the unit that `text` begins with. If there's none, it's a plain count.
pub fn with_unit(number: Fraction, text: Str) -> (Amount, Str) {
  words = text.trim_start()
  if read_unit(words) is some((unit, rest)) {
    size = number.times(Fraction(unit.top, unit.bottom))
    return (Amount { size, family: unit.family }, rest)
  }

  // In "3 cloves garlic" the cloves are a unit, but in "3 cloves" they're the ingredient.
  if after_counted_noun(words) is some(rest) and rest.starts_with(" ") {
    noun = nouns.key(words[..words.size - rest.size])
    return (Amount { size: number, family: :count(noun) }, rest)
  }

  (Amount { size: number, family: :count("") }, text)
}

// A "heaping tablespoon" has no exact size, so it's counted as a "large clove" is.
fn after_counted_noun(text: Str) -> Str? {
  (word, following) = text.cut(' ')
  if counted_nouns.has(nouns.key(word)) { return text[word.size..] }
  if not sizes.has(word.lower_ascii()) { return none }
  sized = try following
  if read_unit(sized) is some((_, rest)) { return rest }
  noun = sized.cut(' ').0
  if counted_nouns.has(nouns.key(noun)) { sized[noun.size..] } else { none }
}

fn read_unit(text: Str) -> (Unit, Str)? {
  // On old recipe cards, only the letter's case tells these two apart.
  word = text.first_bytes("T. ".size).cut(' ').0
  if word is "T" | "T." { return (Unit.tablespoon, text[1..]) }
  if word is "t" | "t." { return (Unit.teaspoon, text[1..]) }

  for unit in Unit.all {
    for spelling in unit.spellings.split(',') {
      if after_noun(text, spelling) is some(rest) { return (unit, rest) }
    }
  }

  none
}

// Whether an amount's words, such as "1 cup plus 2tbsp", name one of these units.
pub fn has_unit(figure: Str, units: [Unit]) -> Bool {
  for at, byte in figure.bytes {
    if not is_letter(byte) or (at > 0 and is_letter(figure[at - 1])) { continue }
    for unit in units {
      for spelling in unit.spellings.split(',') {
        if after_noun(figure[at..], spelling) is not none { return true }
      }
    }
  }

  false
}

fn is_letter(byte: u8) -> Bool { byte is 'a'..='z' | 'A'..='Z' }

// Whether the text begins with the word or its plural, in any case, and then the word ends.
pub spec fn begins_with_word(text: [u8], word: [u8]) -> Bool {
  if text.size < word.size or not text[..word.size].equals_no_case_ascii(word) { return false }
  end = if text.get(word.size) is some('s' | 'S') { word.size + 1 } else { word.size }
  text.get(end) is none | some(' ' | '.' | ',' | ';' | ':' | '!' | ')' | '/')
}

// What follows `noun` or its plural, if `text` begins with that as a whole word.
pub fn after_noun(text: Str, noun: Str) -> Str? {
  claim if begins_with_word(text, noun) { result is not none }

  if not text.first_bytes(noun.size).equals_no_case_ascii(noun) { return none }
  after = text[noun.size..]
  rest = if after.bytes.first() is some('s' | 'S') { after[1..] } else { after }
  if begins_with_letter(rest) { none } else { rest }
}

pub fn begins_with_letter(text: Str) -> Bool {
  for letter in text.chars { return unicode.is_letter(letter) }
  false
}
