// Packages, whose size rightly stays the same at any yield, as in [1 (14 oz) can tomatoes].
import ../amounts/amount { with_unit }
import ../amounts/fraction { Fraction }
import ../amounts/nouns
import ./descriptions { describes_food }
import ./mark { Mark }
import ./request { after_of }
import ./words { outside_parentheses }

const package_nouns: List<Text> = [
  "bag", "block", "bottle", "box", "can", "jar", "package", "packet", "tin",
]

// Whether a size among these words is that of one thing, as in "14 oz can" and "50 g each".
pub fn has_package_or_each(text: Str) -> Bool {
  text.replace(")", "").words().list().any(word => {
    noun = nouns.key(word)
    package_nouns.has(noun) or noun == "each"
  })
}

// Whether the mark counts things, and any size in it is that of one, as in [2 cans (14 oz) beans].
pub fn sizes_each_one(found: Mark) -> Bool {
  found.amount()?.family is some(:count(_)) and has_package_or_each(found.words())
}

// Returns the noun of the package that a name begins with, after any size and description.
pub fn opening(name: Str) -> Text? {
  word = try outside_parentheses(name).first_where(it => not describes_food(it) and not is_unit(it))
  noun = nouns.key(word.replace(")", ""))

  // "Each" is nothing to count, but its plural is, as in [2 eaches].
  is_plural_of_each = noun == "each" and word != "each"
  if package_nouns.has(noun) or is_plural_of_each { nouns.key(word) } else { none }
}

// If the amount is the size of a package, as in [14 oz can tomatoes], returns the mark's words with
// a count: "1 can (14 oz) tomatoes".
pub fn with_count(found: Mark) -> Text? {
  size = try found.amount()
  if found.is_fixed or size.family is :count(_) or found.link.contains(" of ") { return none }
  package = try opening(found.name)
  words = found.name.words().list()
  at = try words.find_where(word => nouns.key(word) == package)
  "1 {package} ({found.figure}) {after_of(words[at + 1..].join(" "))}".trim()
}

fn is_unit(word: Str) -> Bool {
  word == "fl" or with_unit(Fraction(1), word).0.family is not :count(_)
}
