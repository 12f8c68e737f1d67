// The package that a name begins with, as in [1 (14 oz) can tomatoes].
import ../amounts/amount { with_unit }
import ../amounts/fraction { Fraction }
import ../amounts/nouns
import ./descriptions { describes_food }
import ./mark { Mark, names_package }
import ./request { after_of }
import ./words { outside_parentheses }

// Returns its noun, such as "can", if nothing but its size and its description come first.
pub fn opening(name: Str) -> Text? {
  word = try outside_parentheses(name).first_where(it => not describes_food(it) and not is_unit(it))
  if names_package(word) and word != "each" { nouns.key(word) } else { none }
}

// If the amount is the size of a package, as in [14 oz can tomatoes], returns the mark's words with
// a count: "1 can (14 oz) tomatoes".
pub fn with_count(found: Mark) -> Text? {
  size = try found.amount()
  if found.is_fixed or size.family is :count(_) or found.link.contains(" of ") { return none }
  package = try opening(found.name)
  words = found.name.words().list()
  at = try words.find_where(word => nouns.key(word) == package)
  "1 {package} ({found.figure}) {after_of(words[at + 1..].join(" "))}".trim()
}

fn is_unit(word: Str) -> Bool {
  word == "fl" or with_unit(Fraction(1), word).0.family is not :count(_)
}
