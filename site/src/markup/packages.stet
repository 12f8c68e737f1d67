// The package that a name begins with, as in [1 (14 oz) can tomatoes].
import ../amounts/amount { with_unit }
import ../amounts/fraction { Fraction }
import ../amounts/nouns
import ./descriptions { is_describing, outside_parentheses }
import ./mark { names_package }

// Returns its noun, such as "can", if nothing but its size and its description come first.
pub fn opening(name: Str) -> Text? {
  word = try outside_parentheses(name).first_where(it => not is_describing(it) and not is_unit(it))
  if names_package(word) and word != "each" { nouns.key(word) } else { none }
}

fn is_unit(word: Str) -> Bool { word == "fl" or with_unit(Fraction(1), word).0.family is not :count(_) }
