// A number in a mark that a cook would expect to scale, though it wasn't read as the amount.
import ../amounts/numerals { read_number }
import ./mark { Mark }
import ./numbers { after_any_number, after_range }
import ./packages { sizes_each_one }
import ./request { not_numbers, read_quantity }
import ./settings { read_setting, read_setting_unit }
import ./words { after_words }

// Returns the words that have one, such as "twenty almonds" or "3 medium".
pub fn find(listed: Mark) -> Text? {
  if listed.is_fixed { return none }
  if listed.amount() is none and begins_with_number(listed.name) { return listed.name }

  // The 12 of "1 box (12) shells" is the size of the box.
  name = if sizes_each_one(listed) { listed.name.trim_prefix("(") } else { listed.name[..] }
  described = "{name}{listed.notes}"
  for part in described.split('(').list()[1..] {
    aside = part.cut_in(ascii_set(",)")).0.trim()
    if begins_with_count(without_sign(aside)) { return aside }
  }

  none
}

fn without_sign(text: Str) -> Str { text.trim_prefix("~").trim_prefix("≈").trim_start() }

fn begins_with_number(name: Str) -> Bool {
  text = without_sign(name).replace("-", " ")
  if after_words(text, not_numbers) is not none { return false }
  if after_words(text, "a,an") is some(unit) { return read_setting_unit(unit)?.0 == :length }

  var rest = after_any_number(text) else return false
  while after_any_number(rest) is some(after) { rest = after }

  not rest.starts_with("%") and after_words(rest, "percent") is none
}

fn begins_with_count(text: Str) -> Bool {
  if not begins_with_number(text) or read_setting(text) is not none { return false }

  // "Half diced" and "6 each" are as true at any yield.
  if after_words(text, "a,an,half") is not none { return false }
  if text.words().list().any(word => word is "each" | "per") { return false }

  (number, rest) = read_number(text) else return only_counts(text.trim_prefix(text.cut(' ').0))

  // "00" and "80/20" are grades.
  if number.is_zero() or (text.cut(' ').0.has('/') and number.floor() != 0) { return false }
  only_counts(after_range(rest) else rest)
}

// Whether what follows a number leaves it a count, as " large" does, and " oz" and "-inch" don't.
fn only_counts(rest: Str) -> Bool { read_quantity("2{rest}")?.0.family is some(:count(_)) }
