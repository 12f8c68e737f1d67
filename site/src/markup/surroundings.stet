// The words round a number with no clear unit, which can show that it's a setting and no amount.
import ../amounts/amount { after_noun, read_amount }
import ../amounts/fraction { Fraction }
import ../amounts/numerals { read_number }
import ./sense { before_hedge }
import ./words { before_words }

const coolest_oven = 50
const leads_to_heat = "at,to,reaches,reads,registers"
const heat_words: List<Text> = ["oven", "heat", "bake", "roast"]

const tempering_verbs: List<Text> = [
  "cool", "chill", "warm", "heat", "reheat", "preheat", "refrigerate", "freeze",
]

const clause_openers: List<Text> = ["and", "then", "until", "when", "once"]
const side_signs = "x,×,by"

// "4 C" is four cups, unless something is kept at it or cooled to it.
pub fn is_celsius(before: Str, text: Str) -> Bool {
  (_, unit) = read_number(text) else return false
  if after_noun(unit.trim_start(), "c") is none { return false }
  is_held = before_words(before_hedge(before), "at,below,above,reads,registers") is not none
  is_held or is_tempered_to(before)
}

pub fn is_temperature(number: Fraction, before: Str, after: Str) -> Bool {
  if before_words(before, "gas mark,gas") is not none or is_tempered_to(before) { return true }
  if not Fraction(coolest_oven).is_at_most(number) { return false }
  if after_noun(after.trim_start(), "oven") is not none { return true }

  // "Up to about [60]" is as likely to be a count, unless the step speaks of heat.
  is_heating = heat_words.any(word => before.lower_ascii().contains(word))
  before_words(if is_heating { before_hedge(before) } else { before }, leads_to_heat) is not none
}

// Whether the text ends as "let it cool to" and "chill the milk to" do.
fn is_tempered_to(before: Str) -> Bool {
  unhedged = before_hedge(before)
  if before_words(unhedged, "up to") is not none { return false }
  earlier = before_words(unhedged, "down to,to below,to,at") else return false
  words = last_clause(earlier).filter(word => not word.ends_with("ly"))
  first = words.first() else return false
  verb = if first is "let" | "leave" | "allow" { words[words.size - 1] } else { first }
  tempering_verbs.has(verb)
}

fn last_clause(text: Str) -> List<Text> {
  var words = List<Text>(), is_in_mark = false
  for word in text.lower_ascii().words() {
    words.push(word)
    if word.has('[') or word.has('{') { is_in_mark = true }
    if word.has(']') or word.has('}') { is_in_mark = false }
    ends_clause = word.bytes.last() is some('.' | ',' | ';' | ':') or clause_openers.has(word)
    if ends_clause and not is_in_mark { words.clear() }
  }

  words
}

// Whether it's either number of "9 x 13". In "2 x 400 g cans", the first counts the cans.
pub fn is_side(before: Str, after: Str) -> Bool {
  if before_words(before, side_signs)?.trim_end().bytes.last() is some('0'..='9') { return true }
  for sign in side_signs.split(',') {
    other = after.trim_start().strip_prefix(sign) else continue
    return read_amount(other.trim_start())?.0.family == :count("")
  }

  false
}
