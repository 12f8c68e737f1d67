// A time in a cook's own words, such as [a good ten minutes] or [half an hour on each side].
import ../amounts/amount { after_noun }
import ./numbers { after_loose_number, has_measure, names_something }
import ./request { read_quantity }
import ./sense { without_hedge }
import ./settings { read_setting_unit }
import ./words { after_words, with_plain_spaces }

const among_numbers =
  "good,full,solid,just,only,at least,at most,up to,the first,the last,to,or,and,of"

// Whether what's inside a pair of brackets is a time. Its unit can be in the text after them.
pub fn is_time(inside: Str, after: Str) -> Bool {
  phrase = with_plain_spaces(inside).replace("-", " ").replace("–", " ").trim()
  rest = after_numbers(phrase)
  if after_noun(rest, "overnight") is some(tail) { return not names_something(tail) }
  if rest.size == phrase.size { return false }
  if rest.is_empty() { return read_setting_unit(after)?.0 == :time }

  some((:time, tail)) = read_setting_unit(rest) else return false
  if has_measure(tail) { return false }
  if not names_something(tail.trim_start_chars(ascii_set(" .("))) { return true }

  // "A good minute steak" counts steaks, but "a good ten minutes resting" mustn't be scaled.
  is_plural = rest.trim_suffix(tail).ends_with("s") and rest.size > tail.size + 1
  is_plural and read_quantity(phrase) is not none and not tail.starts_with(" old")
}

fn after_numbers(phrase: Str) -> Str {
  var rest = without_hedge(phrase)
  while (after_words(rest, among_numbers) else after_loose_number(rest)) is some(after) {
    rest = without_hedge(after)
  }

  rest
}
