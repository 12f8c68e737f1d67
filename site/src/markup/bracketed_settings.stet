// Brackets don't make an amount of a time, a temperature or a pan's size.
import ./mark { Mark }
import ./numbers { after_number }
import ./sense { without_hedge }
import ./setting_words { begins_with_unit }
import ./settings { Setting, read_setting }
import ./surroundings
import ./times
import ./words { after_words, before_words }

const between_settings = ascii_set(" /(-")
const beside_settings = "or so,or,fan"
const vague_numbers = "a few,few,several,some,a couple of"

// The setting that the brackets hold, as in "[10 minutes]", or begin, as in "[10] minutes".
pub fn spelled_out(inside: Str, after: Str) -> Setting? {
  unbracketed = "{inside.trim()}{without_square_brackets(after)}"
  if read_setting(without_hedge(unbracketed)) is some((setting, rest)) {
    if unbracketed.size - rest.size >= inside.trim().size { return setting }
  }

  if only_settings(inside.cut(',').0) is some(setting) { return setting }
  if times.is_time(inside, after) { :time } else { none }
}

// The first of the settings in "350°F (180°C)" or "a few minutes", if there's nothing else.
fn only_settings(phrase: Str) -> Setting? {
  spaced = phrase.replace(")", " ")
  var first: Setting? = none, rest = without_hedge(spaced.trim())
  loop {
    rest = rest.trim_start_chars(between_settings)
    if rest.is_empty() { return first }
    if after_words(rest, beside_settings) is some(after) {
      rest = after
      continue
    }

    (setting, after) = read_setting(rest)
      else settings.read_named(rest)
      else try settings.read_setting_unit(try after_words(rest, vague_numbers))
    (first, rest) = (first else setting, after)
  }
}

// "[ten] minutes", "[2 full hours]" and "heat to [350]" read as counts of things, but aren't.
pub fn disguised(found: Mark, before: Str, after: Str) -> Setting? {
  claim if found.name.is_empty()
      and found.amount()?.family == :count("")
      and begins_with_unit(after) {
    result is not none
  }

  following = without_square_brackets(after)
  if found.name.is_empty() and surroundings.is_celsius(before, "{found.figure}{following}") {
    return :temperature
  }

  has_unit = found.amount() is some(written) and written.family != :count("")
  if has_unit { return none }
  words = found.name.words().list()

  // A short unit needs a number before it, since "triple sec" is a drink.
  has_number = found.amount() is not none
    or (after_number(found.name) else after_words(found.name, "a,an")) is not none
  if not has_number and words is [_, unit] and unit.size <= "sec".size { return none }

  // A longer name, such as "eggs at 70 degrees", is a real ingredient's.
  if words.size > 2 and read_setting(found.name) is none { return none }
  if words.last() is some(noun) { return settings.read_setting_unit(noun)?.0 }

  count = try found.amount()
  if settings.read_setting_unit(after) is some((setting, _)) { return setting }

  rest = after_between(before, following) else following
  if settings.read_after(count.size, rest) is some((setting, _)) { return setting }
  if surroundings.is_side(without_square_brackets(before), following) { return :length }
  if surroundings.is_temperature(count.size, before, following) { :temperature } else { none }
}

fn without_square_brackets(text: Str) -> Text { text.replace("[", "").replace("]", "") }

// Skips to the unit in "between [5] and 8 minutes".
fn after_between(before: Str, after: Str) -> Str? {
  if before_words(before, "between") is none { return none }
  after_number(try after_words(after.trim_start(), "and"))
}
