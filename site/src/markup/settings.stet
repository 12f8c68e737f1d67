// Times, temperatures and the sizes of pans. They have numbers in them, but they aren't amounts,
// so they're picked out before anything else can take them for one.
import ../amounts/amount { after_noun, most_cups_as_c }
import ../amounts/fraction { Fraction }
import ../amounts/numerals { read_number }
import ./numbers { after_number, after_range }
import ./setting_words { begins_with_unit, is_time_or_temperature, is_unit }
import ./words { after_gap, after_words }

pub table Setting | units: Str {
  time            | "second,sec,s,minute,min,hour,hr,h,day,night,week,month,year"
  temperature     | "°f,°c,° f,° c,°,ºf,ºc,º,˚f,˚c,˚,℉,℃,degrees f,degrees c,degree,deg,fahrenheit,celsius,centigrade,f"
  length          | "inches,inch,cm,mm,\",\u{2033}"
}

const spellings: List<(Setting, Text)> = Setting.all.flat_map(
  setting => setting.units.split(',').list().map(unit => (setting, Text(unit)))
)

// These begin as a unit does.
const foods: List<Text> = ["day-old", "s'more", "s’more"]

// These can stand between a number and its unit, as in "5 more minutes".
const qualifiers = "more,extra,additional,further,full,whole,long,or so,or more,and a half,+,ish"

// Reads the setting that `text` begins with, and returns it with the text that follows.
pub fn read_setting(text: Str) -> (Setting, Str)? {
  claim if is_time_or_temperature(text) { result is not none }

  if after_noun(text, "gas mark") is some(number) {
    return (Setting.temperature, (try read_number(number.trim_start())).1)
  }

  (number, rest) = try read_number(text)
  read_after(number, rest)
}

// These are only looked for in brackets, since prose can "turn off the gas 5 minutes early".
pub fn read_named(text: Str) -> (Setting, Str)? {
  if after_noun(text, "overnight") is some(rest) { return (Setting.time, rest) }
  rest = try after_number((try after_noun(text, "gas")).trim_start())

  // The 180 of "gas 4 or 180C" isn't the top of a range.
  after = after_range(rest) else rest
  is_range = rest.trim_suffix(after).bytes.count(byte => byte.is_digit()) <= 1
  (Setting.temperature, if is_range { after } else { rest })
}

// Reads the rest of a setting that begins with `number`.
pub fn read_after(number: Fraction, text: Str) -> (Setting, Str)? {
  claim if begins_with_unit(text) { result is not none }

  read_unit_of(number, text) else read_unit_of(number, try after_range(text))
}

fn read_unit_of(number: Fraction, text: Str) -> (Setting, Str)? {
  if read_setting_unit(text) is some(found) { return found }

  words = after_gap(text)
  if number.floor() == 0 { return read_unit_after(words, "of an,of a,an,a") }
  if number.is_at_most(Fraction(most_cups_as_c)) { return none }
  (Setting.temperature, after_noun(words, "c") else try after_noun(words, "fan"))
}

// What follows "4 C" or "38 to 40C", for a text in which a C can't be cups.
pub fn after_celsius(text: Str) -> Str? {
  (_, rest) = try read_number(text)
  after_noun((after_range(rest) else rest).trim_start(), "c")
}

// Reads what comes after a setting's number, such as " minutes" or "-inch".
pub fn read_setting_unit(text: Str) -> (Setting, Str)? {
  claim if begins_with_unit(text) { result is not none }

  words = after_gap(text)
  read_unit(words) else read_unit_after(words, qualifiers)
}

fn read_unit_after(words: Str, phrases: Str) -> (Setting, Str)? {
  (setting, rest) = try read_unit(try after_words(words, phrases))

  // "2 whole day-old rolls" counts rolls.
  if rest.starts_with("-old") or rest.starts_with(" old") { none } else { (setting, rest) }
}

fn read_unit(words: Str) -> (Setting, Str)? {
  claim if is_unit(words) { result is not none }

  if foods.any(food => after_noun(words, food) is not none) { return none }
  for (setting, unit) in spellings {
    if after_noun(words, unit) is some(rest) { return (setting, rest) }
  }

  none
}
