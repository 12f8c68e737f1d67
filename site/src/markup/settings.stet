// Times, temperatures and the sizes of pans. They have numbers in them, but they aren't amounts,
// so they're picked out before anything else can take them for one.
import ../amounts/amount { after_noun }
import ../amounts/fraction { Fraction }
import ../amounts/numerals { read_number }

pub table Setting | units: Str {
  time            | "second,sec,s,minute,min,hour,hr,h,day,night,week,month"
  temperature     | "°f,°c,° f,° c,°,ºf,ºc,℉,℃,degrees f,degrees c,degree,deg,fahrenheit,celsius,f"
  length          | "inches,inch,cm,mm,\",\u{2033}"
}

const range_signs: List<Text> = [
  "-", "–", " - ", " – ", " to ", " or ", "x", "×", " x ", " × ", " by ",
]

// "2 C" is two cups, but "180 C" is an oven.
const most_cups_as_c = 20

// Reads the setting that `text` begins with, and returns it with the text that follows.
pub fn read_setting(text: Str) -> (Setting, Str)? {
  if after_noun(text, "gas mark") is some(number) {
    return (Setting.temperature, (try read_number(number.trim_start())).1)
  }

  (number, after_number) = try read_number(text)
  rest = after_range(after_number) else after_number
  if read_setting_unit(rest) is some(found) { return found }
  if number.is_at_most(Fraction(most_cups_as_c)) { return none }
  (Setting.temperature, try after_noun(rest.trim_start(), "c"))
}

// Reads what comes after a setting's number, such as " minutes" or "-inch".
pub fn read_setting_unit(text: Str) -> (Setting, Str)? {
  spaced = text.strip_prefix("-") else text.trim_start()
  words = spaced.strip_prefix("more ") else spaced
  for setting in Setting.all {
    for unit in setting.units.split(',') {
      if after_noun(words, unit) is some(rest) { return (setting, rest) }
    }
  }

  none
}

// What follows the second half of a range, such as " to 30", if `text` begins with one.
pub fn after_range(text: Str) -> Str? {
  for sign in range_signs {
    if text.strip_prefix(sign) is some(high) and read_number(high) is some((_, rest)) {
      return rest
    }
  }

  none
}
