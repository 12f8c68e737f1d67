// Just enough English to turn one egg into two eggs, and to list both under one name.
import unicode

// These are the kitchen's nouns that the rules below would get wrong, in one direction or both.
const irregular: List<(Text, Text)> = [
  ("leaf", "leaves"), ("loaf", "loaves"), ("half", "halves"), ("tomato", "tomatoes"),
  ("potato", "potatoes"), ("mango", "mangoes"), ("chili", "chilies"), ("chilli", "chillies"),
  ("cookie", "cookies"), ("brownie", "brownies"), ("pie", "pies"), ("smoothie", "smoothies"),
  ("quiche", "quiches"), ("brioche", "brioches"), ("person", "people"), ("shrimp", "shrimp"),
  ("fish", "fish"), ("squid", "squid"), ("trout", "trout"), ("zucchini", "zucchini"),
  ("anise", "anise"), ("dozen", "dozen"),
]

const hissing_endings: List<Text> = ["ch", "sh", "ss", "x"]

// Two names are the same thing if they have the same key.
pub fn key(name: Str) -> Text {
  inflect(unicode.lower(name).words().list().join(" "), is_plural: false)
}

// The same for a whole name, in which a comma makes no difference.
pub fn name_key(name: Str) -> Text { key(name.replace(",", " ")) }

// Changes the noun in a name such as "large egg", "rack of lamb" or "lemons (unwaxed)".
pub fn inflect(name: Str, is_plural: Bool) -> Text {
  front = head(name)
  start = if front.find_last(' ') is some(space) { space + 1 } else { 0 }
  noun = front[start..]
  if noun.is_empty() { return name }
  "{name[..start]}{if is_plural { plural(noun) } else { singular(noun) }}{name[front.size..]}"
}

// The words of a name as far as its noun.
pub fn head(name: Str) -> Str {
  name.cut_text(" (").0.cut_text(" of ").0.cut_text(" for ").0.cut_text(" at ").0
}

fn singular(noun: Str) -> Text {
  lower = noun.lower_ascii()
  for (one, many) in irregular {
    if lower == many { return "{noun[..1]}{one[1..]}" }
  }

  if lower.ends_with("ss") or lower.ends_with("us") { return noun }
  if noun.strip_suffix("ies") is some(stem) { return "{stem}y" }
  if noun.strip_suffix("es") is some(stem) and hisses(stem) { return stem }
  noun.strip_suffix("s") else noun
}

fn plural(noun: Str) -> Text {
  lower = noun.lower_ascii()
  for (one, many) in irregular {
    if lower == one { return "{noun[..1]}{many[1..]}" }
  }

  if hisses(lower) { return "{noun}es" }
  if lower.ends_with("s") { return noun }
  if noun.strip_suffix("y") is some(stem) and stem.bytes.last() is not some('a' | 'e' | 'o') {
    return "{stem}ies"
  }

  "{noun}s"
}

fn hisses(stem: Str) -> Bool { hissing_endings.any(ending => stem.ends_with(ending)) }
