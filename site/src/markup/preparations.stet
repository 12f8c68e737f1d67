// A note whose comma was left out, as in [1 onion finely chopped].
import ./request { read_request }
import ./sense { read_sense }

const preparations: List<Text> = [
  "beaten", "boiled", "chilled", "chopped", "cooked", "cooled", "cored", "crumbled", "crushed",
  "cubed", "deseeded", "diced", "drained", "grated", "ground", "halved", "hulled", "juiced",
  "julienned", "mashed", "melted", "minced", "peeled", "pitted", "quartered", "rinsed", "roasted",
  "scrubbed", "seeded", "separated", "shredded", "sifted", "sliced", "smashed", "softened",
  "thawed", "toasted", "torn", "trimmed", "warmed", "washed", "whipped", "whisked", "zested",
]

const manners: List<Text> = [
  "coarsely", "finely", "freshly", "lightly", "roughly", "slightly", "thickly", "thinly", "very",
  "well", "hard", "soft", "fine", "thin", "thick", "small", "lengthwise",
]

// Cuts the words of a mark into those that end with its name, and any note that follows.
pub fn cut_note(phrase: Str) -> (Text, Text?) {
  words = phrase.words().list()
  for at in 1..words.size {
    if not is_note(words[at..]) { continue }

    // The note of "leeks cleaned and sliced" starts at "cleaned".
    start = if at >= 2 and is_and(words[at - 1]) { at - 2 } else { at }
    named = words[..start].join(" ")
    if not ends_with_name(named) { break }
    return (named, words[start..].join(" "))
  }

  (phrase, none)
}

fn ends_with_name(text: Str) -> Bool {
  name = read_request(read_sense(text).1).1
  not name.is_empty() and not is_usual(name.lower_ascii()) and name.count("(") == name.count(")")
}

// A note can go on, as in "sliced for garnish" or "minced (see below)".
pub fn is_note(words: [Str]) -> Bool {
  ends_in_aside = words.last() is some(last) and last.ends_with(")")
  var is_prepared = false
  for word in words {
    if word is "for" | "at" or (ends_in_aside and word.starts_with("(")) { break }
    lower = word.lower_ascii()
    for part in lower.trim_suffix(".").split('-') {
      if not is_usual(part) and not is_and(part) { return false }
      if preparations.has(part) { is_prepared = true }
    }
  }

  is_prepared and not is_and(words[0])
}

pub fn is_usual(word: Str) -> Bool { preparations.has(word) or manners.has(word) }

fn is_and(word: Str) -> Bool { word is "and" | "or" | "&" }
