// Words that describe a food without naming it, as in [4 boneless, skinless chicken thighs].
import ./mark { names_package }
import ./preparations
import ./request { read_quantity }
import ./words { joining_words, outside_parentheses }

// None of these is a food by itself, as "orange" is.
const adjectives: List<Text> = [
  "large", "medium", "big", "little", "jumbo", "mini", "tiny", "baby", "extra", "long", "short",
  "flat", "round", "wide", "whole", "plump", "heavy", "light", "cold", "cool", "warm", "lukewarm",
  "tepid", "hot", "boiling", "icy", "frozen", "room", "temperature", "fresh", "ripe", "overripe",
  "unripe", "raw", "dry", "stale", "young", "old", "mature", "new", "leftover", "sweet", "sour",
  "tart", "bitter", "bittersweet", "semisweet", "salty", "spicy", "smoky", "mild", "sharp",
  "strong", "weak", "rich", "fruity", "firm", "tender", "crisp", "crispy", "crunchy", "crusty",
  "chunky", "creamy", "smooth", "runny", "juicy", "waxy", "floury", "starchy", "flaky", "coarse",
  "leafy", "meaty", "lean", "fatty", "streaky", "nonfat", "lowfat", "plain", "pure", "natural",
  "neutral", "organic", "wild", "virgin", "kosher", "homemade", "instant", "clean", "clear", "good",
  "best", "quality", "white", "black", "green", "yellow", "brown", "golden", "pink", "purple",
  "dark", "pale", "bone-in", "skin-on", "shell-on", "tail-on", "free-range", "all-purpose",
  "self-raising", "self-rising", "low-sodium", "low-fat", "full-fat", "store-bought", "gluten-free",
  "flat-leaf", "long-grain", "short-grain", "thick-cut",
]

const fillers: List<Text> = ["and", "or", "but", "&", "a", "few", "some", "of", "not"]

// Whether the name so far only describes, as "(14 oz) can whole" does.
pub fn lacks_food(name: Str) -> Bool {
  said = outside_parentheses(name)
  said.last() is some(last) and is_describing(last) and not said.any(is_food)
}

// How many of the clauses it takes to reach the food. "Beaten" and "for glazing" never do.
pub fn clauses_to_food(clauses: [Text]) -> Int? {
  for index, clause in clauses {
    if clause is "fixed" | "divided" or read_quantity(clause) is not none { break }
    for word in outside_parentheses(clause) {
      if joining_words.has(word) and not fillers.has(word) { return none }
      if is_food(word) { return index + 1 }
    }
  }

  none
}

fn is_food(word: Str) -> Bool {
  not (is_describing(word) or fillers.has(word) or names_package(word))
}

// A word that begins with a figure is a size or a grade, as "6-ounce" and "2%" are.
pub fn is_describing(word: Str) -> Bool {
  last = word.cut_last('-').1 else word
  adjectives.has(word)
    or adjectives.has(last)
    or preparations.is_usual(last)
    or (last.ends_with("ed") and not last.ends_with("eed"))
    or last.ends_with("less")
    or word.bytes.first() is some('0'..='9')
}
