// Words that describe a food without naming it. Where a wrong guess would change an amount, few
// words count. Where it would only refuse a step, or keep a comma in a name, more do.
//
//   tells_state            a share or an amount reaches over it: half the melted [butter]
//   tells_state_or_flavor  a loose measure goes past its "and": a ladle of rich and creamy {sauce}
//   describes_food         it isn't the food itself: [4 boneless, skinless chicken thighs]
import ./packages { has_package_or_each }
import ./preparations
import ./request { read_quantity }
import ./words { joining_words, outside_parentheses }

const states: List<Text> = ["warm", "hot", "cold", "cool", "soft", "fresh", "beaten"]
const flavors: List<Text> = ["sweet", "rich", "thick", "thin", "smooth", "creamy", "spicy"]

// None of these is a food by itself, as "orange" is.
const food_qualities: List<Text> = [
  "large", "medium", "big", "little", "jumbo", "mini", "tiny", "baby", "extra", "long", "short",
  "flat", "round", "wide", "whole", "plump", "heavy", "light", "cold", "cool", "warm", "lukewarm",
  "tepid", "hot", "boiling", "icy", "frozen", "room", "temperature", "fresh", "ripe", "overripe",
  "unripe", "raw", "dry", "stale", "young", "old", "mature", "new", "leftover", "sweet", "sour",
  "tart", "bitter", "bittersweet", "semisweet", "salty", "spicy", "smoky", "mild", "sharp",
  "strong", "weak", "rich", "fruity", "firm", "tender", "crisp", "crispy", "crunchy", "crusty",
  "chunky", "creamy", "smooth", "runny", "juicy", "waxy", "floury", "starchy", "flaky", "coarse",
  "leafy", "meaty", "lean", "fatty", "streaky", "nonfat", "lowfat", "plain", "pure", "natural",
  "neutral", "organic", "wild", "virgin", "kosher", "homemade", "instant", "clean", "clear", "good",
  "best", "quality", "white", "black", "green", "yellow", "brown", "golden", "pink", "purple",
  "dark", "pale", "bone-in", "skin-on", "shell-on", "tail-on", "free-range", "all-purpose",
  "self-raising", "self-rising", "low-sodium", "low-fat", "full-fat", "store-bought", "gluten-free",
  "flat-leaf", "long-grain", "short-grain", "thick-cut",
]

const fillers: List<Text> = ["and", "or", "but", "&", "a", "few", "some", "of", "not"]

// Whether it says how something is by now, and so can't make it another thing, as "olive" could.
pub fn tells_state(word: Str) -> Bool {
  word.ends_with("ed") or word.ends_with("ly") or states.has(word)
}

pub fn only_tells_state(text: Str) -> Bool { text.words().list().all(tells_state) }

// After "the", any word that's just before the name describes it, as in "the hot tomato {sauce}".
pub fn can_follow_the(text: Str) -> Bool {
  if text.cut_last(' ') is (earlier, some(_)) { only_tells_state(earlier) } else { true }
}

pub fn tells_state_or_flavor(word: Str) -> Bool { tells_state(word) or flavors.has(word) }

// A word that begins with a figure is a size or a grade, as "6-ounce" and "2%" are.
pub fn describes_food(word: Str) -> Bool {
  last = word.cut_last('-').1 else word
  food_qualities.has(word)
    or food_qualities.has(last)
    or preparations.is_usual(last)
    or (last.ends_with("ed") and not last.ends_with("eed"))
    or last.ends_with("less")
    or word.bytes.first() is some('0'..='9')
}

// Whether the name so far only describes, as "(14 oz) can whole" does.
pub fn lacks_food(name: Str) -> Bool {
  said = outside_parentheses(name)
  said.last() is some(last) and describes_food(last) and not said.any(is_food)
}

// How many of the clauses it takes to reach the food. "Beaten" and "for glazing" never do.
pub fn clauses_to_food(clauses: [Text]) -> Int? {
  for index, clause in clauses {
    if clause is "fixed" | "divided" or read_quantity(clause) is not none { break }
    for word in outside_parentheses(clause) {
      if joining_words.has(word) and not fillers.has(word) { return none }
      if is_food(word) { return index + 1 }
    }
  }

  none
}

fn is_food(word: Str) -> Bool {
  not (describes_food(word) or fillers.has(word) or has_package_or_each(word))
}
