// The two words that say how a mark's amount is to be treated: "fixed" and "divided".
import ../amounts/amount { after_noun, begins_with_word }
import ./words { after_words }

pub spec fn has_word(text: [u8], word: [u8]) -> Bool {
  any at in 0..text.size {
    (at == 0 or text[at - 1] is ' ' | ',' | ';' | '(') and begins_with_word(text[at..], word)
  }
}

// No food is called "fixed", so the word counts wherever it is in the mark.
pub fn says_fixed(inside: Str) -> Bool {
  claim if has_word(inside, "fixed") { result }

  for at in 0..inside.size {
    if inside[at] is not ('f' | 'F') { continue }
    if at > 0 and inside[at - 1] is 'a'..='z' | 'A'..='Z' { continue }
    if after_noun(inside[at..], "fixed") is not none { return true }
  }

  false
}

// A pear that's "divided in two" is only cut up.
pub fn says_divided(note: Str) -> Bool {
  spaced = " {note.lower_ascii()}"
  after = spaced.cut_text(" divided").1 else return false
  after_words(after.trim_start(), "in,into,between,among,evenly,equally") is none
}

// Turns "butter (melted, divided)" into "butter, melted, divided".
pub fn with_flags_last(inside: Str) -> Text {
  (before, some(rest)) = inside.cut_last('(') else return inside
  (aside, some(after)) = rest.cut(')') else return inside
  if says_fixed(aside) or says_divided(aside) {
    "{before}{after.trim_suffix(".")},{aside}"
  } else {
    inside
  }
}

// A flag that ends a clause counts with no comma too, since to miss one spoils a dish.
pub fn as_flag(word: Str) -> Text? {
  flag = word.lower_ascii().replace("(", "").replace(")", "").replace(".", "")
  if flag == "fixed" or flag == "divided" { flag } else { none }
}
