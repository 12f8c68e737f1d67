// A share that can't be worked out, and mustn't be taken for all of the thing. It's only looked for
// here. The cook always gets the same advice, but it comes by one of two paths.
//
// 1. One that opens a mark spoils it. So does a vague word or a readable share that leads straight
//    into it. The mark is left unread as a `Slip.unclear_share`, whatever the earlier steps did. So
//    the method keeps its brackets, the list may be short, and a click doesn't show the step.
//
//      spoils_from_inside  {1/3rd of the sauce}
//      spoils_from_before  some of the remaining {sauce}, or 1/3 of {sauce}
//
// 2. Any other may be harmless, as "1/2 of lemon" is. So the mark is read, with
//    `Sense.unclear_share`, and `Kitchen.follow_call` refuses it only if that thing was set aside.
//
//      is_in_link          [1/2 of butter], or half this remaining {sauce}
//      is_nearby           half the warm, thick {sauce}, or 1/3rd of the {sauce}
//
// A sentence that fits both paths takes the first.
import ../amounts/numerals { read_number }
import ./descriptions { only_tells_state }
import ./leads { description_starts }
import ./loose_measures { longest_phrase }
import ./mark { Mark }
import ./numbers { after_any_number }
import ./request { Request, is_share, read_quantity, the_leftovers }
import ./settings { read_setting_unit }
import ./words {
  before_words, begins_with_phrase, definite_words, is_content_word, is_one_of,
  loose_definite_words, with_plain_spaces,
}

const vague_words: List<Text> = ["some", "most", "part", "little", "bit", "more", "few", "any"]

const vague_endings: List<Text> = [
  "%", "percent", "ths", "third", "thirds", "quarters", "tenth", "ful", "fuls",
]

const fraction_words: List<Text> = [
  "half", "third", "quarter", "fourth", "fifth", "sixth", "seventh", "eighth", "ninth", "tenth",
  "twelfth", "sixteenth", "percent",
]

const leftover_words: List<Text> = ["remaining", "leftover", "left-over", "unused"]
const after_leftovers = "that is left,that's left,that’s left,that remains,you have left,remaining"

// One of these follows the share in "half the amount of", but not in "a third layer of".
const after_share = "of,a,an,each,what,whatever,batch,portion,{loose_definite_words}"

// Whether the mark's words from its figure on begin as "1/3rd of the" and "half of what you have of
// the" do, though they weren't read as a part.
pub fn spoils_from_inside(found: Mark, from_figure: Str) -> Bool {
  if found.request is :portion(_) { return false }
  said = words_of(from_figure)
  of = said.find("of") else return false
  of > 0
    and looks_like_fraction(said[of - 1])
    and said[..of - 1].all(word => is_number(word) or word is "a" | "an")
    and said[of..].any(word => is_one_of(word, loose_definite_words))
}

// `before` is the prose that leads into the mark.
pub fn spoils_from_before(found: Mark, before: Str) -> Bool {
  prose = with_plain_spaces(before)
  match found.request {
    :mentioned => ends_with_part_of(prose)
    :portion(:share_of_rest(share)) =>
      share.is_one() and ends_with_part_of(prose) and before_words(prose, "any of") is none
    :unmeasured =>
      found.kind == :mixture and description_starts(prose).any(end => ends_with_part(prose[..end]))
    else => false
  }
}

// `link` is what's between the mark's figure and its name.
pub fn is_in_link(link: Str, asks: Request) -> Bool {
  match asks {
    // "Half this remaining sauce" isn't half of all that was made.
    :portion(:share(_)) => link.lower_ascii().words().list().any(word => leftover_words.has(word))
    // "1/2 of lemon" may be half of one, or half of all that's set aside.
    :measured(quantity) => is_share(quantity) and link.starts_with(" of ")
    else => false
  }
}

// `before` and `after` are all of the step that's on either side of the mark.
pub fn is_nearby(before: Str, named: Mark, after: Str) -> Bool {
  if named.sense != :plain { return false }
  near = with_plain_spaces(before.last_bytes(longest_phrase))
  if named.amount() is not none {
    return ends_with_share(words_of(before_words(near, the_leftovers) else near))
  }

  if named.request is :portion(:share(_)) and says_rest(after) { return true }

  said = words_of(near)
  if not named.figure.is_empty() and begins_share(said) { return true }
  is_described = named.request == :unmeasured or begins_with_phrase(named.lead, "remaining")
  if not is_described { return ends_with_share(said) }

  // "The water and {sauce}" are two things, but "the sweet and sour {sauce}" is one.
  if said.last() is some(last) and is_conjunction(last) { return false }
  start = said.find_last_where(word => not is_conjunction(word) and not could_describe(word))
    else return false
  if ends_with_share(said[..start + 1]) { return true }

  // There's a share in "half warm [butter]", but not in "the 70% {ganache}".
  is_named = start > 0 and is_one_of(said[start - 1], loose_definite_words)
  is_plain_share(said[start]) and not is_named and only_tells_state(said[start + 1..].join(" "))
}

fn ends_with_part(prose: Str) -> Bool {
  words = before_words(prose, "{the_leftovers},{definite_words}") else prose
  is_readable_share(words.words().list().last() else "")
    or before_words(words, "a little") is not none
    or ends_with_part_of(words)
}

fn ends_with_part_of(prose: Str) -> Bool {
  lower = prose.lower_ascii()
  ["of", word, ..] = lower.words().list().reversed() else return false
  is_readable_share(word) or is_vague_word(word)
}

fn words_of(text: Str) -> List<Text> {
  var spaced = text.lower_ascii()
  for (part, by) in [
    ("(", " "), (")", " "), ("–", "-"), (", or so,", ""), (" or so ", " "), (",", " , "),
    (" per cent", " percent"), (" left over ", " left "), (" left from ", " left of "),
    ("half from ", "half of "), (" as much ", " of "),
  ] {
    spaced = spaced.replace(part, by)
  }

  spaced.words().list().map(unbracketed)
}

// A number can have brackets of its own. Any other mark keeps them, and so ends a phrase.
fn unbracketed(word: Str) -> Text {
  if word.strip_prefix("[")?.strip_suffix("]") is some(inside) and is_number(inside) {
    inside
  } else {
    word
  }
}

// "Half the {sauce} that is left" isn't half of all that was made.
fn says_rest(after: Str) -> Bool {
  following = with_plain_spaces(after.first_bytes(longest_phrase)).cut_in(ascii_set(".,;:!)")).0
  begins_with_phrase(following.trim_start(), after_leftovers)
}

// Whether the share that was read is only the end of "two third" or of "1/4 to 1/2".
fn begins_share(said: [Text]) -> Bool {
  match said {
    [.., low, "to" | "or" | "-"] => looks_like_fraction(low)
    [.., low, "and"] => looks_like_fraction(low) and said.has("between")
    [.., last] => is_number(last)
    [] => false
  }
}

// Whether the words end as "half the", "1/3rd of" and "half of what is left of your" do.
fn ends_with_share(said: [Text]) -> Bool {
  end = said.find_last_where(word => not is_one_of(word, "all,{loose_definite_words}"))
    else return false
  if said[end] != "of" {
    has_share = is_plain_share(said[end])
      or (looks_like_fraction(said[end]) and end > 0 and said[end - 1] == "a")
    return has_share and end < said.size - 1
  }

  for at in reverse 0..end {
    (word, next) = (said[at], said[at + 1])
    if at > 0 and is_one_of(said[at - 1], "each,every,all,last") and next == "of" { return false }
    if looks_like_fraction(word) and is_one_of(next, after_share) { return true }
    if is_plain_share(word) and read_setting_unit(next) is none { return true }
    if next == "of" and is_some(word) { return true }
    if not is_content_word(word) and not is_one_of(word, after_share) { return false }
  }

  false
}

// Whether the reader would take the word for a share. It has to be that sure to spoil a mark, so "a
// third {batter}", which comes after a second, has none.
fn is_readable_share(word: Str) -> Bool {
  word != "third" and read_quantity(word) is some((quantity, "")) and is_share(quantity)
}

// "Half" and "1/3" are shares even with no "of", where "quarter" and "third" needn't be.
fn is_plain_share(word: Str) -> Bool {
  word == "half" or (looks_like_fraction(word) and read_number(word) is some((_, "" | "%")))
}

// This includes what the reader can't read, such as "2/3rds", "25%" and the top of a range.
fn looks_like_fraction(word: Str) -> Bool {
  last = word.cut_last('-').1 else word
  if fraction_words.has(last.trim_suffix("s")) { return true }
  (number, ending) = read_number(last.trim_prefix("~")) else return false
  ending is "%" | "rd" | "rds" | "th" | "ths" or (number.floor() == 0 and ending == "")
}

// "Any of" can be all of it.
fn is_some(word: Str) -> Bool {
  is_number(word)
    or word is "portion" | "couple" | "dozen"
    or (is_vague_word(word) and word != "any")
}

fn is_vague_word(word: Str) -> Bool {
  vague_words.has(word) or vague_endings.any(ending => word.ends_with(ending))
}

fn is_number(word: Str) -> Bool { after_any_number(word) == "" }

fn is_conjunction(word: Str) -> Bool { word is "," | "and" | "or" | "but" }

// No list is needed here, since a wrong guess only refuses the step.
fn could_describe(word: Str) -> Bool {
  is_content_word(word) and not is_one_of(word, loose_definite_words) and not is_plain_share(word)
}
