// A mark is an ingredient in square brackets or a mixture in braces, such as
// [about 2 cups of flour, sifted] or {half the sauce}.
import ../amounts/amount { Amount, Unit, after_noun, begins_with_word, has_unit }
import ../amounts/nouns
import ../amounts/numerals { read_number, typeset }
import ./descriptions
import ./numbers { after_range, has_comma_in_number, has_measure }
import ./pairs { Second }
import ./preparations
import ./request { Request, read_quantity, read_request }
import ./sense { Sense, read_sense, with_implied_one, with_more_after_unit }
import ./setting_words { spells_time_or_temperature }
import ./settings
import ./unclear_shares
import ./words { after_words, before_words, starts_word, with_plain_spaces }

pub table Kind | opener: Str | closer: Str {
  ingredient   | "["         | "]"
  mixture      | "\{"        | "}"
}

// The five texts are the mark's words in order: "about ", "2 cups", " of ", "flour", " (sifted)".
pub data Mark {
  kind: Kind,
  request: Request,
  sense: Sense,
  lead: Text,
  figure: Text,
  link: Text,
  name: Text,
  notes: Text,
  is_fixed: Bool,
  is_divided: Bool,
  second: Second? = none,
}

pub type Slip = unclosed(Kind) | nameless | range | unclear_number | second_amount | vague_share

const parts_of_fruit = "zest and juice,juice and zest,juice,zest,rind,peel,seeds"
const before_part_of_fruit = "the,finely,freshly,grated,pared,squeezed"

// Only the first word of "two fifths of" is read as a number, which would leave one of these.
const unread_fractions = "thirds of the,quarters of the,fourths of,fifths of,sixths of,sevenths of,eighths of,ninths of,tenths of"

// A number after one of these is an amount, where another might only describe the food.
const joiners = "plus,+,and,&,or,minus,less"
const estimates = "from,about,up to,at least"

const fluid_units: List<Unit> = [:fluid_ounce, :pint, :quart, :gallon]

const package_words: List<Text> = [
  "bag", "block", "bottle", "box", "can", "each", "jar", "package", "packet", "tin",
]

// Reads what's between the brackets.
pub fn read_mark(kind: Kind, inside: Str) -> Mark fails Slip {
  claim if succeeds { result.spares_settings() }
  claim if succeeds and has_word(inside, "fixed") { result.is_fixed }

  if has_comma_in_number(inside) { fail Slip.unclear_number }
  clauses = split_clauses(kind, inside)

  // "Another dough" is just a name, as "a roux" is.
  can_be_counted = kind == :ingredient or clauses[0].contains(" of the ")
  worded = with_more_after_unit(clauses[0])
  phrase = if can_be_counted { with_implied_one(worded) } else { worded }
  paired = if kind == :ingredient { pairs.read(phrase, clauses[1..]) } else { none }
  worded_mark = paired else read_phrase(kind, phrase, clauses[1..])
  found = Mark { ..worded_mark, is_fixed: says_fixed(inside) }
  if found.slip() is some(slip) { fail slip }
  found
}

// `clauses` are those that follow the phrase. It's for the caller to look for "fixed".
pub fn read_phrase(kind: Kind, phrase: Str, clauses: [Text]) -> Mark {
  claim result.spares_settings()

  (meant, unhedged) = read_sense(phrase)
  asked = after_part_of_fruit(phrase) else unhedged
  (asks, name) = if kind == :mixture { read_mixture_request(asked) } else { read_request(asked) }
  name_start = phrase.size - name.size
  (lead, figure, link) = split_at_figure(phrase, phrase.size - asked.size, name_start)

  notes = clauses.filter(clause => not clause.is_empty() and clause != "fixed")
  Mark {
    kind,
    request: asks,
    sense: meant.with_link(link, asks),
    lead,
    figure,
    link,
    name: phrase[name_start..],
    notes: if notes.is_empty() { "" } else { " ({notes.join(", ")})" },
    is_fixed: false,
    is_divided: clauses.any(says_divided),
  }
}

// Skips to the fruit in "the grated zest of 2 lemons", since that's what is bought.
fn after_part_of_fruit(phrase: Str) -> Str? {
  var part = phrase
  while after_words(part, before_part_of_fruit) is some(rest) { part = rest }

  link = try after_words(part, parts_of_fruit)
  if after_words(link, "of") is some(fruit) { return fruit }

  // "Juice from the can" is a name.
  counted = try after_words(link, "from")
  if read_quantity(counted) is none { none } else { counted }
}

// "A roux" is just a name, and doubling the recipe doesn't make two of them.
fn read_mixture_request(text: Str) -> (Request, Str) {
  (asks, name) = read_request(text)
  (if after_words(text, "a,an") == name { Request.unmeasured } else { asks }, name)
}

// The amount that's written in the mark. A share, such as half, isn't one.
pub fn Mark.amount(self) -> Amount? {
  match @request {
    :measured(written) | :portion(:amount(written)) => written
    else => none
  }
}

// Whether its amount adds up with cups and spoons, but wasn't written in them.
pub fn Mark.has_fluid_unit(self) -> Bool { has_unit(@figure, fluid_units) }

// Whether it asks for a part of something, which an earlier step has to set aside.
pub fn Mark.is_part(self) -> Bool { @request is :portion(_) or @sense == :all_but }

// Whether it's about all that there is of something, as "the butter" and "the remaining butter"
// are.
pub fn Mark.is_whole(self) -> Bool {
  @sense == :plain
    and (@request.is_bare() or (@request is :portion(:share_of_rest(share)) and share.is_one()))
}

pub fn Mark.words(self) -> Text {
  "{@lead}{@figure}{@before_name()}{@name}{@after_name()}{@notes}"
}

// The link, with any second amount that goes there. The dot of "1 tbsp." stays on its unit.
pub fn Mark.before_name(self) -> Text {
  if @second is some(second) and not second.follows_name {
    dot = if @link.starts_with(".") { "." } else { "" }
    return "{dot} ({typeset(second.figure)}){@link.trim_prefix(".")}"
  }

  @link
}

pub fn Mark.after_name(self) -> Text {
  if @second is some(second) and second.follows_name { " ({typeset(second.figure)})" } else { "" }
}

// The figures, which are what scaling replaces, don't begin a time or a temperature.
pub spec fn Mark.spares_settings(self) -> Bool {
  (@figure.is_empty() or not spells_time_or_temperature("{@figure}{@link}{@name}"))
    and (if @second is some(second) { not spells_time_or_temperature("{second.figure} ") })
}

// A number that's left in the name wouldn't be scaled, so it's refused and not shown wrongly.
fn Mark.slip(self) -> Slip? {
  is_bare_amount = @kind == :ingredient and @request is :measured(_)
  if @name.is_empty() and not is_bare_amount { return :nameless }
  if @is_fixed { return none }

  from_figure = "{@figure}{@link}{@name}"
  if is_range(from_figure) { return :range }
  if settings.read_setting(from_figure) is none and read_number(from_figure) is some((_, rest)) {
    if rest.starts_with("/") { return :unclear_number }
  }

  if is_part_of_number(@name.cut(' ').0) { return :unclear_number }
  if after_words(@name, unread_fractions) is not none { return :unclear_number }
  if @request is not :portion(_) and unclear_shares.opens(from_figure) { return :vague_share }

  // A temperature can open the name, and directly after the amount even "4 C" is one.
  can_be_cups = @figure.is_empty() and settings.read_setting(@name) is none
  food = if can_be_cups { @name[..] } else { settings.after_celsius(@name) else @name }
  described = "{food}{@notes}"
  if has_amount_after(joiners, described) { return :second_amount }
  if @request.is_bare() and has_amount_as_note(described) { return :second_amount }
  if pairs.has_estimate(self) { return :second_amount }
  is_sized = has_measure(described) or has_amount_after(estimates, described)
  if is_sized and not @counts_packages() { :second_amount } else { none }
}

// These are what's left of "two and a half", or the whole of "-1" or of a number that's too long.
fn is_part_of_number(word: Str) -> Bool {
  word == "and"
    or word == "or"
    or word == "to"
    or (word.to_int() is not none and read_number(word) is none)
}

// The size of each can in "2 cans (14 oz) tomatoes" rightly stays the same.
pub fn Mark.counts_packages(self) -> Bool {
  @amount()?.family is some(:count(_)) and names_package(@words())
}

pub fn names_package(text: Str) -> Bool {
  text.replace(")", "").words().list().any(word => package_words.has(nouns.key(word)))
}

pub spec fn has_word(text: [u8], word: [u8]) -> Bool {
  any at in 0..text.size {
    (at == 0 or text[at - 1] is ' ' | ',' | ';' | '(') and begins_with_word(text[at..], word)
  }
}

// No food is called "fixed", so the word counts wherever it is in the mark.
fn says_fixed(inside: Str) -> Bool {
  claim if has_word(inside, "fixed") { result }

  for at in 0..inside.size {
    if inside[at] is not ('f' | 'F') { continue }
    if at > 0 and inside[at - 1] is 'a'..='z' | 'A'..='Z' { continue }
    if after_noun(inside[at..], "fixed") is not none { return true }
  }

  false
}

// A pear that's "divided in two" is only cut up.
fn says_divided(note: Str) -> Bool {
  spaced = " {note.lower_ascii()}"
  after = spaced.cut_text(" divided").1 else return false
  after_words(after.trim_start(), "in,into,between,among,evenly,equally") is none
}

// Turns "butter (melted, divided)" into "butter, melted, divided".
fn with_flags_last(inside: Str) -> Text {
  (before, some(rest)) = inside.cut_last('(') else return inside
  (aside, some(after)) = rest.cut(')') else return inside
  if says_fixed(aside) or says_divided(aside) {
    "{before}{after.trim_suffix(".")},{aside}"
  } else {
    inside
  }
}

fn split_outside_parentheses(text: Str) -> List<Text> {
  var parts = List<Text>(), start = 0, is_aside = false
  for at, byte in text.bytes {
    if byte is '(' | ')' { is_aside = byte == '(' and text[at..].has(')') }
    if byte is ',' | ';' and not is_aside {
      parts.push(text[start..at])
      start = at + 1
    }
  }

  parts.push(text[start..])
  parts
}

// "Fixed" and "divided" count in parentheses or with no comma too, since to miss one spoils a dish.
fn split_clauses(kind: Kind, inside: Str) -> List<Text> {
  var clauses = List<Text>()
  for clause in split_outside_parentheses(with_flags_last(with_plain_spaces(inside))) {
    words = clause.words().list()
    flag = (words.last() else "").lower_ascii().replace("(", "").replace(")", "").replace(".", "")
    if flag == "fixed" or flag == "divided" {
      clauses.append([words[..words.size - 1].join(" "), flag])
    } else {
      clauses.push(words.join(" "))
    }
  }

  // Notes follow the food, so the comma of "cold, unsalted butter" is a part of its name.
  if descriptions.clauses_to_food(clauses[1..]) is some(more)
      and descriptions.lacks_food(read_phrase(kind, with_more_after_unit(clauses[0]), []).name) {
    clauses = [clauses[..more + 1].join(", ")] + clauses[more + 1..]
  }

  if preparations.cut_note(clauses[0]) is (named, some(note)) {
    clauses[0] = named
    clauses.insert(1, note)
  }

  clauses
}

// Splits the words before the name into those before the amount, the amount, and those after it.
fn split_at_figure(phrase: Str, from: Int, name_start: Int) -> (Text, Text, Text) {
  spec from_figure = "{result.1}{result.2}{phrase[name_start..]}"
  claim result.1.is_empty() or not spells_time_or_temperature(from_figure)

  for at in from..name_start {
    if at > 0 and phrase[at - 1] != ' ' { continue }
    (_, rest) = read_quantity(phrase[at..]) else continue
    end = phrase.size - rest.size
    if end <= name_start {
      return (phrase[..at], phrase[at..end], phrase[end..name_start])
    }
  }

  (phrase[..name_start], "", "")
}

fn has_amount_after(phrases: Str, text: Str) -> Bool {
  for at in 0..text.size {
    if not starts_word(text, at) { continue }
    rest = after_words(text[at..], phrases) else continue
    if is_about_cutting(text[..at]) { continue }
    is_added = after_words(text[at..], "plus,+") is not none and read_quantity(rest) is not none
    if is_added or begins_with_amount(rest) { return true }
  }

  false
}

// Whether it ends as "cut into" and "cut in 6" do, before "about 8" and "or 8".
fn is_about_cutting(before: Str) -> Bool {
  before_words(before.trim_end_chars(ascii_set("0123456789 ")), "in,into") is not none
}

fn has_amount_as_note(text: Str) -> Bool {
  text.split_in(ascii_set(",("))[1..].any(note => begins_with_amount(note.trim_start()))
}

// With no unit, "a" and "half" are seldom amounts here, as in "or a neutral oil".
fn begins_with_amount(text: Str) -> Bool {
  words = text.cut_in(ascii_set(",)")).0
  (quantity, rest) = read_quantity(words) else return is_range(words)
  if rest.starts_with(" times") { return false }
  quantity.family != :count("") or after_words(words, "a,an,half") is none
}

fn is_range(text: Str) -> Bool {
  (_, rest) = read_number(text) else return false
  settings.read_setting(text) is none and after_range(rest) is not none
}
