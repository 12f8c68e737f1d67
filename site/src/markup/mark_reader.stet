// Reads what's between a pair of brackets or braces into a mark.
import ./clauses { split_clauses }
import ./flags { has_word, says_divided, says_fixed }
import ./mark { Kind, Mark }
import ./numbers { has_comma_in_number }
import ./pairs
import ./request { Request, read_quantity, read_request }
import ./sense { read_sense, with_implied_one, with_more_after_unit }
import ./setting_words { spells_time_or_temperature }
import ./slips { Slip, slip_in }
import ./words { after_words }

const parts_of_fruit = "zest and juice,juice and zest,juice,zest,rind,peel,seeds"
const before_part_of_fruit = "the,finely,freshly,grated,pared,squeezed"

pub fn read_mark(kind: Kind, inside: Str) -> Mark fails Slip {
  claim if succeeds { result.spares_settings() }
  claim if succeeds and has_word(inside, "fixed") { result.is_fixed }

  if has_comma_in_number(inside) { fail Slip.unclear_number }
  clauses = split_clauses(kind, inside)

  // "Another dough" is just a name, as "a roux" is.
  can_be_counted = kind == :ingredient or clauses[0].contains(" of the ")
  worded = with_more_after_unit(clauses[0])
  phrase = if can_be_counted { with_implied_one(worded) } else { worded }
  paired = if kind == :ingredient { pairs.read(phrase, clauses[1..]) } else { none }
  worded_mark = paired else read_phrase(kind, phrase, clauses[1..])
  found = Mark { ..worded_mark, is_fixed: says_fixed(inside) }
  if slip_in(found) is some(slip) { fail slip }
  found
}

// `clauses` are those that follow the phrase. It's for the caller to look for "fixed".
pub fn read_phrase(kind: Kind, phrase: Str, clauses: [Text]) -> Mark {
  claim result.spares_settings()

  (meant, unhedged) = read_sense(phrase)
  asked = after_part_of_fruit(phrase) else unhedged
  (asks, name) = if kind == :mixture { read_mixture_request(asked) } else { read_request(asked) }
  name_start = phrase.size - name.size
  (lead, figure, link) = split_at_figure(phrase, phrase.size - asked.size, name_start)

  notes = clauses.filter(clause => not clause.is_empty() and clause != "fixed")
  Mark {
    kind,
    request: asks,
    sense: meant.with_link(link, asks),
    lead,
    figure,
    link,
    name: phrase[name_start..],
    notes: if notes.is_empty() { "" } else { " ({notes.join(", ")})" },
    is_fixed: false,
    is_divided: clauses.any(says_divided),
  }
}

// Skips to the fruit in "the grated zest of 2 lemons", since that's what is bought.
fn after_part_of_fruit(phrase: Str) -> Str? {
  var part = phrase
  while after_words(part, before_part_of_fruit) is some(rest) { part = rest }

  link = try after_words(part, parts_of_fruit)
  if after_words(link, "of") is some(fruit) { return fruit }

  // "Juice from the can" is a name.
  counted = try after_words(link, "from")
  if read_quantity(counted) is none { none } else { counted }
}

// "A roux" is just a name, and doubling the recipe doesn't make two of them.
fn read_mixture_request(text: Str) -> (Request, Str) {
  (asks, name) = read_request(text)
  (if after_words(text, "a,an") == name { Request.unmeasured } else { asks }, name)
}

// Splits the words before the name into those before the amount, the amount, and those after it.
fn split_at_figure(phrase: Str, from: Int, name_start: Int) -> (Text, Text, Text) {
  spec from_figure = "{result.1}{result.2}{phrase[name_start..]}"
  claim result.1.is_empty() or not spells_time_or_temperature(from_figure)

  for at in from..name_start {
    if at > 0 and phrase[at - 1] != ' ' { continue }
    (_, rest) = read_quantity(phrase[at..]) else continue
    end = phrase.size - rest.size
    if end <= name_start {
      return (phrase[..at], phrase[at..end], phrase[end..name_start])
    }
  }

  (phrase[..name_start], "", "")
}
