// The words that lead into a mark from outside it, as in "half the [butter]".
import ../amounts/amount { Amount }
import ./descriptions { can_follow_the, only_tells_state }
import ./mark { Mark }
import ./mark_reader { read_mark }
import ./request { after_more, after_of, read_quantity, read_request, the_rest }
import ./sense { after_all_but, sense_before }
import ./settings { read_setting }
import ./words {
  after_words, before_words, definite_words, description_enders, is_one_of, punctuation,
  starts_word, with_plain_spaces, without_end_space,
}

// No lead, such as "three quarters of what remains of the", is longer.
const longest_lead = 56
const most_describing_words = 3

const on_top = "on,onto,on top of,over"

// Returns how many bytes at the end of `prose` belong to the mark, and the mark with those in it.
pub fn take_in(plain: Mark, prose: Str, inside: Str) -> (Int, Mark) {
  // An amount is never taken in, or scaling would change a number that the cook didn't mark.
  claim result.1.amount() == plain.amount()
  claim result.1 == plain or result.1.amount() is none

  if plain.amount() is not none { return (0, plain) }

  for end in description_starts(prose) {
    description = with_plain_spaces(prose[end..]).trim()
    if not can_follow_the(description) { break }
    for start in max(0, end - longest_lead)..end {
      if not starts_word(prose, start) or not is_lead(prose[start..end], plain) { continue }
      led = read_mark(plain.kind, "{prose[start..end]}{inside}") catch _ { continue }
      if led.amount() is not none { continue }

      // "The olive [oil]" needn't be the oil that an earlier step used.
      if led.request == :mentioned and not only_tells_state(description) { continue }
      link = "{led.link}{prose[end..]}"
      sense = led.sense.with_link(with_plain_spaces(link), led.request)
      return (prose.size - start, Mark { ..led, link, sense })
    }
  }

  (0, plain)
}

// Does the same for words such as "another", which leave the mark's own request as it is.
pub fn take_in_sense(found: Mark, prose: Str) -> (Int, Mark) {
  if found.sense != :plain { return (0, found) }
  (meant, start) = sense_before(prose, found.request) else return (0, found)
  (prose.size - start, Mark { ..found, sense: meant, lead: "{prose[start..]}{found.lead}" })
}

fn is_lead(words: Str, plain: Mark) -> Bool {
  // To quarter the potatoes is to cut them up.
  if after_words(words, "quarter the") is not none { return false }

  phrase = "{with_plain_spaces(words)}{plain.lead}{plain.figure}{plain.link}{plain.name}"
  (asks, name) = read_request(phrase)
  name == plain.name and asks is :mentioned | :portion(:share(_) | :share_of_rest(_))
}

// Where the words that describe a name might start, as in "half the hot tomato ", the last first.
pub fn description_starts(prose: Str) -> List<Int> {
  var starts: List<Int> = [prose.size], rest = prose
  for _ in 0..most_describing_words {
    word = with_plain_spaces(rest.last_bytes(longest_lead)).words().list().last() else break
    if word.bytes.find_in(punctuation) is not none { break }
    if is_one_of(word, description_enders) { break }
    rest = without_end_space(rest).strip_suffix(word) else break
    starts.push(rest.size)
  }

  starts
}

// Makes one mark of the two in "[1/2 cup] of the {sauce}", if the first is the second's amount.
pub fn join(measure: Mark, prose: Str, named: Mark) -> Mark? {
  claim if result is some(whole) and measure.spares_settings() { whole.spares_settings() }
  claim if result is some(whole) { not whole.name.is_empty() }
  claim if result is some(whole) { whole.is_fixed == (measure.is_fixed or named.is_fixed) }

  if measure.kind != :ingredient or measure.request is not :measured(_) { return none }
  if not named.figure.is_empty() or named.name.is_empty() { return none }
  if measure.second is not none and named.kind == :mixture { return none }

  // By itself, [2 cloves] was read as a name. With more words to come, the cloves are a unit.
  words = "{measure.figure}{measure.link}{measure.name}"
  between = with_plain_spaces("{prose}{named.lead}{named.link}")
  phrase = "{words}{between}"
  (quantity, link) = try read_quantity(phrase)
  figure = phrase[..phrase.size - link.size]

  // The unit can be outside the brackets, but "[8] slices of the {cake}" only says how to cut it.
  if figure.size > words.size and quantity.family is :count(_) { return none }
  tail = words.strip_prefix(figure) else ""
  if not after_of(tail).is_empty() { return none }
  tie = after_more(link) else if tail == "." { between[..] } else { link }
  if not is_link(quantity, tie) { return none }
  if read_setting("{figure}{link}{named.name}") is not none { return none }

  asks = read_request("{phrase}{named.name}").0
  Mark {
    ..named,
    request: asks,
    sense: measure.sense.with_link(link, asks),
    lead: measure.lead,
    figure,
    link,
    notes: "{measure.notes}{named.notes}",
    is_fixed: measure.is_fixed or named.is_fixed,
    is_divided: measure.is_divided or named.is_divided,
    second: measure.second,
  }
}

// The amount in "all but 1 cup of the {sauce}", given all of the step that's before the mark.
pub fn unmarked_all_but(before: Str, named: Mark) -> Amount? {
  if not named.figure.is_empty() { return none }
  for start in reverse max(0, before.size - longest_lead)..before.size {
    if not starts_word(before, start) { continue }
    rest = after_all_but(before[start..]) else continue
    phrase = "{rest}{named.lead}{named.link}"
    (quantity, link) = try read_quantity(phrase)
    return if is_link(quantity, link) { quantity } else { none }
  }

  none
}

// Whether the text ties an amount to the name that comes next, as " of the hot tomato " does.
fn is_link(quantity: Amount, text: Str) -> Bool {
  words = text.replace(". of ", " of ")
  if words.bytes.find_in(punctuation) is not none { return false }

  // "[4] [cheese] sandwiches" doesn't count cheeses.
  rest = after_words(words.trim(), "of")
    else return quantity.family != :count("") and only_tells_state(words)
  described = after_words(rest, the_rest)
    else after_words(rest, "the")
    else return only_tells_state(after_words(rest, "this,that,your") else rest)

  can_follow_the(described)
}

// Whether the prose puts something on what the mark names, as in "on top of the hot {sauce}".
pub fn is_underneath(found: Mark, before: Str) -> Bool {
  prose = with_plain_spaces(before)
  if found.request == :mentioned { return ends_on_top(prose) }
  description_starts(prose).any(end => match before_words(prose[..end], definite_words) {
    some(earlier) => ends_on_top(earlier) and can_follow_the(prose[end..].trim())
    none => ends_on_top(prose[..end]) and only_tells_state(prose[end..])
  })
}

fn ends_on_top(prose: Str) -> Bool {
  before_words(prose, on_top) is not none and before_words(prose, "left over,left-over") is none
}
