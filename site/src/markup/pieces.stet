// Cuts a step into its marks, its times and temperatures, and the prose between them.
import ../amounts/amount { read_amount }
import ./flags { has_word }
import ./leads
import ./loose_measures
import ./mark { Kind, Mark }
import ./mark_reader { read_mark }
import ./numbers { after_number, names_something }
import ./request { is_share }
import ./sense { without_hedge }
import ./setting_words { begins_with_unit, ends_phrase }
import ./settings { Setting, read_setting }
import ./slips { Slip }
import ./surroundings
import ./times
import ./unclear_shares
import ./words { after_words, before_words, starts_word }

pub type Meaning =
  | prose
  | setting(Setting)
  | unmarked_amount
  | lone_number  // cut into [8]
  | mark(Mark)
  | slip(Slip)

// `source` is exactly what was typed, and `start` is where that is in the whole recipe.
pub data Piece { key start: Int, source: Text, meaning: Meaning }

pub fn Piece.without_brackets(self) -> Str {
  is_bracketed = @source.ends_with("]") or @source.ends_with("}")
  if is_bracketed { @source[1..@source.size - 1] } else { @source }
}

const between_settings = ascii_set(" /(-")
const beside_settings = "or so,or,fan"
const vague_numbers = "a few,few,several,some,a couple of"
const brackets = ascii_set("[]\{}")

// Whether no amount was read from a time or a temperature, with its unit in the mark or after it.
// Nor is there one to scale in a number that could be either, since nothing says what it counts.
spec fn spares_settings(meaning: Meaning, after: [u8]) -> Bool {
  :mark(found) = meaning else return true
  written = found.amount() else return true
  is_bare_number = found.name.is_empty() and written.family == :count("")
  may_be_setting = begins_with_unit(after) or (ends_phrase(after) and not found.is_fixed)
  found.spares_settings() and not (is_bare_number and may_be_setting)
}

spec fn Piece.is_read_from(self, text: Str, offset: Int) -> Bool {
  (start, end) = (@start - offset, @start - offset + @source.size)
  0 <= start
    and end <= text.size
    and @source.bytes == text.bytes[start..end]
    and spares_settings(@meaning, text.bytes[end..])
}

pub fn read_pieces(text: Str, offset: Int) -> List<Piece> {
  claim every piece in result { piece.is_read_from(text, offset) }
  claim result.flat_map(piece => piece.source.bytes) == text.bytes

  var pieces = List<Piece>(), prose_start = 0, at = 0
  while at < text.size {
    invariant prose_start <= text.size
      and pieces.flat_map(done => done.source.bytes) == text.bytes[..prose_start]
    invariant every done in pieces { done.is_read_from(text, offset) }
    invariant if pieces.last() is some(done) {
      done.start + done.source.size == offset + prose_start
    }

    (start, end, meaning) = read_special(text, prose_start, at) else {
      at += 1
      continue
    }

    prose = Piece { start: offset + prose_start, source: text[prose_start..start], meaning: :prose }
    piece = Piece { start: offset + start, source: text[start..end], meaning }
    if pieces.last() is some(last) and as_one_mark(last, prose, piece) is some(whole) {
      pieces[pieces.size - 1] = whole
    } else {
      pieces.append([prose, piece])
    }

    (prose_start, at) = (end, end)
  }

  pieces.push(Piece { start: offset + prose_start, source: text[prose_start..], meaning: :prose })
  prove pieces.flat_map(piece => piece.source.bytes) == text.bytes
  proof filter_flat_map(pieces, piece => not piece.source.is_empty(), piece => piece.source.bytes)
  pieces.filter(piece => not piece.source.is_empty())
}

fn as_one_mark(first: Piece, prose: Piece, second: Piece) -> Piece? {
  :mark(measure) = first.meaning else return none
  :mark(named) = second.meaning else return none
  meaning = Meaning.mark(try leads.join(measure, prose.source, named))
  Piece { start: first.start, source: "{first.source}{prose.source}{second.source}", meaning }
}

// If something other than prose is at `at`, returns its start, its end and its meaning.
fn read_special(text: Str, prose_start: Int, at: Int) -> (Int, Int, Meaning)? {
  claim if result is some((_, end, meaning)) and 0 <= end <= text.size {
    spares_settings(meaning, text.bytes[end..])
  }

  if text[at] == '[' { return read_bracketed(text, prose_start, at, :ingredient) }
  if text[at] == '{' { return read_bracketed(text, prose_start, at, :mixture) }
  if not starts_word(text, at) { return none }

  if read_setting(text[at..]) is some((setting, rest)) {
    return (at, text.size - rest.size, Meaning.setting(setting))
  }

  (found, after) = try read_amount(text[at..])
  next = after_words(after.trim_start(), "of the") else after.trim_start()
  is_before_mark = next.starts_with("[") or next.starts_with("\{")
  if found.family is :count(_) and not (is_before_mark and found.size.is_whole()) { return none }
  (at, text.size - after.size, Meaning.unmarked_amount)
}

fn read_bracketed(text: Str, prose_start: Int, at: Int, kind: Kind) -> (Int, Int, Meaning) {
  claim if 0 <= result.1 <= text.size { spares_settings(result.2, text.bytes[result.1..]) }

  // No words before the brackets can unfix an amount.
  claim if result.2 is :mark(whole) and whole.amount() is not none {
    at + 1 < result.1 <= text.size
      and (whole.is_fixed or not has_word(text.bytes[at + 1..result.1 - 1], "fixed"))
  }

  close = at + 1 + (text[at + 1..].bytes.find_in(brackets) else text.size - at - 1)
  if not text[close..].starts_with(kind.closer) { return (at, at + 1, :slip(:unclosed(kind))) }
  (inside, end) = (text[at + 1..close], close + 1)

  // Brackets don't make an amount of "[10 minutes]", nor of "[10] minutes".
  unbracketed = "{inside.trim()}{without_square_brackets(text[end..])}"
  if read_setting(without_hedge(unbracketed)) is some((setting, rest)) {
    if unbracketed.size - rest.size >= inside.trim().size { return (at, end, :setting(setting)) }
  }

  if only_settings(inside.cut(',').0) is some(setting) { return (at, end, :setting(setting)) }
  if times.is_time(inside, text[end..]) { return (at, end, :setting(:time)) }

  found = read_mark(kind, inside) catch slip { return (at, end, :slip(slip)) }
  if disguised_setting(found, text[..at], text[end..]) is some(setting) {
    return (at, end, :setting(setting))
  }

  if counts_nothing(found, text[end..]) { return (at, end, :lone_number) }

  (lead_size, led) = leads.take_in(found, text[prose_start..at], inside)
  start = at - lead_size
  if unclear_shares.spoils_from_before(led, text[prose_start..start]) {
    return (start, end, :slip(:unclear_share))
  }

  if leads.unmarked_all_but(text[..start], led) is some(kept) {
    return (start, end, :mark(Mark { ..led, sense: :all_but_unmarked(kept) }))
  }

  if loose_measures.leads_into(text[..start], led) {
    return (start, end, :mark(Mark { ..led, sense: :loosely_measured }))
  }

  if unclear_shares.is_nearby(text[..start], led, text[end..]) {
    return (start, end, :mark(Mark { ..led, sense: :unclear_share }))
  }

  (sense_size, sensed) = leads.take_in_sense(led, text[prose_start..start])
  (start - sense_size, end, :mark(sensed))
}

// The first of the settings in "350°F (180°C)" or "a few minutes", if there's nothing else.
fn only_settings(phrase: Str) -> Setting? {
  spaced = phrase.replace(")", " ")
  var first: Setting? = none, rest = without_hedge(spaced.trim())
  loop {
    rest = rest.trim_start_chars(between_settings)
    if rest.is_empty() { return first }
    if after_words(rest, beside_settings) is some(after) {
      rest = after
      continue
    }

    (setting, after) = read_setting(rest)
      else settings.read_named(rest)
      else try settings.read_setting_unit(try after_words(rest, vague_numbers))
    (first, rest) = (first else setting, after)
  }
}

// "[ten] minutes", "[2 full hours]" and "heat to [350]" read as counts of things, but aren't.
fn disguised_setting(found: Mark, before: Str, after: Str) -> Setting? {
  claim if found.name.is_empty()
      and found.amount()?.family == :count("")
      and begins_with_unit(after) {
    result is not none
  }

  following = without_square_brackets(after)
  if found.name.is_empty() and surroundings.is_celsius(before, "{found.figure}{following}") {
    return :temperature
  }

  has_unit = found.amount() is some(written) and written.family != :count("")
  if has_unit { return none }
  words = found.name.words().list()

  // A short unit needs a number before it, since "triple sec" is a drink.
  has_number = found.amount() is not none
    or (after_number(found.name) else after_words(found.name, "a,an")) is not none
  if not has_number and words is [_, unit] and unit.size <= "sec".size { return none }

  // A longer name, such as "eggs at 70 degrees", is a real ingredient's.
  if words.size > 2 and read_setting(found.name) is none { return none }
  if words.last() is some(noun) { return settings.read_setting_unit(noun)?.0 }

  count = try found.amount()
  if settings.read_setting_unit(after) is some((setting, _)) { return setting }

  rest = after_between(before, following) else following
  if settings.read_after(count.size, rest) is some((setting, _)) { return setting }
  if surroundings.is_side(without_square_brackets(before), following) { return :length }
  if surroundings.is_temperature(count.size, before, following) { :temperature } else { none }
}

fn counts_nothing(found: Mark, after: Str) -> Bool {
  claim if found.name.is_empty() and found.amount()?.family == :count("") and ends_phrase(after) {
    result or found.is_fixed
  }

  number = found.amount() else return false
  if found.is_fixed or not found.name.is_empty() or number.family != :count("") { return false }

  // The "a" belongs to the fraction in "[1/2] a cup".
  if is_share(number) and (after.starts_with(" a ") or after.starts_with(" an ")) { return false }
  not names_something(after)
}

fn without_square_brackets(text: Str) -> Text { text.replace("[", "").replace("]", "") }

// Skips to the unit in "between [5] and 8 minutes".
fn after_between(before: Str, after: Str) -> Str? {
  if before_words(before, "between") is none { return none }
  after_number(try after_words(after.trim_start(), "and"))
}
