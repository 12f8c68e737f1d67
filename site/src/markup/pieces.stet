// Cuts a step into its marks, its times and temperatures, and the prose between them.
import ../amounts/amount { read_amount }
import ./bracketed_settings
import ./flags { has_word }
import ./leads
import ./loose_measures
import ./mark { Kind, Mark }
import ./mark_reader { read_mark }
import ./numbers { names_something }
import ./request { is_share }
import ./sense { Sense }
import ./setting_words { begins_with_unit, ends_phrase }
import ./settings { Setting, read_setting }
import ./slips { Slip }
import ./unclear_shares
import ./words { after_words, starts_word }

pub type Meaning =
  | prose
  | setting(Setting)
  | unmarked_amount
  | lone_number  // cut into [8]
  | mark(Mark)
  | slip(Slip)

// `source` is exactly what was typed, and `start` is where that is in the whole recipe.
pub data Piece { key start: Int, source: Text, meaning: Meaning }

pub fn Piece.without_brackets(self) -> Str {
  is_bracketed = @source.ends_with("]") or @source.ends_with("}")
  if is_bracketed { @source[1..@source.size - 1] } else { @source }
}

const brackets = ascii_set("[]\{}")

// Whether no amount was read from a time or a temperature, with its unit in the mark or after it.
// Nor is there one to scale in a number that could be either, since nothing says what it counts.
spec fn spares_settings(meaning: Meaning, after: [u8]) -> Bool {
  :mark(found) = meaning else return true
  written = found.amount() else return true
  is_bare_number = found.name.is_empty() and written.family == :count("")
  may_be_setting = begins_with_unit(after) or (ends_phrase(after) and not found.is_fixed)
  found.spares_settings() and not (is_bare_number and may_be_setting)
}

spec fn Piece.is_read_from(self, text: Str, offset: Int) -> Bool {
  (start, end) = (@start - offset, @start - offset + @source.size)
  0 <= start
    and end <= text.size
    and @source.bytes == text.bytes[start..end]
    and spares_settings(@meaning, text.bytes[end..])
}

pub fn read_pieces(text: Str, offset: Int) -> List<Piece> {
  claim every piece in result { piece.is_read_from(text, offset) }
  claim result.flat_map(piece => piece.source.bytes) == text.bytes

  var pieces = List<Piece>(), prose_start = 0, at = 0
  while at < text.size {
    invariant prose_start <= text.size
      and pieces.flat_map(done => done.source.bytes) == text.bytes[..prose_start]
    invariant every done in pieces { done.is_read_from(text, offset) }
    invariant if pieces.last() is some(done) {
      done.start + done.source.size == offset + prose_start
    }

    (start, end, meaning) = read_special(text, prose_start, at) else {
      at += 1
      continue
    }

    prose = Piece { start: offset + prose_start, source: text[prose_start..start], meaning: :prose }
    piece = Piece { start: offset + start, source: text[start..end], meaning }
    if pieces.last() is some(last) and as_one_mark(last, prose, piece) is some(whole) {
      pieces[pieces.size - 1] = whole
    } else {
      pieces.append([prose, piece])
    }

    (prose_start, at) = (end, end)
  }

  pieces.push(Piece { start: offset + prose_start, source: text[prose_start..], meaning: :prose })
  prove pieces.flat_map(piece => piece.source.bytes) == text.bytes
  proof filter_flat_map(pieces, piece => not piece.source.is_empty(), piece => piece.source.bytes)
  pieces.filter(piece => not piece.source.is_empty())
}

fn as_one_mark(first: Piece, prose: Piece, second: Piece) -> Piece? {
  :mark(measure) = first.meaning else return none
  :mark(named) = second.meaning else return none
  meaning = Meaning.mark(try leads.join(measure, prose.source, named))
  Piece { start: first.start, source: "{first.source}{prose.source}{second.source}", meaning }
}

// If something other than prose is at `at`, returns its start, its end and its meaning.
fn read_special(text: Str, prose_start: Int, at: Int) -> (Int, Int, Meaning)? {
  claim if result is some((_, end, meaning)) and 0 <= end <= text.size {
    spares_settings(meaning, text.bytes[end..])
  }

  if text[at] == '[' { return read_bracketed(text, prose_start, at, :ingredient) }
  if text[at] == '{' { return read_bracketed(text, prose_start, at, :mixture) }
  if not starts_word(text, at) { return none }

  if read_setting(text[at..]) is some((setting, rest)) {
    return (at, text.size - rest.size, Meaning.setting(setting))
  }

  (found, after) = try read_amount(text[at..])
  next = after_words(after.trim_start(), "of the") else after.trim_start()
  is_before_mark = next.starts_with("[") or next.starts_with("\{")
  if found.family is :count(_) and not (is_before_mark and found.size.is_whole()) { return none }
  (at, text.size - after.size, Meaning.unmarked_amount)
}

// Works outward from the brackets, and stops at the first reading that fits.
fn read_bracketed(text: Str, prose_start: Int, at: Int, kind: Kind) -> (Int, Int, Meaning) {
  claim if 0 <= result.1 <= text.size { spares_settings(result.2, text.bytes[result.1..]) }

  // No words before the brackets can unfix an amount.
  claim if result.2 is :mark(whole) and whole.amount() is not none {
    at + 1 < result.1 <= text.size
      and (whole.is_fixed or not has_word(text.bytes[at + 1..result.1 - 1], "fixed"))
  }

  close = at + 1 + (text[at + 1..].bytes.find_in(brackets) else text.size - at - 1)
  if not text[close..].starts_with(kind.closer) { return (at, at + 1, :slip(:unclosed(kind))) }
  (inside, end) = (text[at + 1..close], close + 1)
  (before, after) = (text[..at], text[end..])

  // This comes first, since as a mark "[10 minutes per side]" would be listed as a food.
  if bracketed_settings.spelled_out(inside, after) is some(setting) {
    return (at, end, :setting(setting))
  }

  found = read_mark(kind, inside) catch slip { return (at, end, :slip(slip)) }

  // These two need the mark's number. The 350 of "heat to [350]." counts nothing either, but is
  // known for a setting, and so is spared the warning.
  if bracketed_settings.disguised(found, before, after) is some(setting) {
    return (at, end, :setting(setting))
  }

  if counts_nothing(found, after) { return (at, end, :lone_number) }

  (start, meaning) = with_lead(found, text, prose_start, at, end)
  (start, end, meaning)
}

// Reads the words that lead into the mark in `text[at..end]`. Returns where its piece then starts,
// and what that means.
fn with_lead(found: Mark, text: Str, prose_start: Int, at: Int, end: Int) -> (Int, Meaning) {
  // A clear lead such as "half the" goes into the mark first, so that it isn't judged to be
  // unclear.
  (lead_size, led) = leads.take_in(found, text[prose_start..at], text[at + 1..end - 1])
  start = at - lead_size
  prose = text[prose_start..start]

  // A mark that's spoiled isn't read, and so has no sense to look for.
  if unclear_shares.spoils_from_before(led, prose) { return (start, :slip(:unclear_share)) }
  if sense_from_prose(text[..start], led, text[end..]) is some(sense) {
    return (start, :mark(Mark { ..led, sense }))
  }

  // This is last, or it would hide the share in "half of the remaining [1 cup jam]".
  (sense_size, sensed) = leads.take_in_sense(led, prose)
  (start - sense_size, :mark(sensed))
}

// What a measure or a share that stays outside the mark does to it. The narrowest reading is first:
// "all but 1 cup of" has a loose measure in it, but can be counted, and "half a cup of" has a share
// in it, but needs the advice for a measure.
fn sense_from_prose(before: Str, named: Mark, after: Str) -> Sense? {
  if leads.unmarked_all_but(before, named) is some(kept) { return :all_but_unmarked(kept) }
  if loose_measures.leads_into(before, named) { return :loosely_measured }
  if unclear_shares.is_nearby(before, named, after) { :unclear_share } else { none }
}

fn counts_nothing(found: Mark, after: Str) -> Bool {
  claim if found.name.is_empty() and found.amount()?.family == :count("") and ends_phrase(after) {
    result or found.is_fixed
  }

  number = found.amount() else return false
  if found.is_fixed or not found.name.is_empty() or number.family != :count("") { return false }

  // The "a" belongs to the fraction in "[1/2] a cup".
  if is_share(number) and (after.starts_with(" a ") or after.starts_with(" an ")) { return false }
  not names_something(after)
}
