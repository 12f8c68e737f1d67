// Cuts a step into its marks, its times and temperatures, and the prose between them.
import ../amounts/amount { read_amount }
import ../amounts/fraction { Fraction }
import ./mark { Kind, Mark, Slip, read_mark }
import ./request { after_words }
import ./settings { Setting, read_setting }

pub type Meaning = prose | setting(Setting) | unmarked_amount | mark(Mark) | slip(Slip)

// `source` is exactly what was typed, and `start` is where that is in the whole recipe.
pub data Piece { key start: Int, source: Text, meaning: Meaning }

pub fn Piece.without_brackets(self) -> Str {
  is_bracketed = @source.ends_with("]") or @source.ends_with("}")
  if is_bracketed { @source[1..@source.size - 1] } else { @source }
}

// No phrase that leads into a mark, such as "three quarters of the rest of the", is longer.
const longest_lead = 48
const coolest_oven = 50
const brackets = ascii_set("[]\{}")

pub fn read_pieces(text: Str, offset: Int) -> List<Piece> {
  var pieces = List<Piece>(), prose_start = 0, at = 0
  while at < text.size {
    (start, end, meaning) = read_special(text, prose_start, at) else {
      at += 1
      continue
    }

    pieces.push(Piece {
      start: offset + prose_start,
      source: text[prose_start..start],
      meaning: :prose,
    })

    pieces.push(Piece { start: offset + start, source: text[start..end], meaning })
    (prose_start, at) = (end, end)
  }

  pieces.push(Piece { start: offset + prose_start, source: text[prose_start..], meaning: :prose })
  pieces.filter(piece => not piece.source.is_empty())
}

// If something other than prose is at `at`, returns its start, its end and its meaning.
fn read_special(text: Str, prose_start: Int, at: Int) -> (Int, Int, Meaning)? {
  if text[at] == '[' { return read_bracketed(text, prose_start, at, :ingredient) }
  if text[at] == '{' { return read_bracketed(text, prose_start, at, :mixture) }
  if not mark.starts_word(text, at) { return none }

  if read_setting(text[at..]) is some((setting, rest)) {
    return (at, text.size - rest.size, Meaning.setting(setting))
  }

  (found, after) = try read_amount(text[at..])
  next = after_words(after.trim_start(), "of the") else after.trim_start()
  is_before_mark = next.starts_with("[") or next.starts_with("\{")
  if found.family is :count(_) and not (is_before_mark and found.size.is_whole()) { return none }
  (at, text.size - after.size, Meaning.unmarked_amount)
}

fn read_bracketed(text: Str, prose_start: Int, at: Int, kind: Kind) -> (Int, Int, Meaning) {
  close = at + 1 + (text[at + 1..].bytes.find_in(brackets) else text.size - at - 1)
  if not text[close..].starts_with(kind.closer) { return (at, at + 1, :slip(:unclosed(kind))) }
  (inside, end) = (text[at + 1..close], close + 1)

  // Brackets don't make an amount of "[10 minutes]", nor of "[10] minutes".
  unbracketed = "{inside.trim()}{text[end..].replace("[", "").replace("]", "")}"
  if read_setting(mark.without_hedge(unbracketed)) is some((setting, rest)) {
    if unbracketed.size - rest.size >= inside.trim().size { return (at, end, :setting(setting)) }
  }

  found = read_mark(kind, inside) catch slip { return (at, end, :slip(slip)) }
  if disguised_setting(found, text[..at], text[end..]) is some(setting) {
    return (at, end, :setting(setting))
  }

  for start in max(prose_start, at - longest_lead)..at {
    if start > 0 and text[start - 1] != ' ' { continue }
    if with_lead(found, text[start..at], inside) is some(led) { return (start, end, :mark(led)) }
  }

  (at, end, :mark(found))
}

// "[ten] minutes", "[2 full hours]" and "heat to [350]" read as counts of things, but aren't.
fn disguised_setting(found: Mark, before: Str, after: Str) -> Setting? {
  count = try found.amount()
  if count.family != :count("") { return none }
  if found.name.words().list().last() is some(noun) { return settings.read_setting_unit(noun)?.0 }
  if settings.read_setting_unit(after) is some((setting, _)) { return setting }

  is_hot = Fraction(coolest_oven).is_at_most(count.size)
  if is_hot and (before.ends_with(" at ") or before.ends_with(" to ")) {
    :temperature
  } else {
    none
  }
}

// Reads "half the [butter]" as "[half the butter]". An amount is never taken in from outside the
// brackets, since that would let scaling change a number that the cook didn't mark.
fn with_lead(plain: Mark, lead: Str, inside: Str) -> Mark? {
  // To quarter the potatoes is to cut them up.
  if lead.starts_with(" ") or lead.has(',') or after_words(lead, "quarter the") is not none {
    return none
  }

  led = read_mark(plain.kind, "{lead}{inside}") catch _ { return none }
  if led.name == plain.name and led.amount() is none and plain.amount() is none {
    led
  } else {
    none
  }
}
