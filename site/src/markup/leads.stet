// The words that lead into a mark from outside it, as in "half the [butter]".
import ./mark { Mark, read_mark, starts_word }
import ./request { after_words, read_request }
import ./sense { sense_before }

// No lead, such as "three quarters of what remains of the melted", is longer.
const longest_lead = 56

const states: List<Text> = ["warm", "hot", "cold", "cool", "soft", "fresh", "beaten"]
const vague_words: List<Text> = ["some", "most", "part", "little", "bit", "more", "few", "any"]
const vague_endings: List<Text> = ["%", "ths", "thirds", "tenth", "ful", "fuls"]

// Returns how many bytes at the end of `prose` belong to the mark, and the mark with those in it.
pub fn take_in(plain: Mark, prose: Str, inside: Str) -> (Int, Mark) {
  // An amount is never taken in, or scaling would change a number that the cook didn't mark.
  if plain.amount() is not none { return (0, plain) }

  end = prose.size - adjective_size(prose)
  for start in max(0, prose.size - longest_lead)..end {
    if not starts_word(prose, start) or not is_lead(prose[start..end], plain) { continue }
    led = read_mark(plain.kind, "{prose[start..end]}{inside}") catch _ { continue }
    return (prose.size - start, Mark { ..led, link: "{led.link}{prose[end..]}" })
  }

  (0, plain)
}

// Does the same for words such as "another", which leave the mark's own request as it is.
pub fn take_in_sense(found: Mark, prose: Str) -> (Int, Mark) {
  if found.sense != :plain { return (0, found) }
  (meant, start) = sense_before(prose, found.request) else return (0, found)
  (prose.size - start, Mark { ..found, sense: meant, lead: "{prose[start..]}{found.lead}" })
}

fn is_lead(words: Str, plain: Mark) -> Bool {
  // To quarter the potatoes is to cut them up.
  if after_words(words, "quarter the") is not none { return false }

  phrase = "{words}{plain.lead}{plain.figure}{plain.link}{plain.name}"
  (asks, name) = read_request(phrase)
  name == plain.name and asks is :mentioned | :portion(:share(_) | :share_of_rest(_))
}

// The size of "melted " in "half the melted ", or 0 if the prose doesn't end with such a word.
fn adjective_size(prose: Str) -> Int {
  word = prose.words().list().last() else return 0
  is_adjective = word.ends_with("ed") or states.has(word)
  if is_adjective and prose.ends_with("{word} ") { word.size + 1 } else { 0 }
}

// Whether the prose asks for a part that can't be worked out, as in "some of the {sauce}".
pub fn is_vague(found: Mark, prose: Str) -> Bool {
  lower = prose.lower_ascii()
  match lower.words().list().reversed() {
    ["half", ..] => found.kind == :mixture and found.request == :unmeasured
    ["of", word, ..] if found.request == :mentioned =>
      vague_words.has(word) or vague_endings.any(ending => word.ends_with(ending))
    else => false
  }
}
