// Parts the words of a mark into clauses. The first has its amount and its name, and the rest are
// its notes and flags.
import ./descriptions
import ./flags { as_flag, with_flags_last }
import ./mark { Kind }
import ./mark_reader { read_phrase }
import ./preparations
import ./sense { with_more_after_unit }
import ./words { with_plain_spaces }

pub fn split_clauses(kind: Kind, inside: Str) -> List<Text> {
  var clauses = List<Text>()
  for clause in split_outside_parentheses(with_flags_last(with_plain_spaces(inside))) {
    words = clause.words().list()
    if as_flag(words.last() else "") is some(flag) {
      clauses.append([words[..words.size - 1].join(" "), flag])
    } else {
      clauses.push(words.join(" "))
    }
  }

  // Notes follow the food, so the comma of "cold, unsalted butter" is a part of its name.
  if descriptions.clauses_to_food(clauses[1..]) is some(more)
      and descriptions.lacks_food(read_phrase(kind, with_more_after_unit(clauses[0]), []).name) {
    clauses = [clauses[..more + 1].join(", ")] + clauses[more + 1..]
  }

  if preparations.cut_note(clauses[0]) is (named, some(note)) {
    clauses[0] = named
    clauses.insert(1, note)
  }

  clauses
}

fn split_outside_parentheses(text: Str) -> List<Text> {
  var parts = List<Text>(), start = 0, is_aside = false
  for at, byte in text.bytes {
    if byte is '(' | ')' { is_aside = byte == '(' and text[at..].has(')') }
    if byte is ',' | ';' and not is_aside {
      parts.push(text[start..at])
      start = at + 1
    }
  }

  parts.push(text[start..])
  parts
}
