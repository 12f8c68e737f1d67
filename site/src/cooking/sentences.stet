// The whole method as one run of words, for rules that look past the end of a step.
import ../markup/mark { Mark }
import ../markup/recipe { Recipe }
import ../markup/words { is_one_of, joining_words, object_openers, with_plain_spaces }
import ./plan { Subject, subject_of }
import ./verbs { can_point_after }

pub type Word =
  | prose(Text)  // in lower case
  | pause        // a comma, or any other sign within a sentence
  | full_stop    // which also ends each step
  | figure       // a setting, or an amount with no name
  | mark(Mention)

pub type Mention =
  | whole    // the [butter], or the remaining {sauce}
  | product  // a mixture that its step ends by naming
  | other

// `at` is the start of the mark's piece, and `place` is its index among the words.
pub data Named { at: Int, place: Int, subject: Subject }

pub data Method {
  words: List<Word> = [],
  marks: List<Named> = [],
  // Where each subject is last asked for, which "until the {sauce} bubbles" doesn't do.
  last_asked: Map<Subject, Int> = Map(),
}

// In "chill the {dough} and the {filling} for an hour", both mixtures are listed, and the rest is
// "for an hour". `after_list` begins with that rest, and goes on to the end of the method.
pub data Clause { verb: Str, listed: [Word], rest: [Word], after_list: [Word] }

pub const ways_in = "in,into,on,onto,over"
pub const moments = "while,as,until,when,once,before,after"
const longest_description = 3

// This is empty for anything but prose, and so is on no list.
pub fn Word.text(self) -> Str {
  if self is :prose(text) { text } else { "" }
}

pub fn Word.is_in(self, choices: Str) -> Bool { self is :prose(text) and is_one_of(text, choices) }

pub fn Word.is_mark(self) -> Bool { self is :mark(_) }

fn Word.joins_list(self) -> Bool { self is :pause | :prose("and") }

pub fn read_method(recipe: Recipe) -> Method {
  var method = Method {}
  for step in recipe.steps {
    last = step.pieces.last_where(piece => piece.meaning is :mark(_))?.start
    for piece in step.pieces {
      match piece.meaning {
        :prose => method.add_prose(piece.source)
        :mark(mark) if not mark.name.is_empty() =>
          method.add_mark(piece.start, mark, ends_step: piece.start == last)
        :slip(_) => method.words.push(:mark(:other))
        else => method.words.push(:figure)
      }
    }

    method.words.push(:full_stop)
  }

  method
}

fn Method.add_prose(edit self, prose: Str) {
  var text = with_plain_spaces(prose).lower_ascii()
  for sign in [",", ";", ":", "(", ")", "—"] { text = text.replace(sign, " , ") }
  for sign in [".", "!", "?"] { text = text.replace(sign, " . ") }
  for word in text.replace(" the top ", " it ").words() {
    @words.push(match word {
      "," => :pause
      "." => :full_stop
      else => :prose(word)
    })
  }
}

fn Method.add_mark(edit self, at: Int, mark: Mark, ends_step: Bool) {
  if mark.request == :unmeasured { @drop_description() }

  (subject, place) = (subject_of(mark), @words.size)
  is_first = not @last_asked.has(subject)
  is_fresh = mark.kind == :ingredient
    and (mark.request == :unmeasured or mark.is_divided or mark.sense == :extra)
  only_points = mark.request.is_bare() and can_point_after(@words.last()?.text() else "")
  if is_first or not (is_fresh or only_points) { @last_asked[subject] = place }

  is_product = mark.kind == :mixture and ends_step and is_first
  is_whole = mark.is_whole() and not is_fresh
  @words.push(:mark(if is_product { :product } else if is_whole { :whole } else { :other }))
  @marks.push(Named { at, place, subject })
}

// "The lemon" is no part of the mark in "the lemon {glaze}", but is passed over as "the" is.
fn Method.drop_description(edit self) {
  for place in reverse max(0, @words.size - longest_description - 1)..@words.size {
    word = @words[place]
    if word.is_in(object_openers) { return @words.truncate(place) }
    if word is :mark(_) | :full_stop { return }
    if joining_words.has(word.text()) and not word.joins_list() { return }
  }
}

pub fn Method.is_asked_for_later(self, named: Named) -> Bool {
  @last_asked.get(named.subject) is some(last) and last > named.place
}

pub fn Method.clause_of(self, named: Named) -> Clause {
  (first, end) = (@list_start(named.place), @list_end(named.place))
  after_list = @words[end..]
  Clause {
    verb: @verb_before(first),
    listed: @words[first..end],
    rest: first_clause(after_list),
    after_list,
  }
}

// The words up to the next that parts two clauses. An "and" just before a mark doesn't.
pub fn first_clause(words: [Word]) -> [Word] {
  for place, word in words {
    if word is :full_stop | :prose("then") or word.is_in(moments) { return words[..place] }
    if word.joins_list() and not words[place + 1].is_mark() { return words[..place] }
  }

  words
}

// The place of the first mark in a list, such as "the {dough} and the {filling}".
fn Method.list_start(self, place: Int) -> Int {
  var start = place
  for earlier in reverse 0..place {
    word = @words[earlier]
    if word.is_mark() { start = earlier } else if not word.joins_list() { break }
  }

  start
}

// The place that follows this mark and any that are listed with it.
fn Method.list_end(self, place: Int) -> Int {
  var end = place + 1
  for next in place + 1..@words.size {
    word = @words[next]
    if word is :mark(:whole) { end = next + 1 } else if not word.joins_list() { break }
  }

  end
}

// "Cool" is no verb in "top with cool {custard}".
fn Method.verb_before(self, place: Int) -> Str {
  if place == 0 or (place > 1 and @words[place - 2].is_in("add,with,of,{ways_in}")) { return "" }
  @words[place - 1].text()
}
