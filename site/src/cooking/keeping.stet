// Finds the marks that a step only cools, sifts or puts by, as in "let the [butter] cool".
import ../markup/descriptions { describes_food }
import ../markup/mark { Mark }
import ../markup/recipe { Recipe }
import ../markup/words {
  before_words, begins_with_phrase, is_one_of, joining_words, object_openers, with_plain_spaces,
}
import ./plan { Subject, subject_of }
import ./verbs

pub type Keeping =
  | put_by   // Chill the [butter].
  | at_hand  // The same, and then "Stir in [2 eggs]", which uses it if no other bowl is in hand.

// These use it after all in "sift the [sugar] over the top" and "let the [butter] melt".
const loose_uses = "{ways_in},with,together,melt,simmer,boil,cook"
const ways_in = "in,into,on,onto,over"

// These come after the mark.
const resting = "aside,to one side,cool,cools,to cool,has cooled,is cool,is cold,is cooling,chill,chills,to chill,is chilling,rest,rests,to rest,is resting,rise,rises,to rise,stand,to stand,sit,to sit,in the fridge,to the fridge,refrigerate,in the refrigerator,in the freezer"
const longest_resting = 3

// With no object of its own, one of these goes on with whatever was last named.
const using_verbs = "add,pour,spread,spoon,drizzle,brush,sprinkle,scatter,dust,top,garnish,decorate,fill,roll,shape,cut,slice,bake,cook,fry,churn,serve,use"
const stirring_verbs = "stir,fold,whisk,beat,mix,knead,toss"
const particles = "out,up,together"
const before_no_object = "it,them,each,with,to,for,at,{ways_in}"

// So does a clause that ends like "scatter [berries] on top".
const on_top_of_it = "on top,on it,over it,into it"

const moments = "while,as,until,when,once,before,after"
const longest_description = 3

// Among a recipe's words, these stand for its marks.
const whole = "[whole]"    // the [butter], or the remaining {sauce}
const result = "[result]"  // a mixture that its step ends by naming
const other = "[other]"

data Named { at: Int, place: Int, mark: Mark }

// `places` has where each subject is last asked for, which "until the {sauce} bubbles" doesn't do.
type Method { words: List<Text> = [], marks: List<Named> = [], places: Map<Subject, Int> = Map() }

// The key is the start of the mark's piece.
pub fn keepings_in(recipe: Recipe) -> Map<Int, Keeping> {
  method = read_method(recipe)
  var found = Map<Int, Keeping>()
  for named in method.marks {
    if method.keeping(named, recipe.title else "") is some(keeping) { found[named.at] = keeping }
  }

  found
}

fn read_method(recipe: Recipe) -> Method {
  var method = Method {}
  for step in recipe.steps {
    last = step.pieces.last_where(piece => piece.meaning is :mark(_))?.start
    for piece in step.pieces {
      match piece.meaning {
        :prose => method.add_prose(piece.source)
        :mark(mark) if not mark.name.is_empty() =>
          method.add_mark(piece.start, mark, ends_step: piece.start == last)
        :slip(_) => method.words.push(other)
        else => method.words.push("0")
      }
    }

    method.words.push(".")
  }

  method
}

fn Method.add_prose(edit self, prose: Str) {
  var text = with_plain_spaces(prose).lower_ascii()
  for sign in [",", ";", ":", "(", ")", "—"] { text = text.replace(sign, " , ") }
  for sign in [".", "!", "?"] { text = text.replace(sign, " . ") }
  for word in text.replace(" the top ", " it ").words() { @words.push(word) }
}

fn Method.add_mark(edit self, at: Int, mark: Mark, ends_step: Bool) {
  if mark.request == :unmeasured { @drop_description() }

  (subject, place) = (subject_of(mark), @words.size)
  is_result = mark.kind == :mixture and ends_step and not @places.has(subject)
  is_fresh = mark.kind == :ingredient
    and (mark.request == :unmeasured or mark.is_divided or mark.sense == :extra)
  only_points = mark.request.is_bare() and verbs.can_point_after(@words.last() else "")
  if not @places.has(subject) or not (is_fresh or only_points) { @places[subject] = place }

  @words.push(
    if is_result { result } else if mark.is_whole() and not is_fresh { whole } else { other }
  )
  @marks.push(Named { at, place, mark })
}

// "The lemon" is no part of the mark in "the lemon {glaze}", but is passed over as "the" is.
fn Method.drop_description(edit self) {
  for place in reverse max(0, @words.size - longest_description - 1)..@words.size {
    word = @words[place]
    if is_one_of(word, object_openers) { return @words.truncate(place) }
    if is_mark(word) or word == "." or (joining_words.has(word) and word != "and") { return }
  }
}

fn Method.keeping(self, named: Named, title: Str) -> Keeping? {
  if @words[named.place] != whole { return none }
  (first, start) = (@list_start(named.place), @after_list(named.place))
  (verb, end) = (@verb_before(first), @clause_end(start))
  clause = @words[start..end]
  is_kept = verbs.puts_by(verb) == :always or @rests_at(start)
  is_moved = verbs.puts_by(verb) == :if_rested and @rests_later(start)
  if not is_kept and not is_moved and verbs.puts_by(verb) != :unless_used { return none }

  // It goes into something else in "sift the [flour] into the {batter}".
  for place in start..end {
    goes_in = is_mark(@words[place]) and is_one_of(@words[place - 1], ways_in)
    if goes_in or @words[place] == result { return none }
  }

  subject = subject_of(named.mark)
  if @places.get(subject) is some(last) and last > named.place { return :put_by }
  is_mixed = @words[first..start].has(other) or clause.any(is_mark)
  is_put_in = clause.any(word => is_one_of(word, loose_uses) or (is_moved and word == "to"))
  if is_mixed or (is_put_in and not is_kept) { return none }

  found = try @keeping_after(end)
  if subject.kind == :ingredient { return found }

  // The dish is what the title names, or else what's in hand at the end.
  if subject.is_named_by(title) { return none }
  if subject_of(@marks[@marks.size - 1].mark) != subject { return found }
  has_other_dish = @places.any((it, _) => it.kind == :mixture and it.is_named_by(title))
  if has_other_dish { found } else { :at_hand }
}

// What the clauses from `from` to the next mark make of something that's never named again.
fn Method.keeping_after(self, from: Int) -> Keeping? {
  var start = from, if_used: Keeping? = none, has_moved_on = false
  while start < @words.size {
    if @words[start] == "." { if_used = :at_hand }
    end = @clause_end(start + 1)
    clause = @words[start + 1..end]
    says_when = is_one_of(@words[start], moments)
    if not says_when and not has_moved_on and goes_on(clause) { return if_used }
    if clause.first_where(is_mark) is some(next) {
      // "Then add [cream]" adds to it, but a sentence that begins "Add" could be about anything.
      is_added = if_used is none and not says_when and clause == ["add", next]
      return if next == result or is_added { if_used } else { :put_by }
    }

    // After "grease a pan", whatever is poured in goes into the pan.
    has_object = clause.size > 1 and is_one_of(clause[1], object_openers) and not clause.has("oven")
    if has_object and not says_when { has_moved_on = true }
    start = end
  }

  :put_by
}

// Whether it's a clause such as "gently fold it in", "roll out" or "top with [berries]".
fn goes_on(clause: [Text]) -> Bool {
  said = clause.filter(
    word => not describes_food(word) and not word.ends_with("ly") and not is_one_of(word, particles)
  )
  marks = said.count(is_mark)
  if marks <= 1 and before_words(said.join(" "), on_top_of_it) is not none { return true }

  // With a mark to come, any verb will do, as in "frost it with the {icing}".
  if marks > 0
      and said is [_, "with", ..] | [_, "it" | "them", "with", ..]
      and not is_mark(said[0]) {
    return true
  }

  verb = said.first() else return false
  if said.size > 1 and not is_one_of(said[1], before_no_object) { return false }
  is_one_of(verb, using_verbs)
    or (is_one_of(verb, stirring_verbs) and said.any(word => is_one_of(word, "in,into,with")))
}

fn Method.rests_at(self, place: Int) -> Bool {
  begins_with_phrase(@words[place..min(place + longest_resting, @words.size)].join(" "), resting)
}

// Whether it does so before the sentence ends or has another mark.
fn Method.rests_later(self, from: Int) -> Bool {
  for place in from..@words.size {
    if @words[place] == "." or is_mark(@words[place]) { break }
    if @rests_at(place) { return true }
  }

  false
}

// The place of the first mark in a list, such as "the {dough} and the {filling}".
fn Method.list_start(self, place: Int) -> Int {
  var start = place
  for earlier in reverse 0..place {
    if is_mark(@words[earlier]) { start = earlier } else if not is_comma(@words[earlier]) { break }
  }

  start
}

// "Cool" is no verb in "top with cool {custard}".
fn Method.verb_before(self, place: Int) -> Str {
  if place == 0 or (place > 1 and is_one_of(@words[place - 2], "add,with,of,{ways_in}")) {
    return ""
  }

  @words[place - 1]
}

// The place that follows this mark and any that are listed with it.
fn Method.after_list(self, place: Int) -> Int {
  var end = place + 1
  for next in place + 1..@words.size {
    if @words[next] == whole { end = next + 1 } else if not is_comma(@words[next]) { break }
  }

  end
}

// The place of the next word that parts two clauses. An "and" just before a mark doesn't.
fn Method.clause_end(self, from: Int) -> Int {
  for place in from..@words.size {
    word = @words[place]
    if word is "." | "then" or is_one_of(word, moments) { return place }
    if is_comma(word) and not is_mark(@words[place + 1]) { return place }
  }

  @words.size
}

fn is_mark(word: Str) -> Bool { word.starts_with("[") }

fn is_comma(word: Str) -> Bool { word is "," | "and" }
