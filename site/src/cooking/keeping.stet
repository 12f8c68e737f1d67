// Reads which marks a step only cools, sifts or puts by, as in "let the [butter] cool". It goes by
// the words alone, and taking_none.stet says when that counts.
import ../markup/descriptions { describes_food }
import ../markup/recipe { Recipe }
import ../markup/words { before_words, begins_with_phrase, object_openers }
import ./plan { Subject }
import ./sentences { Clause, Method, Named, Word, first_clause, moments, read_method, ways_in }
import ./verbs { PutsBy }

pub type Keeping =
  | put_by   // Chill the [butter].
  | at_hand  // The same, and then "Stir in [2 eggs]", which uses it if no other bowl is in hand.

// These come after the mark.
const resting = "aside,to one side,cool,cools,to cool,has cooled,is cool,is cold,is cooling,chill,chills,to chill,is chilling,rest,rests,to rest,is resting,rise,rises,to rise,stand,to stand,sit,to sit,in the fridge,to the fridge,refrigerate,in the refrigerator,in the freezer"
const longest_resting = 3

// These use it after all in "sift the [sugar] over the top" and "let the [butter] melt".
const uses_after_all = "{ways_in},with,together,melt,simmer,boil,cook"

// With no object of its own, one of these goes on with whatever was last named.
const using_verbs = "add,pour,spread,spoon,drizzle,brush,sprinkle,scatter,dust,top,garnish,decorate,fill,roll,shape,cut,slice,bake,cook,fry,churn,serve,use"
const stirring_verbs = "stir,fold,whisk,beat,mix,knead,toss"
const particles = "out,up,together"
const before_no_object = "it,them,each,with,to,for,at,{ways_in}"

// So does a clause that ends like "scatter [berries] on top".
const on_top_of_it = "on top,on it,over it,into it"

// The key is the start of the mark's piece.
pub fn keepings_in(recipe: Recipe) -> Map<Int, Keeping> {
  method = read_method(recipe)
  var found = Map<Int, Keeping>()
  for named in method.marks {
    if keeping_of(named, method, recipe.title else "") is some(keeping) {
      found[named.at] = keeping
    }
  }

  found
}

fn keeping_of(named: Named, method: Method, title: Str) -> Keeping? {
  if method.words[named.place] is not :mark(:whole) { return none }
  clause = method.clause_of(named)
  manner = try manner_of(clause)
  if goes_into_mark(clause) { return none }

  // A later step needs it, so no hint that it's used here can count.
  if method.is_asked_for_later(named) { return :put_by }
  if hints_at_use(clause, manner) { return none }

  found = try keeping_after(clause.after_list[clause.rest.size..])
  if named.subject.kind == :mixture {
    unless_dish(found, named.subject, method, title)
  } else {
    found
  }
}

// How the clause's verb puts it by, if it does. Any verb does in "put the [butter] in the fridge".
fn manner_of(clause: Clause) -> PutsBy? {
  if begins_resting(clause.after_list) { return :always }
  manner = try verbs.puts_by(clause.verb)
  if manner == :if_rested and not rests_in_sentence(clause.after_list) { none } else { manner }
}

fn begins_resting(words: [Word]) -> Bool {
  opening = words[..min(longest_resting, words.size)].map(word => word.text())
  begins_with_phrase(opening.join(" "), resting)
}

// Whether it does so before the sentence ends or has another mark.
fn rests_in_sentence(words: [Word]) -> Bool {
  for place, word in words {
    if word is :full_stop | :mark(_) { break }
    if begins_resting(words[place..]) { return true }
  }

  false
}

// It does in "sift the [flour] into the {batter}" and "sift the [flour] for the {dust}".
fn goes_into_mark(clause: Clause) -> Bool {
  for place, word in clause.rest {
    if word is :mark(:product) { return true }
    if word.is_mark() and place > 0 and clause.rest[place - 1].is_in(ways_in) { return true }
  }

  false
}

// Whether the clause mixes it with something, or puts it somewhere.
fn hints_at_use(clause: Clause, manner: PutsBy) -> Bool {
  is_mixed = clause.listed.has(:mark(:other)) or clause.rest.any(word => word.is_mark())
  is_put_in = clause.rest.any(
    word => word.is_in(uses_after_all) or (manner == :if_rested and word is :prose("to"))
  )

  is_mixed or (is_put_in and manner != :always)
}

// The dish is what the title names, or else what's in hand at the end.
fn unless_dish(found: Keeping, mixture: Subject, method: Method, title: Str) -> Keeping? {
  if mixture.is_named_by(title) { return none }
  if method.marks[method.marks.size - 1].subject != mixture { return found }
  has_other_dish = method.last_asked.any((it, _) => it.kind == :mixture and it.is_named_by(title))
  if has_other_dish { found } else { :at_hand }
}

// What the clauses up to the next mark make of something that's never named again. Each begins with
// the word that parts it from the one before.
fn keeping_after(later: [Word]) -> Keeping? {
  var words = later, if_used: Keeping? = none, has_moved_on = false
  while words.first() is some(opener) {
    if opener is :full_stop { if_used = :at_hand }
    clause = first_clause(words[1..])
    says_when = opener.is_in(moments)
    if not says_when and not has_moved_on and goes_on(clause) { return if_used }
    if clause.first_where(word => word.is_mark()) is some(next) {
      // "Then add [cream]" adds to it, but a sentence that begins "Add" could be about anything.
      is_added = if_used is none and not says_when and clause is [:prose("add"), _]
      return if next is :mark(:product) or is_added { if_used } else { :put_by }
    }

    // After "grease a pan", whatever is poured in goes into the pan.
    has_object = clause.size > 1
      and clause[1].is_in(object_openers)
      and not clause.any(word => word is :prose("oven"))
    if has_object and not says_when { has_moved_on = true }
    words = words[1 + clause.size..]
  }

  :put_by
}

// Whether it's a clause such as "gently fold it in", "roll out" or "top with [berries]".
fn goes_on(clause: [Word]) -> Bool {
  said = clause.filter(word => not only_qualifies(word))
  marks = said.count(word => word.is_mark())
  if marks <= 1 and said is [.., :prose(place), :prose(thing)] {
    if before_words("{place} {thing}", on_top_of_it) is not none { return true }
  }

  // With a mark to come, any verb will do, as in "frost it with the {icing}".
  if marks > 0
      and said is [_, :prose("with"), ..] | [_, :prose("it" | "them"), :prose("with"), ..]
      and not said[0].is_mark() {
    return true
  }

  verb = said.first() else return false
  if said.size > 1 and not said[1].is_in(before_no_object) { return false }
  verb.is_in(using_verbs)
    or (verb.is_in(stirring_verbs) and said.any(word => word.is_in("in,into,with")))
}

// These say how, and not what, as in "gently roll out".
fn only_qualifies(word: Word) -> Bool {
  match word {
    :prose(text) => describes_food(text) or text.ends_with("ly") or word.is_in(particles)
    :figure => true
    else => false
  }
}
