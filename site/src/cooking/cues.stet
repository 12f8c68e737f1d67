// The few words of prose that change which bowl a step is about.
import ../markup/recipe { Step }
import ../markup/words { after_words }
import ./calls { Call }
import ./plan { Plan }
import ./stock { Stock }

const fresh_starts = "meanwhile,separately,in a,in an,in another,for the"

// "Chill the dough" doesn't use the dough up.
const tending_verbs: List<Text> = [
  "chill", "refrigerate", "freeze", "cool", "rest", "let", "leave", "keep", "set", "cover", "wrap",
  "knead", "season", "simmer", "warm", "reheat", "strain", "taste", "divide",
]

const ways_in: List<Text> = ["into", "to"]

// "Pour it over the crust" says where, and "until the sauce bubbles" says when.
const places_and_moments: List<Text> = [
  "into", "to", "over", "onto", "on", "under", "until", "when", "once", "while",
]

pub fn starts_fresh_bowl(step: Step) -> Bool {
  opening = step.pieces.first() else return false
  after_words(opening.source.replace(",", " "), fresh_starts) is not none
}

// Whether this call only points at something that has already gone into a bowl.
pub fn only_points(call: Call, account: Stock) -> Bool {
  if not call.is_bare() or account.taken.is_empty() { return false }
  call.is_underneath or (account.left.is_zero() and can_point_after(call.word_before))
}

pub fn can_point_after(word: Str) -> Bool {
  places_and_moments.has(word) or tending_verbs.has(word)
}

// In "add the sauce, and stir until the sauce bubbles", only the first mark takes any. But in "lay
// it on the sauce, and top with the sauce", the first has left the rest for the second.
pub fn only_repeats(call: Call, so_far: Plan) -> Bool {
  if not call.is_bare() { return false }
  wants_rest = so_far.has_left(call.subject, none) and not can_point_after(call.word_before)
  so_far.events.any(
    event => event.step == call.step
      and event.subject == call.subject
      and not (wants_rest and event.role == :mentions)
  )
}

// The mixture that a step works on and leaves for later, as in "stir the cheese into the sauce".
pub fn tended(called: [Call]) -> Call? {
  called.first_where(call => {
    is_added_to = ways_in.has(call.word_before) and called.size > 1
    is_wanted_later = call.mark.kind == :mixture and call.next_mark is not none
    is_wanted_later and call.is_bare() and (is_added_to or tending_verbs.has(call.word_before))
  })
}

// Whether the step prepares one ingredient for later steps to share, as in "melt the butter".
// It doesn't if the next of them can still take from an earlier lot.
pub fn prepares_to_share(called: [Call], so_far: Plan) -> Bool {
  [only] = called else return false
  next = only.next_mark else return false
  next.is_part() and not so_far.has_left(only.subject, next.amount())
}
