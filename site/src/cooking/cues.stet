// The cues that give a step a bowl of its own.
import ../markup/recipe { Step }
import ../markup/words { after_words }
import ./calls { Call }
import ./plan { Plan }

const fresh_starts = "meanwhile,separately,in a,in an,in another,for the"

pub fn starts_fresh_bowl(step: Step) -> Bool {
  opening = step.pieces.first() else return false
  after_words(opening.source.replace(",", " "), fresh_starts) is not none
}

// Whether the step prepares one ingredient for later steps to share, as in "melt the butter".
// It doesn't if the next of them can still take from an earlier lot.
pub fn prepares_to_share(called: [Call], so_far: Plan) -> Bool {
  [only] = called else return false
  next = only.next_mark else return false
  next.is_part() and not so_far.has_left(only.subject, next.amount())
}
