// Decides whether a step that names a mixture, or an ingredient that's set aside, takes none of it.
import ./calls { Call }
import ./plan { Plan, Subject, Supply }
import ./verbs { can_point_after }

// These are tried in order. So "chill the {sauce}" tends it if it can, and else may put it by.
pub type Reason =
  | tended             // Stir [dill] into the {sauce}, which a later step names.
  | repeated           // Add the {sauce}, and stir until the {sauce} bubbles.
  | put_by(bowl: Int)  // Let the [butter] cool.
  | pointed_at         // Lay [fish] on the {sauce}, of which some has been taken.

const adding_words: List<Text> = ["into", "to"]

// `tended` is the step's `tended_supply`, and `source` is the supply that the call would take from.
pub fn reason_for(
  call: Call,
  tended: Subject?,
  source: Int?,
  so_far: Plan,
  has_other_bowl: Bool,
) -> Reason? {
  if call.subject == tended { return :tended }
  if only_repeats(call, so_far) { return :repeated }
  supply = so_far.supplies[try source]
  if only_puts_by(call, supply, has_other_bowl) { return :put_by(supply.bowl) }
  if only_points(call, supply) { :pointed_at } else { none }
}

// The mixture in whose own bowl a step works, if there is one. Nothing can be added to a bowl that
// has been poured from, and a step that names a new mixture is making that instead.
pub fn tended_supply(called: [Call], so_far: Plan) -> Supply? {
  claim every call in called { call.subject != result?.subject or call.is_bare() }
  claim if result is some(supply) { so_far.supplies.has(supply) }

  tending = try called.first_where(call => could_tend(call, is_alone: called.size == 1))
  supply = so_far.supplies[try so_far.supply_of(tending.subject)]
  is_poured_from = so_far.pours.any(pour => pour.from == supply.bowl)
  for call in called {
    if call.subject == supply.subject and call.is_bare() { continue }
    source = so_far.supply_of(call.subject).map(index => so_far.supplies[index].bowl)
    is_new_name = source is none and call.mark.kind == :mixture
    if is_poured_from or is_new_name or source == supply.bowl { return none }
  }

  supply
}

fn could_tend(call: Call, is_alone: Bool) -> Bool {
  is_added_to = adding_words.has(call.word_before) and not is_alone
  is_wanted_later = call.mark.kind == :mixture and call.next_mark is not none
  is_wanted_later and call.is_bare() and (is_added_to or verbs.tends(call.word_before))
}

// In "add the sauce, and stir until the sauce bubbles", only the first mark takes any. But in "lay
// it on the sauce, and top with the sauce", the first has left the rest for the second.
fn only_repeats(call: Call, so_far: Plan) -> Bool {
  if not call.is_bare() { return false }
  wants_rest = so_far.has_left(call.subject, none) and not can_point_after(call.word_before)
  so_far.events.any(
    event => event.step == call.step
      and event.subject == call.subject
      and not (wants_rest and event.role == :mentions)
  )
}

// keeping.stet has read the step's words. Here they only need something to keep.
fn only_puts_by(call: Call, supply: Supply, has_other_bowl: Bool) -> Bool {
  if not call.mark.is_whole() or supply.stock.left.is_zero() { return false }
  match call.keeping {
    some(:put_by) => true
    some(:at_hand) => has_other_bowl
    none => false
  }
}

// Whether the call points at something that has already gone into a bowl.
fn only_points(call: Call, supply: Supply) -> Bool {
  if not call.is_bare() or supply.stock.taken.is_empty() { return false }
  call.is_underneath or (supply.stock.left.is_zero() and can_point_after(call.word_before))
}
