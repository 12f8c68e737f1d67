// What has to be true of a plan, judged by what it reports. `follow` claims these, and none of this
// is built into the page.
import ../amounts/amount { Amount }
import ../amounts/exact
import ../amounts/fraction { Fraction, exact_sum }
import ../markup/mark { Mark }
import ../markup/pieces { Piece }
import ./ingredients { Ingredient, adds_up }
import ./keeping { Keeping }
import ./plan { Event, Plan, Pour, Role, Subject, Supply, subject_of }
import ./problems { Problem }
import ./scaling { scaled_amount }

pub spec fn shares_poured(pours: [Pour], supply: Int) -> [Fraction] {
  pours.filter(pour => pour.supply == supply).map(pour => pour.share)
}

// The pours from each supply are just the draws that its account allowed, and leave its own bowl.
pub spec fn pours_match_accounts(pours: [Pour], supplies: [Supply]) -> Bool {
  are_allowed = every index, supply in supplies {
    shares_poured(pours, index) == supply.stock.taken
  }

  are_allowed and every pour in pours {
    if pour.supply is some(index) {
      0 <= index < supplies.size and supplies[index].bowl == pour.from
    }
  }
}

// Nothing leaves a supply's bowl without being drawn from an account.
pub spec fn no_pour_escapes(pours: [Pour], supplies: [Supply]) -> Bool {
  every pour in pours { pour.supply is not none or is_unnamed(pour.from, supplies) }
}

pub spec fn is_unnamed(bowl: Int, supplies: [Supply]) -> Bool {
  every supply in supplies { supply.bowl != bowl }
}

pub spec fn shares_drawn(pours: [Pour]) -> [Fraction] {
  pours.filter(pour => pour.supply is not none).map(pour => pour.share)
}

pub spec fn shares_taken(role: Role) -> [Fraction] {
  if role is :takes(share, _) { [share] } else { [] }
}

// The shares that the steps are said to take are the ones that are poured, in the same order.
pub spec fn pours_match_events(pours: [Pour], events: [Event]) -> Bool {
  shares_drawn(pours) == events.flat_map(event => shares_taken(event.role))
}

pub spec fn is_use(subject: Subject, role: Role) -> Bool {
  subject.kind == :ingredient and role is :adds(_) | :sets_aside(_)
}

pub spec fn amount_in(role: Role) -> Amount? {
  match role {
    :adds(amount) | :sets_aside(amount) | :takes(_, amount) => amount
    :mentions | :refused => none
  }
}

pub spec fn uses_in(events: [Event]) -> [Event] {
  events.filter(event => is_use(event.subject, event.role))
}

// Each ingredient that's used has one line, which adds up its uses, and there are no other lines.
pub spec fn lists(lines: [Ingredient], uses: [Event]) -> Bool {
  has_all = every use in uses { lines.count(line => line.key == use.subject.key) == 1 }
  has_all and every line in lines {
    own = uses.filter(use => use.subject.key == line.key)
    amounts = own.filter_map(use => amount_in(use.role))
    own.size > 0
      and line.uses.filter_map(use => use.amount) == amounts
      and adds_up(line.totals, amounts)
      and line.uses.map(use => (use.amount, use.is_fixed)) == own.map(need_of)
  }
}

// What a use asks of the list, and whether that's fixed.
pub spec fn need_of(use: Event) -> (Amount?, Bool) { (amount_in(use.role), use.is_fixed) }

// A bare amount, as in "shape [12] balls", is only scaled.
pub spec fn named_marks(pieces: [Piece]) -> [Piece] {
  pieces.filter(piece => piece.meaning is :mark(mark) and not mark.name.is_empty())
}

// There's one event for each of the marks, in order, and it's true to that mark at this yield.
pub spec fn answers(
  events: [Event],
  marks: [Piece],
  factor: Fraction,
  keepings: Map<Int, Keeping>,
) -> Bool {
  events.size == marks.size
    and every index, event in events { is_answer(event, marks[index], factor, keepings) }
}

pub spec fn is_answer(
  event: Event,
  piece: Piece,
  factor: Fraction,
  keepings: Map<Int, Keeping>,
) -> Bool {
  :mark(mark) = piece.meaning else return false
  event.at == piece.start
    and event.subject == subject_of(mark)
    and is_as_asked(event.role, mark, scaled_amount(mark, factor), keepings.get(piece.start))
    // What's reported as fixed is the amount that's written, and so is the same at any yield.
    and (if event.is_fixed { shows_only(event.role, mark.amount()) })
    and (if is_use(event.subject, event.role) {
      event.is_fixed == mark.is_fixed and (amount_in(event.role) is none) == (mark.amount() is none)
    })
}

pub spec fn shows_only(role: Role, amount: Amount?) -> Bool {
  amount_in(role) is none or (amount is not none and is_that_much(amount_in(role), amount))
}

// No amount or share is changed or dropped in silence, and a part of something is never listed.
// `keeping` says whether the mark's step was read as only putting it by.
pub spec fn is_as_asked(role: Role, mark: Mark, amount: Amount?, keeping: Keeping?) -> Bool {
  match role {
    :adds(used) => used == amount and mark.request is not :portion(_) and mark.kind == :ingredient
    :sets_aside(used) => used == amount and mark.request is not :portion(_)
    :takes(share, taken) => (amount is not none or not needs_amount(mark))
      and mark.sense != :unclear_share
      and (mark.sense is :all_but | :all_but_unmarked(_)
        or (is_that_much(taken, amount) and is_that_share(share, mark)))
    :mentions =>
      mark.request is :mentioned | :unmeasured or (is_the_remaining(mark) and keeping is not none)
    :refused => true
  }
}

// No other part can be only mentioned, not even in "chill half the [butter]".
spec fn is_the_remaining(mark: Mark) -> Bool {
  mark.request is :portion(:share_of_rest(share)) and share.is_one() and mark.sense == :plain
}

// Such a mark never gets a share, or all that's left.
pub spec fn needs_amount(mark: Mark) -> Bool { mark.is_fixed or mark.sense == :loosely_measured }

pub spec fn is_that_much(taken: Amount?, wanted: Amount?) -> Bool {
  asked = wanted else return true
  taken is some(got)
    and got.family == asked.family
    and exact.equal(got.size.value(), asked.size.value())
}

// Whether the amount, in whatever unit, is exactly that share of the supply.
pub spec fn is_share_of(supply: Supply, share: Fraction, amount: Amount) -> Bool {
  whole = supply.size else return false
  supply.substance.is_convertible(amount.family, whole.family)
    and exact.equal(
      supply.substance.quantity(amount),
      exact.times(supply.substance.quantity(whole), share.value()),
    )
}

pub spec fn is_that_share(taken: Fraction, mark: Mark) -> Bool {
  if mark.request is :portion(:share(asked)) { taken == asked }
}

// Each amount is new in both or in neither. A part is never new, by `is_as_asked`.
pub spec fn have_same_sources(events: [Event], others: [Event], marks: [Piece]) -> Bool {
  events.size == marks.size and every index, piece in marks {
    if piece.meaning is :mark(mark) and mark.request is :measured(_) and index < others.size {
      is_same_source(mark, events[index].role, others[index].role)
    }
  }
}

pub spec fn is_same_source(mark: Mark, role: Role, other: Role) -> Bool {
  (role is :adds(_) | :sets_aside(_)) == (other is :adds(_) | :sets_aside(_))
    and (mark.kind == :mixture or (role is :sets_aside(_)) == (other is :sets_aside(_)))
}

pub spec fn explains_refusals(problems: [Problem], events: [Event]) -> Bool {
  every event in events {
    event.role != :refused
      or any problem in problems { problem.at == event.at and problem.is_error() }
  }
}

// Only the last thing that's made can be left without a warning, and only whole, as the dish.
pub spec fn reports_leftovers(followed: Plan) -> Bool {
  last = followed.supplies.last() else return true
  is_served = followed.dish == last.bowl and last.stock.left.is_one()
  every supply in followed.supplies {
    supply.stock.left.is_zero()
      or (is_served and supply.at == last.at)
      or warns_of(followed.problems, supply)
  }
}

pub spec fn warns_of(problems: [Problem], supply: Supply) -> Bool {
  any problem in problems {
    problem.at == supply.at and problem.trouble == :unused(supply.stock.left)
  }
}
