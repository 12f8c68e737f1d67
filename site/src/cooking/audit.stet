// What has to be true of a plan, judged by what it reports. `follow` claims these, and none of this
// is built into the page.
import ../amounts/amount { Amount }
import ../amounts/exact
import ../amounts/fraction { Fraction, exact_sum }
import ./ingredients { Ingredient, adds_up }
import ./plan { Event, Plan, Pour, Role, Subject, Supply }

pub spec fn shares_poured(pours: [Pour], supply: Int) -> [Fraction] {
  pours.filter(pour => pour.supply == supply).map(pour => pour.share)
}

// The pours from each supply are just the draws that its account allowed, and leave its own bowl.
pub spec fn pours_match_accounts(pours: [Pour], supplies: [Supply]) -> Bool {
  are_allowed = every index, supply in supplies {
    shares_poured(pours, index) == supply.stock.taken
  }

  are_allowed and every pour in pours {
    if pour.supply is some(index) {
      0 <= index < supplies.size and supplies[index].bowl == pour.from
    }
  }
}

pub spec fn shares_drawn(pours: [Pour]) -> [Fraction] {
  pours.filter(pour => pour.supply is not none).map(pour => pour.share)
}

pub spec fn shares_taken(role: Role) -> [Fraction] {
  if role is :takes(share, _) { [share] } else { [] }
}

// The shares that the steps are said to take are the ones that are poured, in the same order.
pub spec fn pours_match_events(pours: [Pour], events: [Event]) -> Bool {
  shares_drawn(pours) == events.flat_map(event => shares_taken(event.role))
}

pub spec fn is_use(subject: Subject, role: Role) -> Bool {
  subject.kind == :ingredient and role is :adds(_) | :sets_aside(_)
}

pub spec fn amount_in(role: Role) -> Amount? {
  match role {
    :adds(amount) | :sets_aside(amount) | :takes(_, amount) => amount
    :mentions | :refused => none
  }
}

pub spec fn uses_in(events: [Event]) -> [Event] {
  events.filter(event => is_use(event.subject, event.role))
}

// Each ingredient that's used has one line, which adds up its uses, and there are no other lines.
pub spec fn lists(lines: [Ingredient], uses: [Event]) -> Bool {
  has_all = every use in uses { lines.count(line => line.key == use.subject.key) == 1 }
  has_all and every line in lines {
    own = uses.filter(use => use.subject.key == line.key)
    own.size > 0 and adds_up(line.totals, own.filter_map(use => amount_in(use.role)))
  }
}
