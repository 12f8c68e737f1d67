// What has to be true of a plan, judged by what it reports. `follow` claims these, and none of this
// is built into the page.
import ../amounts/amount { Amount }
import ../amounts/exact
import ../amounts/fraction { Fraction, exact_sum }
import ./plan { Event, Plan, Pour, Role, Supply }

pub spec fn shares_poured(pours: [Pour], supply: Int) -> [Fraction] {
  pours.filter(pour => pour.supply == supply).map(pour => pour.share)
}

// The pours from each supply are just the draws that its account allowed, and leave its own bowl.
pub spec fn pours_match_accounts(pours: [Pour], supplies: [Supply]) -> Bool {
  are_allowed = every index, supply in supplies {
    shares_poured(pours, index) == supply.stock.taken
  }

  are_allowed and every pour in pours {
    if pour.supply is some(index) {
      0 <= index < supplies.size and supplies[index].bowl == pour.from
    }
  }
}

pub spec fn shares_drawn(pours: [Pour]) -> [Fraction] {
  pours.filter(pour => pour.supply is not none).map(pour => pour.share)
}

pub spec fn shares_taken(role: Role) -> [Fraction] {
  if role is :takes(share, _) { [share] } else { [] }
}

// The shares that the steps are said to take are the ones that are poured, in the same order.
pub spec fn pours_match_events(pours: [Pour], events: [Event]) -> Bool {
  shares_drawn(pours) == events.flat_map(event => shares_taken(event.role))
}
