// What stays true of a Kitchen while it follows a recipe, from which `follow`'s claims are proved.
part of kitchen

spec fn Kitchen.keeps_accounts(self) -> Bool {
  audit.pours_match_accounts(@plan.pours, @plan.supplies)
    and audit.no_pour_escapes(@plan.pours, @plan.supplies)
    and @has_real_bowls()
    and @has_bowls_apart()
}

spec fn Kitchen.has_real_bowls(self) -> Bool {
  (every supply in @plan.supplies { supply.bowl < @plan.bowls.size })
    and every pour in @plan.pours { pour.from < @plan.bowls.size }
}

// A bowl that's waiting has no name, and isn't in hand or anywhere else in the line.
spec fn Kitchen.has_bowls_apart(self) -> Bool {
  (if @in_hand is some(bowl) { @is_standing(bowl) }) and every place, bowl in @waiting {
    @is_standing(bowl)
      and audit.is_unnamed(bowl, @plan.supplies)
      and @in_hand != bowl
      and every earlier in 0..place { @waiting[earlier] != bowl }
  }
}

// Whether the bowl hasn't been tipped whole into another.
spec fn Kitchen.is_standing(self, bowl: Int) -> Bool {
  bowl < @plan.bowls.size
    and every pour in @plan.pours { pour.supply is not none or pour.from != bowl }
}

// This is only false during a step that tends a mixture.
spec fn Kitchen.holds_no_supply(self) -> Bool {
  if @in_hand is some(bowl) { audit.is_unnamed(bowl, @plan.supplies) }
}

// Whether all that has happened since `before` is what `role` says.
spec fn Kitchen.has_done(self, call: Call, role: Role, before: Kitchen) -> Bool {
  is_noted = if audit.is_use(call.subject, role) {
    @uses.last() is some(use)
      and @uses == before.uses + [use]
      and use.key == call.subject.key
      and use.amount == audit.amount_in(role)
      and use.is_fixed == call.mark.is_fixed
  } else {
    @uses == before.uses
  }

  is_noted
    and (if role is :takes(share, amount) { @has_just_poured(call.subject, share, amount) })
    and @plan.events == before.plan.events
    and audit.shares_drawn(@plan.pours)
      == audit.shares_drawn(before.plan.pours) + audit.shares_taken(role)
}

// The last pour is from a supply of this subject, and `amount` is that share of its size.
spec fn Kitchen.has_just_poured(self, subject: Subject, share: Fraction, amount: Amount?) -> Bool {
  index = @plan.pours.last()?.supply else return false
  supply = @plan.supplies.get(index) else return false
  supply.subject == subject and match amount {
    some(taken) => audit.is_share_of(supply, share, taken)
    none => supply.size is none
  }
}

// `part` and `whole` are sizes in the supply's unit, of which one is worth `worth`.
proof fn share_in_any_unit(share: Ratio, whole: Ratio, part: Ratio, worth: Ratio, wanted: Ratio) {
  require part.bottom > 0, worth.bottom > 0
  require exact.equal(exact.times(share, whole), part),
    exact.equal(exact.times(part, worth), wanted)
  claim exact.equal(wanted, exact.times(exact.times(whole, worth), share))
}

spec fn are_same_uses(uses: [Use], events: [Event]) -> Bool {
  uses.size == events.size and every index, use in uses {
    use.key == events[index].subject.key
      and (use.amount, use.is_fixed) == audit.need_of(events[index])
  }
}

proof fn same_uses_have_same_amounts(uses: [Use], events: [Event], key: Str) {
  require are_same_uses(uses, events)
  claim uses.filter(use => use.key == key).filter_map(use => use.amount)
    == events.filter(use => use.subject.key == key).filter_map(use => audit.amount_in(use.role))
  claim uses.filter(use => use.key == key).map(use => (use.amount, use.is_fixed))
    == events.filter(use => use.subject.key == key).map(audit.need_of)

  if uses.size > 0 {
    same_uses_have_same_amounts(uses[..uses.size - 1], events[..events.size - 1], key)
  }
}

proof fn lists_the_same_uses(lines: [Ingredient], uses: [Use], events: [Event]) {
  require ingredients.is_list_of(lines, uses), are_same_uses(uses, events)
  claim audit.lists(lines, events)

  prove every line in lines {
    line.uses.filter_map(use => use.amount)
        == events
          .filter(use => use.subject.key == line.key)
          .filter_map(use => audit.amount_in(use.role))
      and line.uses.map(use => (use.amount, use.is_fixed))
        == events.filter(use => use.subject.key == line.key).map(audit.need_of)
  } by {
    same_uses_have_same_amounts(uses, events, line.key)
  }
}

spec fn Kitchen.has_answered(self, called: [Call], earlier: [Event], as_written: [Event]) -> Bool {
  earlier.is_prefix_of(@plan.events)
    and @plan.events.size == earlier.size + called.size
    and every index, call in called {
      place = earlier.size + index
      call.is_answered_by(@plan.events[place])
        and call.keeps_source(@plan.events[place].role, as_written.get(place)?.role)
    }
}

// This holds before and after each mark.
spec fn Kitchen.is_in_order(self) -> Bool {
  @keeps_accounts()
    and are_same_uses(@uses, audit.uses_in(@plan.events))
    and audit.pours_match_events(@plan.pours, @plan.events)
    and audit.explains_refusals(@plan.problems, @plan.events)
}
