// At any yield, a line comes to its fixed part plus a multiple of the rest. So the written yield's
// line says what every other's will be.
part of on_hand

spec fn scaled_quantity(
  needs: [(Amount?, Bool)],
  substance: Substance,
  family: Family,
  factor: Ratio,
) -> Ratio {
  exact.plus(
    part_of(needs, substance, family, is_fixed: true),
    exact.times(part_of(needs, substance, family, is_fixed: false), factor),
  )
}

spec fn needs_in(events: [Event], key: Str) -> [(Amount?, Bool)] {
  audit.uses_in(events).filter(use => use.subject.key == key).map(audit.need_of)
}

// The amount that the event adds to this ingredient's line.
spec fn added_by(event: Event, key: Str) -> Amount? {
  if audit.is_use(event.subject, event.role) and event.subject.key == key {
    audit.amount_in(event.role)
  } else {
    none
  }
}

spec fn is_rescaled(scaled: Event, written: Event, key: Str, factor: Ratio) -> Bool {
  before = added_by(written, key) else return added_by(scaled, key) is none
  after = added_by(scaled, key) else return false
  after.family == before.family
    and if written.is_fixed {
      after == before
    } else {
      exact.equal(after.size.value(), exact.times(before.size.value(), factor))
    }
}

spec fn are_rescaled(scaled: [Event], written: [Event], key: Str, factor: Ratio) -> Bool {
  scaled.size == written.size
    and every index, event in scaled { is_rescaled(event, written[index], key, factor) }
}

proof fn scales_to(
  recipe: Recipe,
  line: Ingredient,
  substance: Substance,
  had: Amount,
  multiple: Fraction,
  factor: Fraction,
) {
  require exact.equal(factor.value(), multiple.value()), not had.size.is_zero()
  require exact.equal(
    scaled_quantity(needs_of(line.uses), substance, had.family, multiple.value()),
    substance.quantity(had),
  )
  claim if follow(recipe, Fraction(1)) returns written and written.ingredients.has(line) {
    if follow(recipe, factor) returns scaled {
      calls_for(scaled.ingredients, line.key, substance, had)
    }
  }

  spec marks = recipe.steps.flat_map(step => audit.named_marks(step.pieces))
  if follow(recipe, Fraction(1)) returns written and written.ingredients.has(line) {
    if follow(recipe, factor) returns scaled and keepings_in(recipe) returns keepings {
      kitchen.yield_keeps_sources(recipe, factor)
      prove every index, event in scaled.events {
        is_rescaled(event, written.events[index], line.key, multiple.value())
      } by {
        mark_is_rescaled(
          event,
          written.events[index],
          marks[index],
          keepings,
          line.key,
          Fraction(1),
          factor,
          multiple.value(),
        )
      }

      uses_scale(scaled.events, written.events, line.key, substance, had.family, multiple.value())
      prove needs_in(written.events, line.key) == needs_of(line.uses)
      exact.equal_is_transitive(
        quantity_of(needs_in(scaled.events, line.key), substance, had.family),
        scaled_quantity(needs_of(line.uses), substance, had.family, multiple.value()),
        substance.quantity(had),
      )
      lists_that_much(scaled.ingredients, scaled.events, line.key, substance, had)
    }
  }
}

proof fn lists_that_much(
  lines: [Ingredient],
  events: [Event],
  key: Str,
  substance: Substance,
  had: Amount,
) {
  require audit.lists(lines, audit.uses_in(events)), not had.size.is_zero()
  require exact.equal(
    quantity_of(needs_in(events, key), substance, had.family),
    substance.quantity(had),
  )
  claim calls_for(lines, key, substance, had)

  // It comes to something, so there's a use, and so a line.
  prove needs_in(events, key).size > 0
}

proof fn mark_is_rescaled(
  scaled: Event,
  written: Event,
  piece: Piece,
  keepings: Map<Int, Keeping>,
  key: Str,
  one: Fraction,
  factor: Fraction,
  multiple: Ratio,
) {
  require one.is_one(), multiple.bottom > 0, exact.equal(factor.value(), multiple)
  require audit.is_answer(written, piece, one, keepings),
    audit.is_answer(scaled, piece, factor, keepings)
  require if piece.meaning is :mark(mark) and mark.request is :measured(_) {
    audit.is_same_source(mark, scaled.role, written.role)
  }

  claim is_rescaled(scaled, written, key, multiple)

  if piece.meaning is :mark(mark) {
    if mark.amount() is some(amount) and added_by(written, key) is some(before) {
      if added_by(scaled, key) is some(after) and not mark.is_fixed {
        rescales(
          amount.size.value(),
          one.value(),
          factor.value(),
          before.size.value(),
          after.size.value(),
          multiple,
        )
      }
    }
  }
}

proof fn uses_scale(
  scaled: [Event],
  written: [Event],
  key: Str,
  substance: Substance,
  family: Family,
  factor: Ratio,
) {
  require factor.bottom > 0, are_rescaled(scaled, written, key, factor)
  claim exact.equal(
    quantity_of(needs_in(scaled, key), substance, family),
    scaled_quantity(needs_in(written, key), substance, family, factor),
  )

  if scaled.size > 0 {
    last = scaled.size - 1
    uses_scale(scaled[..last], written[..last], key, substance, family, factor)
    one_more_event(scaled, key, substance, family)
    one_more_event(written, key, substance, family)
    prove is_rescaled(scaled[last], written[last], key, factor)
    if added_by(written[last], key) is some(before)
        and added_by(scaled[last], key) is some(after)
        and substance.is_convertible(before.family, family) {
      spec earlier = needs_in(written[..last], key)
      spec total = quantity_of(needs_in(scaled[..last], key), substance, family)
      spec fixed = part_of(earlier, substance, family, is_fixed: true)
      spec scaling = part_of(earlier, substance, family, is_fixed: false)
      if written[last].is_fixed {
        adds_fixed(total, fixed, scaling, factor, substance.quantity(before))
      } else {
        adds_scaling(
          total,
          fixed,
          scaling,
          factor,
          before.size.value(),
          after.size.value(),
          substance.worth(before.family),
        )
      }
    }
  }
}

spec fn with_amount(total: Ratio, amount: Amount?, substance: Substance, family: Family) -> Ratio {
  used = amount else return total
  if substance.is_convertible(used.family, family) {
    exact.plus(total, substance.quantity(used))
  } else {
    total
  }
}

proof fn one_more_need(
  needs: [(Amount?, Bool)],
  need: (Amount?, Bool),
  substance: Substance,
  family: Family,
) {
  claim quantity_of(needs + [need], substance, family)
    == with_amount(quantity_of(needs, substance, family), need.0, substance, family)
  claim part_of(needs + [need], substance, family, need.1)
    == with_amount(part_of(needs, substance, family, need.1), need.0, substance, family)
  claim part_of(needs + [need], substance, family, not need.1)
    == part_of(needs, substance, family, not need.1)
}

proof fn one_more_event(events: [Event], key: Str, substance: Substance, family: Family) {
  require events.size > 0

  spec last = events[events.size - 1]
  spec earlier = needs_in(events[..events.size - 1], key)
  claim quantity_of(needs_in(events, key), substance, family)
    == with_amount(quantity_of(earlier, substance, family), added_by(last, key), substance, family)
  claim part_of(needs_in(events, key), substance, family, last.is_fixed) == with_amount(
    part_of(earlier, substance, family, last.is_fixed),
    added_by(last, key),
    substance,
    family,
  )
  claim part_of(needs_in(events, key), substance, family, not last.is_fixed)
    == part_of(earlier, substance, family, not last.is_fixed)

  if audit.is_use(last.subject, last.role) and last.subject.key == key {
    prove needs_in(events, key) == earlier + [audit.need_of(last)]
    one_more_need(earlier, audit.need_of(last), substance, family)
  } else {
    prove needs_in(events, key) == earlier
  }
}

// The rest is arithmetic.

proof fn is_same_factor(factor: Ratio, multiple: Ratio, written: Ratio, count: Ratio) {
  require written.top > 0, written.bottom > 0, count.bottom > 0
  require exact.equal(exact.times(factor, written), count)
  require exact.equal(count, exact.times(written, multiple))
  claim exact.equal(factor, multiple)

  prove written.top * written.bottom * (factor.top * multiple.bottom - multiple.top * factor.bottom)
    == 0
}

proof fn is_something(product: Ratio, a: Ratio, b: Ratio) {
  require a.top > 0, b.top > 0, product.bottom > 0, exact.equal(product, exact.times(a, b))
  claim product.top != 0
}

proof fn rescales(
  amount: Ratio,
  one: Ratio,
  factor: Ratio,
  before: Ratio,
  after: Ratio,
  multiple: Ratio,
) {
  require amount.bottom > 0, one.bottom > 0, factor.bottom > 0
  require exact.equal(one, exact.whole(1)), exact.equal(factor, multiple)
  require exact.equal(before, exact.times(amount, one)),
    exact.equal(after, exact.times(amount, factor))
  claim exact.equal(after, exact.times(before, multiple))

  prove exact.equal(before, amount)
}

proof fn adds_fixed(total: Ratio, fixed: Ratio, scaling: Ratio, factor: Ratio, added: Ratio) {
  require exact.equal(total, exact.plus(fixed, exact.times(scaling, factor)))
  claim exact.equal(
    exact.plus(total, added),
    exact.plus(exact.plus(fixed, added), exact.times(scaling, factor)),
  )
}

proof fn adds_scaling(
  total: Ratio,
  fixed: Ratio,
  scaling: Ratio,
  factor: Ratio,
  before: Ratio,
  after: Ratio,
  worth: Ratio,
) {
  require fixed.bottom > 0,
    scaling.bottom > 0,
    factor.bottom > 0,
    before.bottom > 0,
    worth.bottom > 0
  require exact.equal(total, exact.plus(fixed, exact.times(scaling, factor)))
  require exact.equal(after, exact.times(before, factor))
  claim exact.equal(
    exact.plus(total, exact.times(after, worth)),
    exact.plus(fixed, exact.times(exact.plus(scaling, exact.times(before, worth)), factor)),
  )

  spec added = exact.times(before, worth)
  plus_of_equals(
    total,
    exact.plus(fixed, exact.times(scaling, factor)),
    exact.times(after, worth),
    exact.times(added, factor),
  )
  distributes(fixed, scaling, added, factor)
}

proof fn distributes(start: Ratio, a: Ratio, b: Ratio, factor: Ratio) {
  spec apart = exact.plus(exact.plus(start, exact.times(a, factor)), exact.times(b, factor))
  spec together = exact.plus(start, exact.times(exact.plus(a, b), factor))
  claim exact.equal(apart, together)

  prove apart.top == together.top * factor.bottom
    and apart.bottom == together.bottom * factor.bottom
}

proof fn plus_of_equals(a: Ratio, same_a: Ratio, b: Ratio, same_b: Ratio) {
  require exact.equal(a, same_a), exact.equal(b, same_b)
  claim exact.equal(exact.plus(a, b), exact.plus(same_a, same_b))
}

proof fn adds_in_any_unit(
  total: Ratio,
  before: Ratio,
  size: Ratio,
  worth: Ratio,
  earlier: Ratio,
  added: Ratio,
) {
  require before.bottom > 0, size.bottom > 0, worth.bottom > 0
  require exact.equal(total, exact.plus(before, size))
  require exact.equal(exact.times(before, worth), earlier),
    exact.equal(exact.times(size, worth), added)
  claim exact.equal(exact.times(total, worth), exact.plus(earlier, added))

  spec middle = exact.plus(exact.times(before, worth), exact.times(size, worth))
  prove exact.equal(exact.times(total, worth), middle)
}

proof fn keeps_order(had: Ratio, fixed: Ratio, worth: Ratio, fixed_part: Ratio) {
  require fixed.bottom > 0, worth.top > 0, worth.bottom > 0, fixed_part.bottom > 0
  require exact.equal(exact.times(fixed, worth), fixed_part)
  claim exact.at_most(had, fixed) == exact.at_most(exact.times(had, worth), fixed_part)

  spec gap = fixed.top * had.bottom - had.top * fixed.bottom
  spec part_gap =
    fixed_part.top * had.bottom * worth.bottom - had.top * worth.top * fixed_part.bottom
  same_sign(part_gap, fixed.bottom, gap, worth.top * fixed_part.bottom)
}

proof fn same_sign(a: Int, a_scale: Int, b: Int, b_scale: Int) {
  require a_scale > 0, b_scale > 0, a * a_scale == b * b_scale
  claim (a >= 0) == (b >= 0)
}

proof fn uses_it_up(had: Ratio, fixed: Ratio, scaling: Ratio, rest: Ratio, factor: Ratio) {
  require had.bottom > 0, rest.bottom > 0, fixed.bottom > 0, scaling.bottom > 0, factor.bottom > 0
  require exact.equal(exact.plus(rest, fixed), had), exact.equal(exact.times(factor, scaling), rest)
  claim exact.equal(exact.plus(exact.times(factor, scaling), fixed), had)
  claim if factor.top == 0 { exact.at_most(had, fixed) }
}

proof fn in_any_unit(
  had: Ratio,
  fixed: Ratio,
  scaling: Ratio,
  factor: Ratio,
  worth: Ratio,
  fixed_part: Ratio,
  scaling_part: Ratio,
) {
  require fixed.bottom > 0, scaling.bottom > 0, factor.bottom > 0, worth.bottom > 0
  require exact.equal(exact.plus(exact.times(factor, scaling), fixed), had)
  require exact.equal(exact.times(fixed, worth), fixed_part),
    exact.equal(exact.times(scaling, worth), scaling_part)
  claim exact.equal(
    exact.plus(fixed_part, exact.times(scaling_part, factor)),
    exact.times(had, worth),
  )

  adds_in_any_unit(
    had,
    fixed,
    exact.times(scaling, factor),
    worth,
    fixed_part,
    exact.times(scaling_part, factor),
  )
}
