// Keeps account of one mixture, in shares of the whole.
import ../amounts/exact { Ratio }
import ../amounts/fraction { Fraction, exact_sum }

// Only this file can change a Stock, so these hold for every mixture in every recipe.
pub type Stock { pub readonly taken: List<Fraction>, pub readonly left: Fraction }
  claim exact.equal(exact.plus(exact_sum(@taken), @left.value()), exact.whole(1))
  claim exact.at_most(exact_sum(@taken), exact.whole(1))

pub fn Stock.new() -> Stock {
  claim result.taken.is_empty()

  Stock { taken: [], left: Fraction(1) }
}

// Returns false, and takes nothing, if less than `share` remains.
pub fn Stock.draw(edit self, share: Fraction) -> Bool {
  claim result == exact.at_most(share.value(), (old @left).value())
  claim if result { @taken == old @taken + [share] } else { identical(self, old self) }
  claim if result {
    exact.equal(exact.plus(@left.value(), share.value()), (old @left).value())
  }

  rest = @left.minus(share) else return false
  proof moving_keeps_the_whole(exact_sum(@taken), @left.value(), share.value(), rest.value())
  @taken.push(share)
  @left = rest
  proof part_is_at_most_whole(exact_sum(@taken), @left.value())
  true
}

// Leaves just `kept`, and returns what it took. It takes nothing if no more than that remains.
pub fn Stock.draw_all_but(edit self, kept: Fraction) -> Fraction? {
  claim (result is none) == exact.at_most((old @left).value(), kept.value())
  claim if result is some(share) {
    @taken == old @taken + [share] and exact.equal(@left.value(), kept.value())
  } else {
    identical(self, old self)
  }

  spec before = @left.value()
  share = try @left.minus(kept)
  if share.is_zero() or not @draw(share) { return none }
  proof only_one_rest(before, share.value(), @left.value(), kept.value())
  share
}

proof fn only_one_rest(whole: Ratio, share: Ratio, rest: Ratio, kept: Ratio) {
  require whole.bottom > 0, share.bottom > 0
  require exact.equal(exact.plus(rest, share), whole), exact.equal(exact.plus(share, kept), whole)
  claim exact.equal(rest, kept)

  prove share.bottom * share.bottom * (rest.top * kept.bottom - kept.top * rest.bottom) == 0
}

proof fn moving_keeps_the_whole(taken: Ratio, left: Ratio, share: Ratio, rest: Ratio) {
  require left.bottom > 0, taken.bottom > 0
  require exact.equal(exact.plus(taken, left), exact.whole(1))
  require exact.equal(exact.plus(rest, share), left)
  claim exact.equal(exact.plus(exact.plus(taken, share), rest), exact.whole(1))
}

proof fn part_is_at_most_whole(part: Ratio, rest: Ratio) {
  require part.bottom > 0, rest.bottom > 0, rest.top >= 0
  require exact.equal(exact.plus(part, rest), exact.whole(1))
  claim exact.at_most(part, exact.whole(1))
}
