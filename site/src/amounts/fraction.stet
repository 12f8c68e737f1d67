// Exact fractions that are never negative. Their parts are big numbers, so that no recipe can
// overflow them, however often it takes a third of what remains.
import big { Nat }
import ./exact { Ratio }

pub type Fraction { pub readonly top: Nat, pub readonly bottom: Nat }
  claim @bottom.value() > 0

pub spec fn Fraction.value(self) -> Ratio { Ratio { top: @top.value(), bottom: @bottom.value() } }

pub fn Fraction.new(top: Int, bottom: Int = 1) -> Fraction {
  require top >= 0, bottom > 0
  claim exact.equal(result.value(), Ratio { top, bottom })

  reduced(Nat.from_u64(u64(top)), Nat.from_u64(u64(bottom)))
}

// The library's gcd isn't proved, so it's only trusted once it has divided both parts evenly.
fn reduced(take top: Nat, take bottom: Nat) -> Fraction {
  proved require bottom.value() > 0
  claim exact.equal(result.value(), Ratio { top: top.value(), bottom: bottom.value() })

  common = top.gcd(bottom)
  if top.div_rem(common) is some(above) and bottom.div_rem(common) is some(below) {
    if above.remainder.is_zero() and below.remainder.is_zero() {
      return Fraction { top: above.quotient, bottom: below.quotient }
    }
  }

  Fraction { top, bottom }
}

pub fn Fraction.plus(self, other: Fraction) -> Fraction {
  claim exact.equal(result.value(), exact.plus(@value(), other.value()))

  reduced(@top.mul(other.bottom).add(other.top.mul(@bottom)), @bottom.mul(other.bottom))
}

// Returns none if `other` is the larger.
pub fn Fraction.minus(self, other: Fraction) -> Fraction? {
  claim (result is not none) == exact.at_most(other.value(), @value())
  claim if result is some(rest) {
    exact.equal(exact.plus(rest.value(), other.value()), @value())
  }

  top = try @top.mul(other.bottom).checked_sub(other.top.mul(@bottom))
  reduced(top, @bottom.mul(other.bottom))
}

pub fn Fraction.times(self, other: Fraction) -> Fraction {
  claim exact.equal(result.value(), exact.times(@value(), other.value()))

  reduced(@top.mul(other.top), @bottom.mul(other.bottom))
}

// Returns none if `other` is zero.
pub fn Fraction.over(self, other: Fraction) -> Fraction? {
  claim (result is none) == (other.value().top == 0)
  claim if result is some(part) {
    exact.equal(exact.times(part.value(), other.value()), @value())
  }

  if other.is_zero() { return none }
  reduced(@top.mul(other.bottom), @bottom.mul(other.top))
}

pub fn Fraction.is_at_most(self, other: Fraction) -> Bool {
  claim result == exact.at_most(@value(), other.value())

  @top.mul(other.bottom).compare(other.top.mul(@bottom)) <= 0
}

pub fn Fraction.is_zero(self) -> Bool {
  claim result == (@value().top == 0)

  @top.is_zero()
}

pub fn Fraction.is_one(self) -> Bool {
  claim result == exact.equal(@value(), exact.whole(1))

  @top.compare(@bottom) == 0
}

pub fn Fraction.is_whole(self) -> Bool { @bottom.to_u64() == 1 }

// The whole part, or none if that's too large for an Int.
pub fn Fraction.floor(self) -> Int? {
  claim if result is some(whole) { whole == @value().top / @value().bottom }

  Int.of(try (try @top.div_rem(@bottom)).quotient.to_u64())
}

pub spec fn exact_sum(parts: [Fraction]) -> Ratio {
  claim result.bottom > 0 and result.top >= 0

  last = parts.last() else return exact.whole(0)
  exact.plus(exact_sum(parts[..parts.size - 1]), last.value())
}

pub fn sum(parts: [Fraction]) -> Fraction {
  claim exact.equal(result.value(), exact_sum(parts))

  var total = Fraction(0)
  for at, part in parts {
    invariant exact.equal(total.value(), exact_sum(parts[..at]))

    spec before = total.value()
    total = total.plus(part)
    proof exact.plus_keeps_equal(before, exact_sum(parts[..at]), part.value())
    proof exact.equal_is_transitive(
      total.value(),
      exact.plus(before, part.value()),
      exact_sum(parts[..at + 1]),
    )
  }

  total
}
