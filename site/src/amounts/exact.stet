// What a fraction means, in the arithmetic taught at school. The claims elsewhere are stated in
// these terms, and none of this is built into the page.

pub spec data Ratio { top: Int, bottom: Int }

pub spec fn whole(n: Int) -> Ratio { Ratio { top: n, bottom: 1 } }

pub spec fn equal(a: Ratio, b: Ratio) -> Bool { a.top * b.bottom == b.top * a.bottom }

pub spec fn at_most(a: Ratio, b: Ratio) -> Bool { a.top * b.bottom <= b.top * a.bottom }

pub spec fn plus(a: Ratio, b: Ratio) -> Ratio {
  Ratio { top: a.top * b.bottom + b.top * a.bottom, bottom: a.bottom * b.bottom }
}

pub spec fn times(a: Ratio, b: Ratio) -> Ratio {
  Ratio { top: a.top * b.top, bottom: a.bottom * b.bottom }
}

pub spec fn distance(a: Ratio, b: Ratio) -> Ratio {
  Ratio { top: (a.top * b.bottom - b.top * a.bottom).abs(), bottom: a.bottom * b.bottom }
}

pub spec fn is_within(percent: Int, near: Ratio, real: Ratio) -> Bool {
  distance(near, real).top * 100 <= percent * real.top * near.bottom
}

pub proof fn equal_is_transitive(a: Ratio, b: Ratio, c: Ratio) {
  require b.bottom > 0, equal(a, b), equal(b, c)
  claim equal(a, c)
}

pub proof fn plus_keeps_equal(a: Ratio, b: Ratio, added: Ratio) {
  require equal(a, b)
  claim equal(plus(a, added), plus(b, added))
}
