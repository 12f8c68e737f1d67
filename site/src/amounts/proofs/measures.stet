// Carries the limits on rounding over from whole ticks to the exact amount between them.
part of measures

spec fn surrounds(span: Span, real: Ratio) -> Bool {
  span.low * real.bottom <= real.top * one <= span.high * real.bottom
}

proof fn ticks_surround(span: Span, ticks: Ratio, real: Ratio) {
  require ticks.bottom > 0,
    real.bottom > 0,
    ticks.top * real.bottom == real.top * one * ticks.bottom
  require span.low * ticks.bottom <= ticks.top <= span.high * ticks.bottom
  claim surrounds(span, real)
}

proof fn near_both_ends(ticks: Int, span: Span, real: Ratio, percent: Int) {
  require real.bottom > 0, surrounds(span, real), 0 <= percent <= 100
  claim if rounding.is_within(percent, ticks, span) {
    ratios.is_within(percent, Ratio { top: ticks, bottom: one }, real)
  }

  // The low end limits how far over the figure is, and the high end how far under.
  if rounding.is_within(percent, ticks, span) {
    mul_monotonic(ticks * 100, span.low * (100 + percent), real.bottom)
    mul_monotonic(span.high * (100 - percent), ticks * 100, real.bottom)
  }
}

proof fn a_pinch_from_both_ends(ticks: Int, span: Span, real: Ratio) {
  require real.bottom > 0, surrounds(span, real)
  claim if span.high - rounding.pinch <= ticks <= span.low + rounding.pinch {
    ratios.at_most(ratios.distance(Ratio { top: ticks, bottom: one }, real), Ratio {
      top: 1,
      bottom: 16,
    })
  }
}
