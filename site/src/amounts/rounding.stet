// Chooses a figure that can be measured in place of an exact one. Sizes here are in ticks, which
// are too small for any kitchen to notice.

// The ticks in one teaspoon, gram, milliliter, ounce or egg.
pub const one = 24_000

pub type Ticks = Int where 0 <= it <= 1 << 50
pub type Step = Int where one / 100 <= it <= 100 * one
pub type Percent = Int where 1 <= it <= 100

// The ticks on either side of an exact size. A figure that's close to both is close to that size.
pub data Span { low: Ticks, high: Ticks } where low <= high <= low + 1

pub const pinch = one / 16
pub const tablespoon = 3 * one
pub const cup = 48 * one

// What to measure with each tool.
pub data Spoonfuls { cups: Int = 0, tablespoons: Int = 0, teaspoons: Int = 0 }

pub fn Spoonfuls.total(self) -> Int { @cups + @tablespoons + @teaspoons }

// Rounds to the first of `steps` that comes close enough, unless one of them measures it exactly.
pub fn to_steps(size: Span, steps: [Step], tolerance: Percent) -> Int? {
  claim if result is some(rounded) { rounded > 0 and is_within(tolerance, rounded, size) }
  claim if size.low > 0 and any step in steps { size.low % step == 0 } { result == size.low }

  if size.low == 0 { return none }
  if steps.any(step => size.low % step == 0) { return size.low }
  steps.map(step => nearest(size.low, step)).first_where(near => is_close(near, size, tolerance))
}

// Halves go up.
pub fn to_whole(size: Span) -> Int {
  claim result % one == 0 and result - one / 2 <= size.low < result + one / 2

  nearest(size.low, one)
}

// Rounds to two places, or to three if that's too far off.
pub fn to_decimals(size: Span) -> Int? {
  claim if result is some(rounded) { rounded > 0 and is_within(4, rounded, size) }

  choices = [nearest(size.low, one / 100), nearest(size.low, one / 1000)]
  choices.first_where(near => is_close(near, size, 4))
}

pub fn to_spoonfuls(size: Span) -> Spoonfuls {
  spec total = result.total()
  claim is_within(4, total, size) or size.high - pinch <= total <= size.low + pinch

  // An ingredient is never rounded away.
  claim total > 0

  if size.low < pinch * 3 / 2 { return Spoonfuls { teaspoons: pinch } }
  ways = ways_to_measure(size.low)
  if ways.first_where(way => way.total() == size.low) is some(way) { return way }
  if ways.first_where(way => is_close(way.total(), size, 4)) is some(way) { return way }
  Spoonfuls { teaspoons: nearest(size.low, one / 8) }
}

pub spec fn is_within(percent: Int, rounded: Int, size: Span) -> Bool {
  (rounded - size.low).abs() * 100 <= size.low * percent
    and (rounded - size.high).abs() * 100 <= size.high * percent
}

// The ways to come near `size` with one or two tools, the easiest first.
fn ways_to_measure(size: Ticks) -> List<Spoonfuls> {
  cup_marks = [cup, cup / 2, cup / 4, cup / 3]
  var ways = cup_marks.map(mark => Spoonfuls { cups: nearest(size, mark) })
  if size < cup / 4 { return ways + ways_with_spoons(size) }

  for spoon in [tablespoon, one, tablespoon / 2, one / 2, one / 4] {
    found = cup_marks.filter_map(mark => cups_and_spoons(size, mark, spoon))
    ways.append(found.sorted_by(way => (way.total() - size).abs()))
  }

  ways
}

// Fills cups to a multiple of `mark`, and adds the rest by `spoon`, unless that takes too many.
fn cups_and_spoons(size: Ticks, mark: Int, spoon: Int) -> Spoonfuls? {
  cups = size - size % mark
  rest = nearest(size % mark, spoon)
  if rest < tablespoon { return Spoonfuls { cups, teaspoons: rest } }
  if spoon > one and rest < cup / 4 { Spoonfuls { cups, tablespoons: rest } } else { none }
}

fn ways_with_spoons(size: Ticks) -> List<Spoonfuls> {
  var ways: List<Spoonfuls> = [Spoonfuls { tablespoons: nearest(size, tablespoon) }]
  if size > tablespoon {
    ways.push(Spoonfuls { tablespoons: nearest(size, tablespoon / 2) })
  }

  rest = size % tablespoon
  for spoon in [one, one / 2, one / 4, one / 8] {
    ways.push(Spoonfuls { tablespoons: size - rest, teaspoons: nearest(rest, spoon) })
  }

  ways
}

fn nearest(size: Int, step: Int) -> Int { (size + step / 2) / step * step }

fn is_close(rounded: Int, size: Span, tolerance: Int) -> Bool {
  rounded > 0 and size.high * (100 - tolerance) <= rounded * 100 <= size.low * (100 + tolerance)
}
