// What comes of following a recipe at one yield: the list, the bowls, and anything that's amiss.
import unicode
import ../amounts/amount { Amount }
import ../amounts/conversion { Substance }
import ../amounts/fraction { Fraction }
import ../amounts/nouns
import ../markup/mark { Kind, Mark }
import ./ingredients { Ingredient, Use }
import ./problems { Problem }
import ./stock { Stock }

// What a mark is about. The ingredient [pasta] and the mixture {pasta} are different subjects.
pub data Subject { kind: Kind, key: Text }

pub fn subject_of(mark: Mark) -> Subject {
  Subject { kind: mark.kind, key: nouns.name_key(mark.name) }
}

// "Apple pie with cream" names the pie.
pub fn Subject.is_named_by(self, title: Str) -> Bool {
  dish = nouns.name_key(unicode.lower(title).cut_text(" with ").0)
  " {dish}".ends_with(" {@key}")
}

// `at` is the start of the piece that began it, here and below.
pub data Bowl { at: Int, steps: List<Int> = [], additions: List<Use> = [] }

// A named mixture or a divided ingredient, which later steps can take from.
pub data Supply {
  at: Int,
  step: Int,
  subject: Subject,
  name: Text,
  bowl: Int,
  size: Amount?,
  has_fluid_unit: Bool,
  substance: Substance,
  stock: Stock = Stock(),
} where subject.kind == :ingredient or substance.grams_per_cup is none

// A share of one bowl goes into another. Once a bowl has been poured from, nothing more goes in.
pub data Pour { from: Int, to: Int, share: Fraction, supply: Int? }

pub type Role =
  | adds(Amount?)
  | sets_aside(Amount?)
  | takes(share: Fraction, amount: Amount?)
  | mentions
  | refused

// What one mark did.
pub data Event {
  at: Int,
  step: Int,
  subject: Subject,
  role: Role,
  is_fixed: Bool,
  has_fluid_unit: Bool,
}

pub data Plan {
  ingredients: List<Ingredient> = [],
  bowls: List<Bowl> = [],
  supplies: List<Supply> = [],
  pours: List<Pour> = [],
  events: List<Event> = [],
  problems: List<Problem> = [],
  // The bowl that goes to the table.
  dish: Int? = none,
}

pub type Underline = warning | error

pub fn Plan.underline_at(self, at: Int) -> Underline? {
  if not @problems.any(it => it.at == at) { return none }
  if @problems.any(it => it.at == at and it.is_error()) { :error } else { :warning }
}

pub fn Plan.underline_of(self, subject: Subject) -> Underline? {
  if @supplies.any(it => it.subject == subject and @is_left_over(it)) { :warning } else { none }
}

pub fn Plan.is_left_over(self, supply: Supply) -> Bool {
  @problems.any(problem => problem.at == supply.at and problem.trouble is :unused(_))
}

// Which of the style sheet's colors a bowl has.
pub fn hue(bowl: Int) -> Int { bowl % 7 }

pub fn Plan.hue_of(self, subject: Subject) -> Int? { hue(@supplies[try @supply_of(subject)].bowl) }

pub fn Plan.hue_of_step(self, step: Int) -> Int? {
  hue(try @bowls.find_last_where(bowl => bowl.steps.has(step)))
}

pub fn Plan.event_at(self, at: Int) -> read Event? {
  @events[try @events.find_where(it => it.at == at)]
}

// Whether the mark adds to the ingredient list.
pub fn Event.is_listed(self) -> Bool {
  @subject.kind == :ingredient and @role is :adds(_) | :sets_aside(_)
}

// What a share such as "half the butter" comes to, if the whole was measured.
pub fn Event.part_taken(self) -> Amount? {
  if @role is :takes(share, amount) and not share.is_one() { amount } else { none }
}

pub fn Plan.supply_of(self, subject: Subject) -> Int? {
  @supplies.find_last_where(supply => supply.subject == subject)
}

// An ingredient can be set aside more than once. An amount comes from the latest lot that it
// converts to and that has some left, if there is one, and a share is always of the latest.
pub fn Plan.supply_for(self, subject: Subject, wanted: Amount?) -> Int? {
  if wanted is none { return @supply_of(subject) }
  @supplies.find_last_where(it => it.suits(subject, wanted) and not it.stock.left.is_zero())
    else @supplies.find_last_where(it => it.suits(subject, wanted))
    else @supply_of(subject)
}

pub fn Plan.has_left(self, subject: Subject, wanted: Amount?) -> Bool {
  index = @supply_for(subject, wanted) else return false
  @supplies[index].suits(subject, wanted) and not @supplies[index].stock.left.is_zero()
}

// Whether the subject was put straight into this bowl, and not as a part of some mixture.
pub fn Plan.goes_into(self, subject: Subject, bowl: Int) -> Bool {
  is_added =
    subject.kind == :ingredient and @bowls[bowl].additions.any(use => use.key == subject.key)
  is_added or @pours.any(pour => pour.to == bowl and @poured(pour)?.subject == subject)
}

pub fn Plan.poured(self, pour: Pour) -> read Supply? { @supplies[try pour.supply] }

pub fn Plan.last_poured(self) -> read Supply? { @poured(try @pours.last()) }

// Whether this is the subject, measured in a unit that any amount that's wanted converts to.
pub fn Supply.suits(self, subject: Subject, wanted: Amount?) -> Bool {
  if @subject != subject { return false }
  asked = wanted else return true
  @size is some(whole) and @substance.converts(asked.family, whole.family)
}

pub fn Supply.amount_of(self, share: Fraction) -> Amount? {
  @size.map(whole => Amount { ..whole, size: whole.size.times(share) })
}
