// A step, reduced to what it calls for.
import ../amounts/amount { Amount }
import ../amounts/fraction { Fraction }
import ../markup/leads
import ../markup/mark { Mark }
import ../markup/pieces { Piece }
import ../markup/recipe { Step }
import ./audit { named_marks }
import ./ingredients { Use }
import ./keeping { Keeping }
import ./plan { Event, Role, Subject, Supply, subject_of }
import ./problems { Problem, Trouble }
import ./scaling { scaled_amount, scaled_name }
import ./weights { Weights }

// A mark, with its place in the recipe and its amount at this yield.
pub data Call {
  at: Int,
  step: Int,
  mark: Mark,
  subject: Subject,
  amount: Amount?,
  word_before: Text,
  // Whether the step puts something on this mixture.
  is_underneath: Bool,
  // Whether the step's words only put it by.
  keeping: Keeping?,
  // How the next step to mark the same subject marks it.
  next_mark: Mark? = none,
} where subject.kind == mark.kind and (amount is none) == (mark.amount() is none)

pub spec fn are_calls_for(
  calls: [Call],
  marks: [Piece],
  factor: Fraction,
  keepings: Map<Int, Keeping>,
) -> Bool {
  calls.size == marks.size
    and every index, call in calls { call.is_for(marks[index], factor, keepings) }
}

spec fn Call.is_for(self, piece: Piece, factor: Fraction, keepings: Map<Int, Keeping>) -> Bool {
  @at == piece.start
    and piece.meaning == :mark(@mark)
    and @subject == subject_of(@mark)
    and @amount == scaled_amount(@mark, factor)
    and @keeping == keepings.get(piece.start)
}

pub spec fn Call.is_answered_by(self, event: Event) -> Bool {
  event.at == @at
    and event.subject == @subject
    and audit.is_as_asked(event.role, @mark, @amount, @keeping)
    and (if event.is_fixed { @mark.is_fixed and audit.shows_only(event.role, @amount) })
    and (if audit.is_use(event.subject, event.role) { event.is_fixed == @mark.is_fixed })
}

pub spec fn Call.keeps_source(self, role: Role, settled: Role?) -> Bool {
  if @mark.request is :measured(_) and settled is some(written) {
    audit.is_same_source(@mark, role, written)
  }
}

// Returns each step's calls.
pub fn calls_of(steps: [Step], factor: Fraction, keepings: Map<Int, Keeping>) -> List<List<Call>> {
  claim result.size == steps.size
  claim every index, calls in result {
    are_calls_for(calls, named_marks(steps[index].pieces), factor, keepings)
  }

  var all = steps.map(step => calls_in(step, factor, keepings)), upcoming = Map<Subject, Mark>()
  for index in reverse 0..all.size {
    for edit call in all[index] { call.next_mark = upcoming.get(call.subject) }
    for call in reverse all[index] { upcoming[call.subject] = call.mark }
  }

  all
}

fn calls_in(step: Step, factor: Fraction, keepings: Map<Int, Keeping>) -> List<Call> {
  claim are_calls_for(result, named_marks(step.pieces), factor, keepings)

  var calls = List<Call>(), before: Str = ""
  for index, piece in step.pieces {
    invariant are_calls_for(calls, named_marks(step.pieces[..index]), factor, keepings)

    if piece.meaning is :mark(mark) and not mark.name.is_empty() {
      (subject, amount) = (subject_of(mark), scaled_amount(mark, factor))
      word_before = (before.words().list().last() else "").lower_ascii()
      is_underneath = mark.kind == :mixture and leads.is_underneath(mark, before)
      calls.push(Call {
        at: piece.start,
        step: step.number,
        mark,
        subject,
        amount,
        word_before,
        is_underneath,
        keeping: keepings.get(piece.start),
      })
    }

    before = piece.source
  }

  calls
}

// Whether it names something without saying how much.
pub fn Call.is_bare(self) -> Bool { @mark.request.is_bare() and not @is_all_but() }

// Whether it says how much to leave, and not how much to take.
pub fn Call.is_all_but(self) -> Bool { @mark.sense is :all_but | :all_but_unmarked(_) }

// Whether it comes with a measure or a share that can't be counted.
pub fn Call.is_uncountable(self) -> Bool { @mark.sense is :loosely_measured | :unclear_share }

// Whether it has an amount of its own, or else a share that's clear.
pub fn Call.says_how_much(self) -> Bool {
  @amount is not none or not (@is_bare() or @is_uncountable())
}

// The amount to take from a supply, or to leave in it.
pub fn Call.measure(self) -> Amount? {
  if @mark.sense is :all_but_unmarked(kept) { kept } else { @amount }
}

// The amount to take, unless that has to be worked out from the supply's size.
pub fn Call.amount_to_take(self) -> Amount? {
  if @is_all_but() { none } else { @amount }
}

// The role that an amount had at the written yield. A share or a part has nothing to settle.
pub fn Call.settled_by(self, written: read Event?) -> Role? {
  if @mark.request is :measured(_) { written?.role } else { none }
}

pub fn Call.use(self) -> Use {
  name = if @amount is some(scaled) { scaled_name(@mark, scaled) } else { @mark.name }
  Use {
    key: @subject.key,
    name,
    amount: @amount,
    is_fixed: @mark.is_fixed,
    has_fluid_unit: @mark.has_fluid_unit(),
  }
}

pub fn Call.supply(self, bowl: Int, weights: Weights) -> Supply {
  substance = weights.substance(@subject)
  Supply {
    at: @at,
    step: @step,
    subject: @subject,
    name: @mark.name,
    bowl,
    size: @amount,
    has_fluid_unit: @mark.has_fluid_unit(),
    substance,
  }
}

pub fn Call.event(self, role: Role, last_poured: read Supply? = none) -> Event {
  // After "all but", it's what the step leaves that is fixed, and not what it takes.
  is_fixed = @mark.is_fixed and not (@is_all_but() and role is :takes(_, _))

  // What a share comes to is in the unit of the supply that it was poured from.
  is_share = role is :takes(_, _) and @amount_to_take() is none
  has_fluid_unit = if is_share {
    last_poured?.has_fluid_unit == true
  } else {
    @mark.has_fluid_unit()
  }

  Event { at: @at, step: @step, subject: @subject, role, is_fixed, has_fluid_unit }
}

pub fn Call.problem(self, trouble: Trouble) -> Problem {
  Problem { at: @at, step: @step, name: @mark.name, trouble }
}
