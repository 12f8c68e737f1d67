// What a cup of an ingredient weighs, by the recipe's own pairs or else by the table.
import ../amounts/conversion { Substance, is_butter }
import ../amounts/fraction { Fraction }
import ../amounts/nouns
import ../markup/mark { Mark }
import ../markup/recipe { Recipe }
import ./plan { Subject, subject_of }

const grams_per_cup: List<(Text, Int)> = [
  ("flour", 120), ("all-purpose flour", 120), ("plain flour", 120), ("bread flour", 120),
  ("powdered sugar", 120), ("icing sugar", 120), ("sugar", 200), ("granulated sugar", 200),
  ("caster sugar", 200), ("brown sugar", 210), ("packed brown sugar", 210), ("butter", 227),
  ("salted butter", 227), ("unsalted butter", 227), ("cocoa powder", 85), ("rolled oats", 90),
  ("chocolate chips", 170), ("honey", 340),
]

const known = Map.of(grams_per_cup, ((name, grams)) => (nouns.key(name), grams))

// The grams in a cup, for each ingredient that has a pair of a volume and a weight.
pub type Weights { stated: Map<Text, Fraction> = Map() }

pub fn weights_in(recipe: Recipe) -> Weights {
  var weights = Weights {}
  for step in recipe.steps {
    for piece in step.pieces {
      :mark(mark) = piece.meaning else continue
      grams = stated_weight(mark) else continue
      key = subject_of(mark).key
      if not key.is_empty() and not weights.stated.has(key) { weights.stated[key] = grams }
    }
  }

  weights
}

fn stated_weight(mark: Mark) -> Fraction? {
  second = try mark.second
  first = try mark.amount()
  unweighed = Substance { is_butter: is_butter(mark.name) }
  volume =
    unweighed.convert(first, :teaspoons) else try unweighed.convert(second.amount, :teaspoons)
  weight = unweighed.convert(first, :grams) else try unweighed.convert(second.amount, :grams)
  weight.size.times(Fraction(48)).over(volume.size)
}

pub fn Weights.is_stated(self, subject: Subject) -> Bool { @stated.has(subject.key) }

pub fn Weights.substance(self, subject: Subject) -> Substance {
  claim if subject.kind == :mixture { result.grams_per_cup is none }
  claim (result.grams_per_cup is not none)
    == (subject.kind == :ingredient and (@stated.has(subject.key) or known.has(subject.key)))

  unweighed = Substance { is_butter: is_butter(subject.key) }
  if subject.kind == :mixture { return unweighed }
  grams = @stated.get(subject.key) else Fraction(known.get(subject.key) else return unweighed)
  Substance { ..unweighed, grams_per_cup: grams }
}

// Whether the mark's second amount is more than 10% off what its first converts to.
pub fn Weights.disagrees_with(self, mark: Mark) -> Bool {
  second = mark.second?.amount else return false
  first = mark.amount() else return false
  converted = @substance(subject_of(mark)).convert(first, second.family) else return false
  not converted.size.times(Fraction(9, 10)).is_at_most(second.size)
    or not second.size.is_at_most(converted.size.times(Fraction(11, 10)))
}
