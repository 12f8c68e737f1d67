// What a cup of an ingredient weighs.
import ../amounts/conversion { Substance, is_butter }
import ../amounts/fraction { Fraction }
import ../amounts/nouns
import ./plan { Subject }

const grams_per_cup: List<(Text, Int)> = [
  ("flour", 120), ("all-purpose flour", 120), ("plain flour", 120), ("bread flour", 120),
  ("powdered sugar", 120), ("icing sugar", 120), ("sugar", 200), ("granulated sugar", 200),
  ("caster sugar", 200), ("brown sugar", 210), ("packed brown sugar", 210), ("butter", 227),
  ("salted butter", 227), ("unsalted butter", 227), ("cocoa powder", 85), ("rolled oats", 90),
  ("chocolate chips", 170), ("honey", 340),
]

const known = Map.of(grams_per_cup, ((name, grams)) => (nouns.key(name), grams))

pub fn substance_of(subject: Subject) -> Substance {
  claim if subject.kind == :mixture { result.grams_per_cup is none }

  grams = if subject.kind == :ingredient { known.get(subject.key) } else { none }
  Substance { grams_per_cup: grams.map(it => Fraction(it)), is_butter: is_butter(subject.key) }
}
