// The verbs that can leave what they name where it is. taking_none.stet says which column is first.

pub type PutsBy =
  | always       // Chill the [butter].
  | unless_used  // Sift the [sugar], but not "over the top".
  | if_rested    // Take the {sauce} off the heat, and let it cool.

// A verb that tends a mixture works in its bowl, if a later step names that mixture.
table Verb  | tends: Bool | puts_by: PutsBy? | words: Str {
  storing   | true        | :always          | "chill,refrigerate,freeze,cool,rest,leave,keep,cover,wrap"
  reserving | false       | :always          | "chilling,cooling,aside,reserve"
  letting   | true        | :unless_used     | "let"
  sifting   | false       | :unless_used     | "sift,sifting,sieve,allow"
  setting   | true        | :if_rested       | "set"
  moving    | false       | :if_rested       | "remove,take,transfer,move,put,place,pour"
  working   | true        | none             | "knead,season,simmer,warm,reheat,strain,taste,divide"
}

const verbs = Map.of(
  Verb.all.flat_map(verb => verb.words.split(',').list().map(word => (Text(word), verb))),
  entry => entry,
)

// "Pour it over the crust" says where, and "until the sauce bubbles" says when.
const places_and_moments: List<Text> = [
  "into", "to", "over", "onto", "on", "under", "until", "when", "once", "while",
]

// `word` is in lower case, here and below.
pub fn tends(word: Str) -> Bool { verbs.get(word)?.tends == true }

pub fn puts_by(word: Str) -> PutsBy? { (try verbs.get(word)).puts_by }

// Whether a name that follows this word can be only pointed at.
pub fn can_point_after(word: Str) -> Bool { places_and_moments.has(word) or tends(word) }
