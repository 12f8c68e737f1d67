// Asks for a share in the ways that cooks do. The step has to get just that share, or be refused.
import ../amounts/fraction { Fraction }
import ../helpers/plans { doubled, pick }
import ../markup/mark { Kind }
import ./plan { Plan }

// A share of 0 stands for one that can't be worked out, and so has to be refused.
const shares: List<(Text, Int, Int)> = [
  ("half", 1, 2),
  ("Half of", 1, 2),
  ("about half of", 1, 2),
  ("a third of", 1, 3),
  ("1/3rd of", 1, 3),
  ("2/3rds of", 2, 3),
  ("two third of", 2, 3),
  ("one-fourth of", 1, 4),
  ("three-fourths of", 3, 4),
  ("a tenth of", 1, 10),
  ("a seventh of", 1, 7),
  ("⅓ of", 1, 3),
  ("25% of", 1, 4),
  ("25 per cent of", 1, 4),
  ("[1/4] of", 1, 4),
  ("a third or so of", 1, 3),
  ("half the amount of", 1, 2),
  ("half a batch of", 1, 2),
  ("half of all", 1, 2),
  ("a third of half", 1, 6),
  ("1/4-1/2 of", 0, 1),
  ("1/4 – 1/2 of", 0, 1),
  ("1/4 to 1/2 of", 0, 1),
  ("a third or half of", 0, 1),
  ("between a quarter and a half of", 0, 1),
  ("half (about) of", 1, 2),
  ("a 3rd of", 1, 3),
  ("some of", 0, 1),
  ("a portion of", 0, 1),
  ("two of", 0, 1),
]

const wholes: List<Text> = ["the ", "this ", "your ", "our ", ""]

const rests: List<Text> = [
  "the remaining ", "your remaining ", "our leftover ", "the left-over ", "the rest of your ",
  "what is left of the ", "what’s left of your ", "whatever remains of the ",
  "what you have left of the ", "what is left over of the ", "the warm remaining ",
]

const descriptions: List<Text> = [
  "", "warm ", "plum ", "sweet and sour ", "warm, thick ", "lemon, plum and ginger ",
  "rich dark red plum ", "40°C ", "(warm) ", "cream of plum ",
]

// A fifth has gone already, so that a share of the rest isn't that share of the whole.
fn after_a_fifth(step: Str, kind: Kind) -> Plan {
  text = "[plums] <2 cups jam, divided>\nUse 1/5 of the <jam>.\n{step}"
  doubled([text.replace("<", kind.opener).replace(">", kind.closer)])
}

fn expect_share_or_refusal(step: Str, kind: Kind, share: Fraction) {
  plan = after_a_fifth(step, kind)
  taken = plan.pours[1..].map(pour => pour.share)
  is_refused = plan.problems.any(problem => problem.step == 3 and problem.is_error())
  expect (step, taken) == (step, if is_refused { [] } else { [share] })
  expect plan.problems.any(problem => problem.trouble is :unused(_))
  expect plan.ingredients.all(line => line.uses.size == 1 and line.key is "plum" | "jam")
}

test "a step gets just the share that it asks for, or is refused and gets none" (
  kind: Kind,
  is_of_rest: Bool,
  article: u8,
  description: u8,
  has_fixed_spaces: Bool,
) {
  set_time_limit(120s)
  lead = "{pick(if is_of_rest { rests } else { wholes }, article)}{pick(descriptions, description)}"
  for (words, top, bottom) in shares {
    // With neither "of" nor "the", these could be the words of "cut in half and spoon {jam} on".
    if not words.ends_with("of") and lead == pick(descriptions, description) { continue }
    step = "Add {words} {lead}<jam>.".replace(" ", if has_fixed_spaces { "\u{a0}" } else { " " })
    whole = if is_of_rest { Fraction(4, 5) } else { Fraction(1) }
    expect_share_or_refusal(step, kind, whole.times(Fraction(top, bottom)))
  }
}

test "so does one whose share is inside the mark, after it, or of an amount" (kind: Kind) {
  (step, top, bottom) = each(
    ("<1/3rd of the jam>", 1, 3),
    ("<a tenth of the jam>", 1, 10),
    ("<25% of the jam>", 1, 4),
    ("<half of jam>", 1, 2),
    ("<one-fourth of the jam>", 1, 4),
    ("<half of what is left of the jam>", 2, 5),
    ("<half of what you have left of the jam>", 2, 5),
    ("<half of your remaining jam>", 2, 5),
    ("1/3rd of <the jam>", 1, 3),
    ("half of what is left from the <jam>", 2, 5),
    ("a third the warm, thick <jam>", 1, 3),
    ("half as much <jam>", 1, 2),
    ("half the <jam> that is left", 2, 5),
    ("half of the remaining <1 cup jam>", 1, 4),
    ("half of [1 cup] of the <jam>", 1, 4),
  )
  expect_share_or_refusal("Add {step}.", kind, Fraction(top, bottom))
}

test "a share of something else leaves the name to take all that's left" (kind: Kind) {
  step = each(
    "Cut [2 rolls] in half and add the <jam>.",
    "Cut them in half, and pour the <jam> over.",
    "Fold in thirds, then brush on the rest of the <jam>.",
    "After half an hour pour all of the remaining <jam> in.",
    "Give half the guests the rest of the <jam>.",
    "Add [half a lemon] and the <jam>.",
    "Spread half the bread and the <jam>.",
    "Roll each one of the <jam>.",
    "Add all twelve of the <jam>.",
    "Brush one side of the <jam>.",
    "Spread a 1/4 inch layer of the <jam>.",
    "Spread a third layer of the <jam>.",
    "Spread the 3rd layer of the <jam>.",
    "Skim half the foam from the <jam>.",
  )
  plan = after_a_fifth(step, kind)
  expect plan.pours[1..].map(pour => pour.share) == [Fraction(4, 5)] and plan.problems.is_empty()
}

test "a share is only prose if nothing was set aside for it to take" {
  step = each(
    "Add half the amount of [salt].",
    "Add half of [1 cup milk].",
    `Boil half the sweet and sour {sauce} from [plums].`,
  )
  plan = doubled([step])
  expect plan.ingredients.size == 1 and not plan.problems.any(problem => problem.is_error())
}
