// Asks for a share in the ways that cooks do. The step has to get just that share, or be refused.
import test_tabs
import ../../amounts/fraction { Fraction }
import ../../cooking/plan { Plan }
import ../../cooking/problems as troubles { Trouble }
import ../../helpers/first_steps { melt_spoons, simmer_stock, whisk_sauce }
import ../../helpers/pages {
  open_with, problems, refused, says_list_is_short, steps, underlined, uses,
}
import ../../helpers/plans { doubled, messages, pick, plan_of, pours, tripled }
import ../../markup/mark { Kind }

test "shares are of the whole, unless they say that they're of the rest" {
  plan = plan_of([
    whisk_sauce,
    `{a third of the sauce}`,
    `{1/2 cup of the sauce}`,
    `{half the remaining sauce}`,
    `{sauce}`,
  ])
  expect pours(plan) == ["0>1 ⅓", "0>1 ⅙", "0>1 ¼", "0>1 ¼"] and plan.problems.is_empty()
}

test "a step that wants more than remains gets nothing" {
  plan = plan_of([
    whisk_sauce,
    `{2/3 of the sauce}`,
    `{half the sauce}`,
    `{the rest of the sauce}`,
    `{sauce}`,
  ])
  expect pours(plan) == ["0>1 ⅔", "0>1 ⅓"]
  expect messages(plan) == [
    "3: This takes ½ of the sauce, but only ⅓ remains.",
    "5: This takes more of the sauce, but none remains.",
  ]
}

test "half the tomato sauce is half" {
  plan = plan_of([whisk_sauce, `Spread half the tomato {sauce} in a dish.`])
  expect pours(plan) == ["0>1 ½"] and messages(plan) == ["1: ½ of the sauce is never used."]
}

test "a part that isn't understood doesn't take it all" {
  step = each(`Add 1/3 of {sauce}.`, `Add some of the remaining {sauce}.`, `Add a little {sauce}.`)
  expect plan_of([whisk_sauce, step]).problems.last()?.trouble == :slip(:unclear_share)
}

// A share of 0 stands for one that can't be worked out, and so has to be refused.
const shares: List<(Text, Int, Int)> = [
  ("half", 1, 2),
  ("Half of", 1, 2),
  ("about half of", 1, 2),
  ("a third of", 1, 3),
  ("1/3rd of", 1, 3),
  ("2/3rds of", 2, 3),
  ("two third of", 2, 3),
  ("one-fourth of", 1, 4),
  ("three-fourths of", 3, 4),
  ("a tenth of", 1, 10),
  ("a seventh of", 1, 7),
  ("⅓ of", 1, 3),
  ("25% of", 1, 4),
  ("25 per cent of", 1, 4),
  ("[1/4] of", 1, 4),
  ("a third or so of", 1, 3),
  ("half the amount of", 1, 2),
  ("half a batch of", 1, 2),
  ("half of all", 1, 2),
  ("a third of half", 1, 6),
  ("1/4-1/2 of", 0, 1),
  ("1/4 – 1/2 of", 0, 1),
  ("1/4 to 1/2 of", 0, 1),
  ("a third or half of", 0, 1),
  ("between a quarter and a half of", 0, 1),
  ("half (about) of", 1, 2),
  ("a 3rd of", 1, 3),
  ("some of", 0, 1),
  ("a portion of", 0, 1),
  ("two of", 0, 1),
]

const wholes: List<Text> = ["the ", "this ", "your ", "our ", ""]

const rests: List<Text> = [
  "the remaining ", "your remaining ", "our leftover ", "the left-over ", "the rest of your ",
  "what is left of the ", "what’s left of your ", "whatever remains of the ",
  "what you have left of the ", "what is left over of the ", "the warm remaining ",
]

const descriptions: List<Text> = [
  "", "warm ", "plum ", "sweet and sour ", "warm, thick ", "lemon, plum and ginger ",
  "rich dark red plum ", "40°C ", "(warm) ", "cream of plum ",
]

// A fifth has gone already, so that a share of the rest isn't that share of the whole.
fn after_a_fifth(step: Str, kind: Kind) -> Plan {
  text = "[plums] <2 cups jam, divided>\nUse 1/5 of the <jam>.\n{step}"
  doubled([text.replace("<", kind.opener).replace(">", kind.closer)])
}

fn expect_share_or_refusal(step: Str, kind: Kind, share: Fraction) {
  plan = after_a_fifth(step, kind)
  taken = plan.pours[1..].map(pour => pour.share)
  is_refused = plan.problems.any(problem => problem.step == 3 and problem.is_error())
  expect (step, taken) == (step, if is_refused { [] } else { [share] })
  expect plan.problems.any(problem => problem.trouble is :unused(_))
  expect plan.ingredients.all(line => line.uses.size == 1 and line.key is "plum" | "jam")
}

test "a step gets just the share that it asks for, or is refused and gets none" (
  kind: Kind,
  is_of_rest: Bool,
  article: u8,
  description: u8,
  has_fixed_spaces: Bool,
) {
  set_time_limit(120s)
  lead = "{pick(if is_of_rest { rests } else { wholes }, article)}{pick(descriptions, description)}"
  for (words, top, bottom) in shares {
    // With neither "of" nor "the", these could be the words of "cut in half and spoon {jam} on".
    if not words.ends_with("of") and lead == pick(descriptions, description) { continue }
    step = "Add {words} {lead}<jam>.".replace(" ", if has_fixed_spaces { "\u{a0}" } else { " " })
    whole = if is_of_rest { Fraction(4, 5) } else { Fraction(1) }
    expect_share_or_refusal(step, kind, whole.times(Fraction(top, bottom)))
  }
}

test "so does one whose share is inside the mark, after it, or of an amount" (kind: Kind) {
  (step, top, bottom) = each(
    ("<1/3rd of the jam>", 1, 3),
    ("<a tenth of the jam>", 1, 10),
    ("<25% of the jam>", 1, 4),
    ("<half of jam>", 1, 2),
    ("<one-fourth of the jam>", 1, 4),
    ("<half of what is left of the jam>", 2, 5),
    ("<half of what you have left of the jam>", 2, 5),
    ("<half of your remaining jam>", 2, 5),
    ("1/3rd of <the jam>", 1, 3),
    ("half of what is left from the <jam>", 2, 5),
    ("a third the warm, thick <jam>", 1, 3),
    ("half as much <jam>", 1, 2),
    ("half the <jam> that is left", 2, 5),
    ("half of the remaining <1 cup jam>", 1, 4),
    ("half of [1 cup] of the <jam>", 1, 4),
  )
  expect_share_or_refusal("Add {step}.", kind, Fraction(top, bottom))
}

test "a share of something else leaves the name to take all that's left" (kind: Kind) {
  step = each(
    "Cut [2 rolls] in half and add the <jam>.",
    "Cut them in half, and pour the <jam> over.",
    "Fold in thirds, then brush on the rest of the <jam>.",
    "After half an hour pour all of the remaining <jam> in.",
    "Give half the guests the rest of the <jam>.",
    "Add [half a lemon] and the <jam>.",
    "Spread half the bread and the <jam>.",
    "Roll each one of the <jam>.",
    "Add all twelve of the <jam>.",
    "Brush one side of the <jam>.",
    "Spread a 1/4 inch layer of the <jam>.",
    "Spread a third layer of the <jam>.",
    "Spread the 3rd layer of the <jam>.",
    "Skim half the foam from the <jam>.",
  )
  plan = after_a_fifth(step, kind)
  expect plan.pours[1..].map(pour => pour.share) == [Fraction(4, 5)] and plan.problems.is_empty()
}

test "a share is only prose if nothing was set aside for it to take" {
  step = each(
    "Add half the amount of [salt].",
    "Add half of [1 cup milk].",
    `Boil half the sweet and sour {sauce} from [plums].`,
  )
  plan = doubled([step])
  expect plan.ingredients.size == 1 and not plan.problems.any(problem => problem.is_error())
}

// A share of 0 stands for one that can't be worked out.
table Part | words: Str      | top: Int | bottom: Int {
  half     | "half"          | 1        | 2
  half_of  | "Half of"       | 1        | 2
  third    | "a third of"    | 1        | 3
  figures  | "2/5 of"        | 2        | 5
  glyph    | "¾"             | 3        | 4
  quarters | "3 quarters of" | 0        | 1
  percent  | "10 percent of" | 0        | 1
  a_little | "a little of"   | 0        | 1
  most     | "most of"       | 0        | 1
}

test "a step that asks for a part gets just that part, or is refused" (part: Part) {
  for article in ["the ", "this ", "the remaining ", "the leftover ", ""] {
    whole = if article is "the remaining " | "the leftover " { Fraction(4, 5) } else { Fraction(1) }
    for described in ["", "warm ", "tomato ", "still-hot ", "finely sieved ", "rich dark meat "] {
      // Several unknown words could as well be those of "into half the batter whisk {sauce}".
      is_clear = part.top > 0 and not article.is_empty() and described != "rich dark meat "
      for space in [" ", "\u{a0}"] {
        lead = "{part.words} {article}{described}".replace(" ", space)
        plan = tripled("[milk] \{sauce}\nUse 1/5 of the \{sauce}.\nAdd {lead}\{sauce}.")
        taken = plan.pours[1..].map(pour => pour.share)
        expect plan.problems.any(problem => problem.is_error()) == not is_clear
        expect taken == if is_clear { [whole.times(Fraction(part.top, part.bottom))] } else { [] }
      }
    }
  }
}

test "a part of something else isn't a part of the mixture" {
  step = each(
    `Spread half the bread with {sauce}.`,
    `Top the other half with {sauce}.`,
    `To half the batter add {sauce}.`,
    `Dip some of the rolls in the warm {sauce}.`,
    `Add half the water, {sauce} and salt.`,
    `Add half the water and {sauce}.`,
    `Give half the guests the {sauce}.`,
    `Cut each in half and add hot {sauce}.`,
    `After half an hour add {sauce}.`,
    `Serve any of the remaining {sauce}.`,
    `Warm the top of the {sauce}.`,
  )
  plan = tripled("[milk] \{sauce}\n{step}")
  expect plan.pours.map(pour => pour.share) == [Fraction(1)] and plan.problems.is_empty()
}

expect tripled("In the remaining fat fry [onions].").problems.is_empty()

test "any share that's marked fixed is refused, and takes nothing" (kind: Kind) {
  for share in [
    "<half the jam, fixed>",
    "half the <jam, fixed>",
    "[1/2, fixed] of the <jam>",
    "<a third of the remaining jam (fixed)>",
    "the remaining <jam, fixed>",
    "all the <jam, fixed>",
    "the <jam, fixed>",
    "all but a quarter of the <jam, fixed>",
    "all but 1 tbsp of the <jam, fixed>",
  ] {
    text = "[plums] <1 cup jam, divided>\nUse {share}."
    plan = tripled(text.replace("<", kind.opener).replace(">", kind.closer))
    expect plan.events.last()?.role == :refused and plan.pours.is_empty()
  }
}

test "half of what is left is half of what is left" with test_tabs {
  half = each("half of what is left of the", "half of your remaining")
  tab = open_with([
    simmer_stock,
    `Toss [1 lb pasta] with half the {sauce}.`,
    "Add {half} \{sauce}.",
  ])
  expect steps(tab)[2] == "Add {half} sauce (½ cup)."
  expect problems(tab) == ["Step 1: ¼ of the sauce is never used."]
  tab.type("Yield", "8")
  expect steps(tab)[2] == "Add {half} sauce (1 cup)."
}

test "one-fourth is a quarter" with test_tabs {
  tab = open_with([simmer_stock, `Add one-fourth of the {sauce}.`])
  expect steps(tab)[1] == "Add one-fourth of the sauce (½ cup)."
  expect problems(tab) == ["Step 1: ¾ of the sauce is never used."]
}

test "half a roll isn't half the sauce" with test_tabs {
  tab = open_with([simmer_stock, `Cut [2 rolls] in half and add the {sauce}.`])
  tab.click("2 cups sauce")
  expect uses(tab)[1] == "Step 2 takes all of that (2 cups)"
  expect problems(tab).is_empty()
}

test "a share that isn't understood is refused, and leaves the sauce" with test_tabs {
  share = each(
    "half the sweet and sour",
    "half the warm, thick",
    "half the amount of",
    "1/3rd of the",
    "1/4-1/2 of the",
  )
  tab = open_with([simmer_stock, "Add {share} \{sauce}."])
  expect problems(tab) == [
    "Step 1: No later step uses the sauce.",
    "Step 2: Say just how much, as in “half the” or “2/5 of the”.",
  ]
  expect refused(tab).size == 1 and underlined(tab)[0] == "2 cups of sauce"
}

test "a share that's marked fixed is refused, and a fixed amount is taken" with test_tabs {
  tab = open_with([melt_spoons, "Grease a pan with [half the butter, fixed]."])
  for servings in ["4", "8"] {
    tab.type("Yield", servings)
    expect refused(tab) == ["half the butter fixed"]
    expect problems(tab).last()
      == "Step 2: A share of the butter can’t be fixed. Give an amount instead, such as 2 tbsp."
  }

  tab.type("Recipe", "{melt_spoons}\nGrease a pan with [2 tbsp butter, fixed].")
  tab.click("½ cup butter")
  for (servings, share) in [("8", "¼"), ("4", "½")] {
    tab.type("Yield", servings)
    expect uses(tab)[1] == "Step 2 takes {share} of that (2 tbsp), fixed"
  }
}

test "each wording of an unclear share keeps to its own path" {
  (words, trouble) = each(
    (`{1/3rd of the sauce}`, Trouble.slip(:unclear_share)),
    (`some of the remaining {sauce}`, Trouble.slip(:unclear_share)),
    (`1/3 of {sauce}`, Trouble.slip(:unclear_share)),
    (`{1/2 of sauce}`, Trouble.unclear_share),
    (`half this remaining {sauce}`, Trouble.unclear_share),
    (`half the warm, thick {sauce}`, Trouble.unclear_share),
    (`1/3rd of the {sauce}`, Trouble.unclear_share),
  )
  expect plan_of([whisk_sauce, "Add {words}."]).problems.last()?.trouble == trouble

  // Only a mark that's left unread is refused with nothing set aside.
  is_refused = plan_of(["Boil [plums] to {words}."]).problems.any(it => it.trouble == trouble)
  expect is_refused == (trouble is :slip(_))
}

const unused_and_unclear: List<Text> = [
  "Step 1: No later step uses the sauce.",
  "Step 2: Say just how much, as in “half the” or “2/5 of the”.",
]

test "a vague share leaves its mark unread" with test_tabs {
  tab = open_with([simmer_stock, `Toss [1 lb pasta] with some of the remaining {sauce}.`])
  expect problems(tab) == unused_and_unclear and says_list_is_short(tab)
  expect steps(tab)[1] == `Toss 1 lb pasta with some of the remaining {sauce}.`
  tab.click("2 cups sauce")
  expect uses(tab) == ["Step 1 makes 2 cups"]
}

test "a share that can't reach its name is refused, though the mark is read" with test_tabs {
  tab = open_with([simmer_stock, `Toss [1 lb pasta] with half the warm, thick {sauce}.`])
  expect problems(tab) == unused_and_unclear and not says_list_is_short(tab)
  expect steps(tab)[1] == "Toss 1 lb pasta with half the warm, thick sauce."
  tab.click("2 cups sauce")
  expect uses(tab) == ["Step 1 makes 2 cups", "Step 2 can’t have what it asks for"]
}
