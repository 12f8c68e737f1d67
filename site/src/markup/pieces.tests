fn outline(text: Str) -> List<Text> {
  read_pieces(text, 0).filter_map(piece => match piece.meaning {
    :prose => none
    :setting(setting) => "{setting.name}: {piece.source}"
    :unmarked_amount => "unmarked: {piece.source}"
    :lone_number => "lone: {piece.source}"
    :mark(m) => "{m.lead}|{m.figure}|{m.link}|{m.name}|{m.notes}"
    :slip(_) => "slip: {piece.source}"
  })
}

test "a mark is split round its amount, and “fixed” isn't one of its words" {
  expect outline("Add [about 2 cups of flour, sifted, fixed].")
    == ["about |2 cups| of |flour| (sifted)"]
  expect outline("[the juice of 1 lemon]") == ["the juice of |1| |lemon|"]
  expect outline("[2 eggs at 70 degrees]") == ["|2| |eggs at 70 degrees|"]
  expect outline("[1 pear, divided in two]") == ["|1| |pear| (divided in two)"]
  expect outline("Shape [12] balls") == ["|12|||"]
  expect outline("[2 cans (14 oz) tomatoes]") == ["|2 cans| |(14 oz) tomatoes|"]
}

test "a share can be written outside the brackets" {
  expect outline("Rub in half the [butter]") == ["|half| the |butter|"]
  expect outline(`Add 1/3 of the {sauce}`) == ["|1/3| of the |sauce|"]
  expect outline(`Top with the remaining {sauce}`) == ["the remaining |||sauce|"]
  expect outline("(half the melted [butter])") == ["|half| the melted |butter|"]
  expect outline(`half of this {sauce}`) == ["|half| of this |sauce|"]
  expect outline(`a third of what's left of the {jam}`) == ["|a third| of what's left of the |jam|"]
  expect outline("Quarter the [potatoes]") == ["the |||potatoes|"]
}

test "“another” belongs to a mark only as a whole word, just before an amount" {
  expect outline("Add—Another\u{a0}[1 egg]") == ["Another\u{a0}|1| |egg|"]
  expect outline("In another bowl, [1 egg], a Nanother [1 egg] and another [egg]")
    == ["|1| |egg|", "|1| |egg|", "|||egg|"]
}

test "an amount in brackets of its own joins the name that it measures" {
  expect outline(`[1/2 cup] of the hot tomato {sauce}`) == ["|1/2 cup| of the hot tomato |sauce|"]
  expect outline(`[1 cup of] this {sauce}`) == ["|1 cup| of this |sauce|"]
  expect outline("[2 cloves, minced] of the [garlic]") == ["|2 cloves| of the |garlic| (minced)"]
  expect outline("[about 2 tbsp.] of cold [butter]") == ["about |2 tbsp|. of cold |butter|"]
}

test "an amount of something else stays apart from the next name" {
  text = each(
    `[1 cup] of water to the {sauce}`,
    `[1 cup] of the water to the {sauce}`,
    `[1 cup] of the water, {sauce}`,
    `[1 cup] of this with {sauce}`,
    `[1 cup]. {Sauce}`,
    `[1 cup of linseed] {paste}`,
    `[2 yolks] of the [eggs]`,
    `[8] slices of the {cake}`,
    `[4] [cheese] sandwiches`,
    `[1 cup] of [2 eggs]`,
  )
  expect outline(text).size == 2
}

test "an amount outside the brackets is noticed, and left alone" {
  expect outline("Add 2 cups [flour] and 3 [eggs] in 2 goes")
    == ["unmarked: 2 cups", "|||flour|", "unmarked: 3", "|||eggs|"]
}

test "a time or a temperature is never a mark, even in brackets" {
  expect outline("Bake at 350°F/180°C for [20 minutes]")
    == ["temperature: 350°F", "temperature: 180°C", "time: [20 minutes]"]
  expect outline("[about 10] minutes at [350] degrees")
    == ["time: [about 10]", "temperature: [350]"]
  expect outline("[an hour] [30 s]") == ["time: [an hour]", "time: [30 s]"]
  expect outline("[10] to [15] minutes") == ["time: [10]", "time: [15]"]
}

test "what can't be scaled truthfully is refused" {
  (text, slip) = each(
    ("[2-3 eggs]", Slip.range),
    ("[2 to 3 cups milk]", Slip.range),
    ("[1,5 l milk]", Slip.unclear_number),
    ("[1/0 cup milk]", Slip.unclear_number),
    ("[flour, 2 cups]", Slip.second_amount),
    ("[1 and 1/2 cups flour]", Slip.unclear_number),
    ("[two and a half cups milk]", Slip.unclear_number),
    ("[two fifths of the milk]", Slip.unclear_number),
    (`{three fourths of the sauce}`, Slip.unclear_number),
    ("[3 quarters of the milk]", Slip.unclear_number),
    ("[-1 cup milk]", Slip.unclear_number),
    ("[2 eggs plus 1 yolk]", Slip.second_amount),
    ("[2 eggs, plus 1 yolk]", Slip.second_amount),
    ("[2 eggs plus a yolk]", Slip.second_amount),
    ("[2 eggs and 1 yolk]", Slip.second_amount),
    ("[one cup plus two tablespoons flour]", Slip.second_amount),
    ("[1 lb apples (about 3)]", Slip.second_amount),
    ("[garlic, 3 cloves]", Slip.second_amount),
    ("[]", Slip.nameless),
    (`{half the}`, Slip.nameless),
    ("[2 eggs and [salt]", Slip.unclosed(:ingredient)),
  )
  expect read_pieces(text, 0)[0].meaning == :slip(slip)
}

test "a share that can't be worked out isn't taken for all of it" {
  lead = each("some of", "25% of", "two fifths of", "a spoonful of")
  expect outline("Add {lead} the \{sauce}") == [`slip: the {sauce}`]
  expect outline(`Add half {sauce}`) == [`slip: {sauce}`]
  expect outline(`a handful of [dill] on top of the {sauce}`) == ["|||dill|", "the |||sauce|"]
}

const scraps: List<Text> = [
  "[",
  "]",
  "\{",
  "}",
  " ",
  " ",
  ",",
  "half",
  "the",
  "of",
  "1",
  "½",
  "/",
  "cup",
  "é",
  "°",
  "min",
  "another ",
  "all but ",
  "[1 cup] of ",
  "[jam]",
  "about",
  "a",
  "remaining",
  ".",
  "-",
  "fixed",
  "[2 ",
  "\{the ",
]

test "the pieces of any text join up to that text" (picks: List<u8>) {
  text = picks.map(pick => scraps[pick % scraps.size]).join("")
  var joined = ""
  for piece in read_pieces(text, 0) {
    expect piece.start == joined.size
    joined.add(piece.source)
  }

  expect joined == text
}
