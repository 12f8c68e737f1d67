# Reviews

**Still open** are bugs 5, 6 and 7 of the first review, and bugs 2, 4, 5, 6, 7 and 9 of the second. So
is `{a meatball}` in its bug 3. The other bugs are fixed. Of the limits, `[2 eggs (~100 g)]` and
`[2 cups] whole [milk]` now get warnings, and the owner has let the rest stand.

## 2027-01-08, at 3305451

I drove the built page in Chromium with about 250 hand-written recipes: pairs, shares, settings, yield
lines, and "I have" in each view. I also tried two tabs, deleting twice and undoing, a link opened
twice or cut short, full storage, a 390-pixel screen and printing. About 1,700 random or garbled
recipes gave no panic, and a chain of 500 mixtures took about 2 seconds. No saved recipe was lost, and
I saw no proved claim broken. Every bug below is in how words are read or followed.

Recipes begin "Serves 4" unless they say otherwise, and a slash parts their steps. **None of the bugs
gives a warning:** the editor says "Everything that's prepared gets used."

### Bugs, worst first

1. **Letting a divided ingredient cool doubles it on the list.**
   - Input: `Melt [1/2 cup butter, divided].` / `Let the [butter] cool.` /
     `Toss [4 apples] with [2 tbsp butter].` / `Top with [6 tbsp butter].`
   - Right: ½ cup butter. The recipe uses no more, and later amounts take from what's set aside.
   - Got: "1 cup butter". Entering `1/2 cup` in "I have" then halves the recipe. `Chill the [butter].`
     does the same, and 300 g of divided sugar is listed as 600 g after `Sift the [sugar].` With
     `half the [butter]` and `the remaining [butter]` as the later uses, both are wrongly refused.
2. **Some everyday shares take all that's left.** Begin with
   `Simmer [2 cups stock] to make {2 cups of sauce}.`
   - Input: `Toss [1 lb pasta] with half the {sauce}.` / `Add half of what is left of the {sauce}.`
   - Right: the last step takes ½ cup, and the sauce is underlined, as with "what's left". Or it's
     refused, as README.md says of a part that isn't clear.
   - Got: "Add half of what is left of the sauce (1 cup)", which is twice too much. So does
     `half of your remaining {sauce}`. As the only use, each of these "takes all of that (2 cups)":
     `half the sweet and sour {sauce}`, `half the warm, thick {sauce}`, `1/3rd of the {sauce}`,
     `half the amount of {sauce}` and `1/4-1/2 of the {sauce}`.
3. **A mixture that's chilled and then forgotten isn't underlined.**
   - Input: `Mix [1 cup flour] for the {dough}.` / `Whisk [1 egg] for the {glaze}.` /
     `Chill the {glaze}.` / `Bake the {dough}.`
   - Right: the glaze is underlined. SPEC.md asks that of anything prepared but never used, and "How to
     write" says that chilling leaves it for later steps. It is underlined without the third step.
   - Got: no underline. Nor is there one for the whites in `Separate [4 eggs] into {yolks} and
     {whites}.` / `Set the {whites} aside.` / `Whisk the {yolks} with [1 cup milk].`
4. **A temperature is added to an amount, and scaled.**
   - Input: `Stir [1 tsp yeast] into [1 cup 40C water].`
   - Right: 1 cup, and "2 cups 40C water" at 2×, as with `40°C` or `110F`. SPEC.md says that scaling
     never changes a temperature.
   - Got: "41 cups water" on the list. At 2× the step says "82 cups water", and the temperature is
     gone. `[1/2 cup 38 C milk]` is listed as 38½ cups.
5. **"I have" takes eggs for dozens of eggs.**
   - Input: `Beat [1 dozen eggs] with [1 cup milk].` Click the eggs, and enter `6 eggs`.
   - Right: it serves 2, as it does for `[a dozen eggs]`, or else a reason. The ticket says that once an
     amount is accepted, the list calls for exactly that much.
   - Got: it serves 24, with "6 dozen eggs". `12 oysters` for `[2 dozen oysters]` gives 12 dozen.
6. **A range or a ~ can still be left unscaled in silence.**
   - Input, at 2×: `Sift [1 cup] of [flour (~120 g)].`
   - Right: refused, as the ticket asks. README.md says that this counts as `[1 cup flour (~120 g)]`.
   - Got: "2 cups flour (~120 g)", and "480 ml flour (~120 g)" in Metric.
     `[1 cup flour (approx.120 g)]` isn't refused either.
   - Input, at 2×: `Sift [1 cup flour] (120-130 g).`, or `Mix [2 cups flour] with 2-3 tbsp water.`
   - Right: a warning, which README.md gives any unmarked amount in figures with a unit. `(120 g)`
     and `2 to 3 tbsp` get one.
   - Got: "2 cups flour (120-130 g)" and "4 cups flour with 2-3 tbsp water".
7. **The yield line scales a pan's side, or half of a weight.**
   - Input, at 2×: `Makes 9x13 pan`, or `Makes 1 lb 4 oz`, in place of "Serves 4".
   - Right: 2 batches, as for `Makes 9x13-inch pan`, since pan sizes never change. The weight is 2½ lb.
   - Got: "18 x13 pan" and "2 lb 4 ozs". `Makes 2 cups (480 ml)` gives "4 cups (480 ml)".

### For the owner to decide

These may be deliberate, and README.md names several as limits. Each could mislead a cook, and only
the overdraft in the first gets a message.

- **A mixture keeps its first size.** After `Stir [2 cups cream] into the {sauce}.`, half of a 2-cup
  sauce is still shown as "(1 cup)", and `{3 cups of the sauce}` is refused as more than there is.
- **A setting with no clear unit scales.** At 2×, `until it hits [350] exactly` says 700,
  `Ferment around [20 C]` says "40 cups", and `Fold [3] times` says 6.
- **A divided ingredient can be topped up.** Once it has run out, a plain amount is added to the list.
  `[2 tbsp melted butter]` never comes from divided butter, and gets a line of its own.
- **"All except" isn't "all but".** `all except {1/2 cup of the sauce}` takes ½ cup, so the remaining
  sauce is shown as 1½ cups of the 2. `a bowl of the {sauce}` takes all of it.
- **A weight after a count never scales,** so `[2 eggs (~100 g)]` doubles to "4 eggs (~100 g)".
- **A plain number in "I have" goes to any count.** With "200 g and 1 knob butter" listed, `300` means
  300 knobs, and serves 1200.
- **Words after "Serves 4" are dropped** unless they start a new sentence. The preview shows nothing
  more of `Serves 4 | Bake at 350°F | contains nuts`.

## 2027-01-08, second review, at a57c58f

The code is the same as above, so those seven bugs stand. I drove the built page in Chromium with about
200 more recipes, on what that review left: commas and numbers in names, unit spellings, pans, reserved
portions, and which bowl the diagram puts things in. I also tried the copied list, downloads, Back after
a link, odd characters, the browser's Undo and editing while scaled. A 46 KB recipe took about a second
to show. I saw no panic, and no proved claim broken.

The recipes are written as above. **None of the bugs gives a warning,** unless it says so.

### Bugs, worst first

1. **A comma between adjectives drops the food from the list, and adds unlike foods together.**
   - Input: `Rub [1 cup cold, unsalted butter] into [2 cups flour].` /
     `Add [1/4 cup cold, filtered water].`
   - Right: a line for the butter and one for the water, or else a warning. SPEC.md says that an
     ingredient's listed amount is the sum of its own uses. Notes do follow a comma, but "cold" is no food.
   - Got: "1¼ cups cold" and "2 cups flour". `[4 boneless, skinless chicken thighs]` is listed as
     "4 boneless", and `[2 large, ripe tomatoes]` with `[1 large, sweet onion]` as "3 large".
2. **"The reserved sauce" is given the amount that wasn't reserved.**
   - Input: `Simmer [4 cups stock] to make {4 cups of sauce}.` /
     `Reserve {1 cup of the sauce}, and toss the rest with [1 lb pasta].` /
     `Top with the reserved {sauce}.`
   - Right: the last step takes the 1 cup that was reserved, or is refused as unclear.
   - Got: "Top with the reserved sauce (3 cups)". With `the remaining {sauce}` for "the rest", the last
     step is refused because "none remains".
3. **A count in words takes all of what's set aside.**
   - Input: `Crack [6 eggs, divided].` / `Beat two of the [eggs] with [1 cup milk].` / `Add [4 eggs].`
   - Right: 6 eggs. Or step 2 is refused and takes nothing, as `two cups {sauce}` does.
   - Got: "10 eggs" on the list. `2 of the [eggs]` lists 10 too, and only warns that the 2 won't scale.
     Of `{12 meatballs}`, `six of the {meatballs}` and `{a meatball}` each take all twelve, and nothing
     is underlined. `one-fourth of the {sauce}` also takes all, like the shares in bug 2 above.
4. **Some pan sizes and lengths scale.**
   - Input, at 2×: `Pour [1 cup milk] into a [9 in] pan.`
   - Right: still 9 in, as with `[9 inch]`. "How to write" says that pan sizes never change, even in
     brackets, and README.md that lengths with a unit never scale.
   - Got: "a 18 in pan", and "18 in" on the ingredient list. `[5 millimeters] thick` becomes 10,
     `a [2 quart] baking dish` "a 16 cups baking dish", and `a [12 cup] muffin tin` "a 24 cups muffin tin".
5. **A number in a mixture's name is scaled, and makes a share take everything.**
   - Input: `Melt [2 cups cheddar] for the {three cheese sauce}.` /
     `Toss [1 lb pasta] with half the {three cheese sauce}.`
   - Right: step 2 takes half, the sauce is underlined, and it keeps its name at any yield.
   - Got: it takes all, and nothing is underlined. At 2× it's "half the 6 cheese sauce". A
     `{seven spice rub}` halves to "the 3½ spice rub", and `[5 spice powder]` doubles to "10 spice powder".
6. **"Serves 2 dozen" is read as serving 2.**
   - Input: `Serves 2 dozen` / `Add [2 cups milk].` Set the servings to 24.
   - Right: 2 cups, since that's the written yield.
   - Got: 24 cups. It opens as "2 servings", and the preview never shows "dozen".
7. **The copied list leaves out refused marks, and doesn't say so.**
   - Input: `Whisk [1 cup milk], [2-3 eggs] and [1,000 g flour].` Choose "Copy the ingredient list".
   - Right: the copy says that it may be short, as the page's own list does. It's what goes to the shop.
   - Got: just "1 cup milk", and "The list is copied." Only the page has the warnings.
8. **Chilling two mixtures pours one into the other.**
   - Input: `Mix [2 cups flour] for the {dough}.` / `Cook [4 apples] for the {filling}.` /
     `Chill the {dough} and the {filling}.` / `Top the {dough} with the {filling}.`
   - Right: both are left for step 4, as "How to write" says of chilling.
   - Got: the diagram has the filling go into the dough, and step 4 gets a false error that "none
     remains". `Set aside the {dough}.` also uses the dough up, though `Set the {dough} aside.` doesn't.
9. **"In a" and "For the" start a new bowl even where they say how or when.**
   - Input: `Whisk [2 egg yolks] with [1 tsp mustard].` /
     `In a slow stream, add [1 cup oil] to make the {mayonnaise}.` /
     `Toss [1 lb potatoes] with the {mayonnaise}.`
   - Right: the yolks and the mustard are in the mayonnaise. The step names no other bowl.
   - Got: the diagram's mayonnaise is oil alone, and the yolks are in with the potatoes. After
     `Roast [1 chicken] for 1 hour.`, `For the last 10 minutes, add [2 cups peas].` gets a false warning
     that the chicken "never joins the rest".

### For the owner to decide

These may be deliberate. None gets a message.

- **Text that's typed over can be lost for good.** Select all, type a letter, look at Cook and go back to
  Write. Ctrl+Z no longer works, and only the letter is saved. Without the look at Cook, it comes back.
- **The list drops a mark's notes.** `[1 cup sugar, brown]` and `[1 cup sugar, powdered]` make one line,
  "400 g sugar" in Metric. `[1 can tomatoes, 14 oz]` and `[1 can tomatoes, 28 oz]` are "2 cans tomatoes".
- **An amount that's apart from its name isn't listed.** `[2 cups] whole [milk]` lists just "milk", and
  `[1 cup] flour` lists nothing.
- **A rate scales, and a total doesn't.** At 2×, `Fill each with [2 tbsp jam]` says ¼ cup each, but
  `[2 packets yeast (14 g total)]` says "4 packets yeast (14 g total)".
- **"Divided" just outside the brackets is ignored.** `Melt [1/2 cup butter], divided.`, with 2 tbsp and
  6 tbsp used later, lists 1 cup.
- **A step has one bowl, and a section doesn't start another.** `Chill the {dough} while you slice
  [4 apples].` draws the apples in the dough. An unnamed cake before `## Frosting` goes into the frosting.
- **Some figures are taken at their word.** `[1.000 g flour]` is listed as 1 g, though `1,000` is refused
  as unclear. `[11/2 cups sugar]` doubles to 11 cups, and `[8 oz milk]` is "≈227 g" in Metric.
- **The chosen yield outlasts a change of its unit.** Press 2× on a recipe with no yield line, and then
  write "Serves 4". It goes from 2 batches to 2 servings, which is half.
