# Reviews

## 2027-01-08, at 3305451

I drove the built page in Chromium with about 250 hand-written recipes: pairs, shares, settings, yield
lines, and "I have" in each view. I also tried two tabs, deleting twice and undoing, a link opened
twice or cut short, full storage, a 390-pixel screen and printing. About 1,700 random or garbled
recipes gave no panic, and a chain of 500 mixtures took about 2 seconds. No saved recipe was lost, and
I saw no proved claim broken. Every bug below is in how words are read or followed.

Recipes begin "Serves 4" unless they say otherwise, and a slash parts their steps. **None of the bugs
gives a warning:** the editor says "Everything that's prepared gets used."

### Bugs, worst first

1. **Letting a divided ingredient cool doubles it on the list.**
   - Input: `Melt [1/2 cup butter, divided].` / `Let the [butter] cool.` /
     `Toss [4 apples] with [2 tbsp butter].` / `Top with [6 tbsp butter].`
   - Right: ½ cup butter. The recipe uses no more, and later amounts take from what's set aside.
   - Got: "1 cup butter". Entering `1/2 cup` in "I have" then halves the recipe. `Chill the [butter].`
     does the same, and 300 g of divided sugar is listed as 600 g after `Sift the [sugar].` With
     `half the [butter]` and `the remaining [butter]` as the later uses, both are wrongly refused.
2. **Some everyday shares take all that's left.** Begin with
   `Simmer [2 cups stock] to make {2 cups of sauce}.`
   - Input: `Toss [1 lb pasta] with half the {sauce}.` / `Add half of what is left of the {sauce}.`
   - Right: the last step takes ½ cup, and the sauce is underlined, as with "what's left". Or it's
     refused, as README.md says of a part that isn't clear.
   - Got: "Add half of what is left of the sauce (1 cup)", which is twice too much. So does
     `half of your remaining {sauce}`. As the only use, each of these "takes all of that (2 cups)":
     `half the sweet and sour {sauce}`, `half the warm, thick {sauce}`, `1/3rd of the {sauce}`,
     `half the amount of {sauce}` and `1/4-1/2 of the {sauce}`.
3. **A mixture that's chilled and then forgotten isn't underlined.**
   - Input: `Mix [1 cup flour] for the {dough}.` / `Whisk [1 egg] for the {glaze}.` /
     `Chill the {glaze}.` / `Bake the {dough}.`
   - Right: the glaze is underlined. SPEC.md asks that of anything prepared but never used, and "How to
     write" says that chilling leaves it for later steps. It is underlined without the third step.
   - Got: no underline. Nor is there one for the whites in `Separate [4 eggs] into {yolks} and
     {whites}.` / `Set the {whites} aside.` / `Whisk the {yolks} with [1 cup milk].`
4. **A temperature is added to an amount, and scaled.**
   - Input: `Stir [1 tsp yeast] into [1 cup 40C water].`
   - Right: 1 cup, and "2 cups 40C water" at 2×, as with `40°C` or `110F`. SPEC.md says that scaling
     never changes a temperature.
   - Got: "41 cups water" on the list. At 2× the step says "82 cups water", and the temperature is
     gone. `[1/2 cup 38 C milk]` is listed as 38½ cups.
5. **"I have" takes eggs for dozens of eggs.**
   - Input: `Beat [1 dozen eggs] with [1 cup milk].` Click the eggs, and enter `6 eggs`.
   - Right: it serves 2, as it does for `[a dozen eggs]`, or else a reason. The ticket says that once an
     amount is accepted, the list calls for exactly that much.
   - Got: it serves 24, with "6 dozen eggs". `12 oysters` for `[2 dozen oysters]` gives 12 dozen.
6. **A range or a ~ can still be left unscaled in silence.**
   - Input, at 2×: `Sift [1 cup] of [flour (~120 g)].`
   - Right: refused, as the ticket asks. README.md says that this counts as `[1 cup flour (~120 g)]`.
   - Got: "2 cups flour (~120 g)", and "480 ml flour (~120 g)" in Metric.
     `[1 cup flour (approx.120 g)]` isn't refused either.
   - Input, at 2×: `Sift [1 cup flour] (120-130 g).`, or `Mix [2 cups flour] with 2-3 tbsp water.`
   - Right: a warning, which README.md gives any unmarked amount in figures with a unit. `(120 g)`
     and `2 to 3 tbsp` get one.
   - Got: "2 cups flour (120-130 g)" and "4 cups flour with 2-3 tbsp water".
7. **The yield line scales a pan's side, or half of a weight.**
   - Input, at 2×: `Makes 9x13 pan`, or `Makes 1 lb 4 oz`, in place of "Serves 4".
   - Right: 2 batches, as for `Makes 9x13-inch pan`, since pan sizes never change. The weight is 2½ lb.
   - Got: "18 x13 pan" and "2 lb 4 ozs". `Makes 2 cups (480 ml)` gives "4 cups (480 ml)".

### For the owner to decide

These may be deliberate, and README.md names several as limits. Each could mislead a cook, and only
the overdraft in the first gets a message.

- **A mixture keeps its first size.** After `Stir [2 cups cream] into the {sauce}.`, half of a 2-cup
  sauce is still shown as "(1 cup)", and `{3 cups of the sauce}` is refused as more than there is.
- **A setting with no clear unit scales.** At 2×, `until it hits [350] exactly` says 700,
  `Ferment around [20 C]` says "40 cups", and `Fold [3] times` says 6.
- **A divided ingredient can be topped up.** Once it has run out, a plain amount is added to the list.
  `[2 tbsp melted butter]` never comes from divided butter, and gets a line of its own.
- **"All except" isn't "all but".** `all except {1/2 cup of the sauce}` takes ½ cup, so the remaining
  sauce is shown as 1½ cups of the 2. `a bowl of the {sauce}` takes all of it.
- **A weight after a count never scales,** so `[2 eggs (~100 g)]` doubles to "4 eggs (~100 g)".
- **A plain number in "I have" goes to any count.** With "200 g and 1 knob butter" listed, `300` means
  300 knobs, and serves 1200.
- **Words after "Serves 4" are dropped** unless they start a new sentence. The preview shows nothing
  more of `Serves 4 | Bake at 350°F | contains nuts`.
