// Writes times and temperatures as cooks do, with brackets in each place that a cook might put
// them, and checks that no yield changes them.
import test_tabs
import ../amounts/amount { Unit }
import ../amounts/fraction { Fraction }
import ../helpers/pages { ingredients, open_doubled, problems, steps, underlined }
import ../helpers/plans { changed, list, plan_of, tripled }
import ../markup/pieces { Meaning, read_pieces }
import ../markup/settings { Setting }

fn expect_kept(before: Str, number: Str, unit: Str) {
  for marked in ["[{number}]{unit}", "[{number}{unit}]", "[{number}{unit} at the most]"] {
    expect changed("Bake [2 eggs] {before}{marked}, with [1 cup milk].")
      == ["[2 eggs]", "[1 cup milk]"]
  }
}

test "a number with a unit of time or heat is kept, however it's spaced" {
  unit = each(
    "seconds",
    "sec",
    "s",
    "minutes",
    "Minute",
    "mins",
    "HOURS",
    "hr",
    "h",
    "days",
    "nights",
    "weeks",
    "months",
    "years",
    "°F",
    "°C",
    "° F",
    "°",
    "ºC",
    "º",
    "˚F",
    "˚C",
    "℉",
    "℃",
    "degrees",
    "degrees Celsius",
    "deg",
    "Fahrenheit",
    "celsius",
    "centigrade",
    "F",
    "C",
    "fan",
  )
  for space in ["", " ", "  ", "\t", "-", "\u{a0}", "\u{202f}", "\u{2009}"] {
    expect_kept("", "45", "{space}{unit}")
  }
}

test "so is one with a word before its unit" {
  word = each(
    "more",
    "More",
    "extra",
    "additional",
    "further",
    "full",
    "whole",
    "long",
    "or so",
    "or more",
    "and a half",
  )
  for number in ["5", "five"] { expect_kept("for ", number, " {word} minutes") }
}

test "so is a part of an hour" {
  expect_kept("for ", each("1/2", "half", "¾", "a quarter"), each(" an hour", " of an hour"))
}

test "so are both ends of a range" {
  (low, high) = each(("10", "12"), ("ten", "twelve"))
  for sign in ["-", "–", "—", " - ", " — ", " -", " to ", " or "] {
    expect changed("Bake [{low}]{sign}{high} minutes.").is_empty()
    expect changed("Bake [{low}]{sign}[{high}] minutes.").is_empty()
  }

  expect changed("Bake between [{low}] and [{high}] minutes.").is_empty()
}

test "so is an oven's setting that has no unit" {
  step = each(
    "Bake on gas mark [4].",
    "Bake at 180°C (Gas [4]).",
    "Heat the oven to about [350].",
    "At [350], bake until done.",
    "Boil until it reaches [240].",
  )
  expect changed(step).is_empty()
}

test "a count that's only near such words still scales" {
  step = each(
    "Cut [12] 2-inch squares.",
    "Shape [12] one-inch balls.",
    "Make [12] buns a day ahead.",
    "Move [12] buns to a second tray.",
    "Fry [12] buns and 5 minutes later turn them.",
    "Cut it up to about [60] pieces.",
    "Cut it into [60] pieces.",
    "Soak [2 whole day-old rolls].",
    "Add [2 extra large eggs].",
    "Add [2 mint leaves].",
    "Add [2 eggs] minutes before serving.",
    "Add [2 C flour].",
    "Reduce to [2 C].",
    "Heat until it's reduced to [2 C].",
    "Boil over a high heat to [2 C].",
    "Cool and trim to [12] spears.",
    "Cool, then move to [4] plates.",
    "Add the warm milk to [4] bowls.",
    "Freeze up to [12] buns at a time.",
    "Open [2] x 400 g cans.",
  )
  expect changed(step).size == 1
}

test "a cool temperature and a pan's size are kept" {
  step = each("Chill to [4 C].", "Let it cool to [40].", "Butter a [9]x[13] pan.")
  expect changed(step).is_empty()
}

test "whatever is cooled or warmed to a bare number keeps it" {
  verb = each("Cool", "chill", "Warm", "heat", "Reheat", "preheat", "Refrigerate", "freeze")
  for thing in ["", " it", " the milk", ` the {custard}`, " [milk, skimmed]"] {
    for lead in ["to", "down to", "to about", "to below", "at"] {
      for number in ["[4]", "[4 C]", "[4c]", "[4] C", "[40]"] {
        expect changed("Stir [2 eggs], and {verb}{thing} {lead} {number} first.") == ["[2 eggs]"]
      }
    }
  }
}

test "so does a number that the words round it make a setting" {
  step = each(
    "Keep it at [4 C].",
    "Gently warm to [40].",
    "Serve below [8] C.",
    "Bake in a [350] oven.",
    "Rest [5]+ minutes.",
    "Rest [10]-ish minutes.",
  )
  expect changed(step).is_empty()
}

test "so do both sides of a pan" {
  sign = each("x", " x ", "×", " × ", " by ")
  for size in ["[9]{sign}[13]", "[9]{sign}13", "9{sign}[13]"] {
    expect changed("Butter a {size} pan, or a dish ({size}).").is_empty()
  }
}

fn is_read_as_time(step: Str) -> Bool { read_pieces(step, 0)[0].meaning == :setting(:time) }

test "a time is only a time, whatever words come before and after it" {
  time = each(
    "10 minutes",
    "10 min",
    "ten minutes",
    "twenty-five seconds",
    "ten to twelve minutes",
    "half an hour",
    "a half-hour",
    "a quarter of an hour",
    "an hour and a half",
    "two and a half hours",
    "1 hour and 10 minutes",
    "a few more minutes",
    "a couple of days",
    "a minute or two",
  )
  for lead in [
    "", "about ", "a good ", "A full ", "at least ", "up to ", "another ", "just ", "the last ",
  ] {
    for tail in [
      "", " per side", " on each side", " a side", " (per side)", " more", " longer", " ahead",
      " or until set", " in total", ", turning once", " more, fixed",
    ] {
      expect is_read_as_time("[{lead}{time}{tail}]")
    }
  }
}

test "so is one that the brackets cut short, or that would otherwise scale" {
  expect is_read_as_time(
    each("[twenty] minutes", "[a good 10] minutes", "[a good hour]", "[a good ten minutes resting]")
  )
}

test "a food that has a time in its name is still listed" {
  mark = each(
    "[minute steaks]",
    "[two 3-minute eggs]",
    "[a good minute steak]",
    "[10 minute rice]",
    "[5-minute (quick) oats]",
    "[12-year-old whisky]",
    "[3 days old bread]",
    "[a second egg]",
    "[2 eggs boiled for 10 minutes]",
    "[a good handful of mint]",
    "[half an onion]",
  )
  expect tripled(mark).ingredients.size == 1
}

type Degrees = Int where 0 <= it <= 250

test "a temperature that follows an amount leaves it as it is, and stays in the name" (
  degrees: Degrees,
  unit: Unit,
) {
  for amount in [
    "1 {unit.spellings.cut(',').0}",
    "a cup of",
    "1 cup 2 tbsp",
    "2",
    "1 cup (240 ml)",
  ] {
    plain = tripled("[{amount} water]").ingredients[0].totals
    for heat in ["#C", "# C", "#c", "#\u{a0}c", "#.5C", "#-260 C", "# to 260C", "#°C", "#F"] {
      name = "{heat.replace("#", "{degrees}")} water"
      plan = tripled("[{amount} {name}]")
      expect plan.ingredients.map(line => line.totals) == [plain] and plan.problems.is_empty()
      expect plan.ingredients[0].uses[0].name.starts_with(name.replace("\u{a0}", " "))
    }
  }
}

test "a C after “plus” is still cups, unless it's too hot for that" {
  listed = ["[1 tbsp plus 2 c flour]", "[33 tbsp flour]", "[1 cup plus 40C water]"].map(
    step => tripled(step).ingredients.map(line => line.totals)
  )
  expect listed[0] == listed[1] and listed[2].is_empty()
}

test "water that's named with its temperature can be shared out" {
  steps = "[1 cup 40C water, divided]\n[1/4 cup] of the [40C water]\nthe remaining [40C water]"
  plan = tripled(steps)
  expect plan.pours.map(pour => pour.share) == [Fraction(1, 4), Fraction(3, 4)]
  expect plan.problems.is_empty()
}

test "a night or a gas setting is never listed, alone or beside another setting" {
  (words, other, setting) = each(
    ("overnight", "8 hours", Setting.time),
    ("Overnight", "2 days", Setting.time),
    ("gas 4", "180C", Setting.temperature),
    ("Gas 1/2", "250°F", Setting.temperature),
    ("gas four", "180°C", Setting.temperature),
    ("gas 4-5", "180 fan", Setting.temperature),
  )
  for frame in ["#", "about #", "#, fixed", "#, at most", "# or @", "@ or #", "@/#", "@ (#)"] {
    step = "[{frame.replace("#", words).replace("@", other)}]"
    expect read_pieces(step, 0).map(piece => piece.meaning) == [Meaning.setting(setting)]
  }
}

expect is_read_as_time("[at least overnight]") and is_read_as_time("[overnight in the fridge]")

test "a food that begins with those words is still listed" {
  mark = each("[overnight oats]", "[1 cup overnight oats]", "[gas]", "[gas canister]")
  expect tripled(mark).ingredients.size == 1
}

test "no short unit takes a food off the list by ending its name" (setting: Setting) {
  for unit in setting.units.split(',').list().filter(it => it.size <= 3) {
    expect tripled("Add [triple {unit}].").ingredients.size == 1
  }
}

test "a mark that has only settings in it is never listed" {
  setting = each("350°F", "180 C", "-18°C", "gas mark 4", "10 minutes", "1-2 hours", "9 inches")
  for frame in [
    "#", "about #", "#, fixed", "#, at most", "#/#", "# (#)", "# or #", "# or so", "# fan",
  ] {
    plan = tripled("[{frame.replace("#", setting)}]")
    expect plan.ingredients.is_empty() and plan.problems.is_empty()
  }
}

expect tripled("[twenty minutes] [ten min] [a few minutes] [a day]").ingredients.is_empty()

test "triple sec is listed, and a temperature isn't" {
  expect list(plan_of(["Add [triple sec], and bake at [350°F, fixed]."])) == ["triple sec: "]
}

test "a time in a cook's own words is neither listed nor scaled" with test_tabs {
  tab = open_doubled([
    "Fry [1 onion] for [half an hour].",
    "Cook for [10 minutes per side], then [2 minutes more].",
    "Rest for [a good ten minutes].",
  ])
  expect ingredients(tab) == ["2 onions"] and underlined(tab).is_empty()
  expect steps(tab) == [
    "Fry 2 onions for half an hour.",
    "Cook for 10 minutes per side, then 2 minutes more.",
    "Rest for a good ten minutes.",
  ]
}

test "a temperature after an amount is neither added nor scaled" with test_tabs {
  tab = open_doubled(["Mix [1 cup 40C water], [1/2 cup 38 C milk] and [250 ml 40c stock]."])
  expect ingredients(tab) == ["2 cups 40C water", "1 cup 38 C milk", "500 ml 40c stock"]
  expect steps(tab) == ["Mix 2 cups 40C water, 1 cup 38 C milk and 500 ml 40c stock."]
  expect underlined(tab).is_empty()
}

test "overnight and gas 4 are a time and a temperature" with test_tabs {
  tab = open_doubled(["Soak [1 cup oats] [overnight], and bake at [gas 4]."])
  expect ingredients(tab) == ["2 cups oats"] and underlined(tab).is_empty()
  expect steps(tab) == ["Soak 2 cups oats overnight, and bake at gas 4."]
}

test "no view converts a temperature in a name, or a night" with test_tabs {
  tab = open_doubled([
    "Stir [2 tsp yeast] into [1 cup 40C water].",
    "Add [3 cups flour] and [1 tbsp oil, fixed], and leave [overnight].",
  ])
  for (choice, water, flour) in [("Metric", "480 ml", "720 g"), ("US", "2 cups", "6 cups")] {
    tab.click(choice)
    expect ingredients(tab)
      == ["1 tbsp + 1 tsp yeast", "{water} 40C water", "{flour} flour", "1 tbsp oil fixed"]
    expect steps(tab)[1].ends_with("and leave overnight.") and problems(tab).is_empty()
  }
}
