const source = "# Crêpes\nServes 4\n\n> Thin [ones].\n## Batter\n1. Beat [2 eggs].\n  - Rest."

test "each kind of line is told apart" {
  recipe = read_recipe(source)
  expect recipe.title == "Crêpes" and title_of(source) == "Crêpes"
  expect recipe.yield() == Yield { count: Fraction(4), noun: "servings" }
  expect recipe.lines[3].content == :note("Thin [ones].")
  expect recipe.lines[4].content == :section("Batter")
  expect recipe.steps.map(step => step.pieces[0].source) == ["Beat ", "Rest."]
}

test "a piece knows where it is in the recipe" {
  for step in read_recipe(source).steps {
    for piece in step.pieces { expect source[piece.start..].starts_with(piece.source) }
  }
}

expect read_yield("Makes about 24 cookies.") == Yield { count: Fraction(24), noun: "cookies" }
expect read_yield("Serves: 4-6") == Yield { count: Fraction(4), noun: "servings" }
expect read_yield("Serves two") == Yield { count: Fraction(2), noun: "servings" }
expect read_yield("Serves 0") is none
expect read_yield("Makes a fine gift") is none
expect read_recipe("Serves 4 with [1 cup rice]").stated_yield is none
expect read_recipe("").yield() == Yield { count: Fraction(1), noun: "batch" }

test "only a count is a yield, and any other line is kept as a step" {
  words = each("9-inch pie", "23 cm tart", "9x13 inch pan", "2 days of lunches", "1,000", "a crowd")
  for opening in ["Makes", "Makes about", "Yield:", "Serves"] {
    recipe = read_recipe("{opening} {words}")
    expect recipe.stated_yield is none and recipe.steps.size == 1
  }
}

test "what a recipe makes keeps all of its words" {
  noun = each("x 450g loaves", "× 1 lb jars", "9-inch pies", "dozen cookies")
  expect read_yield("Makes 2 {noun}") == Yield { count: Fraction(2), noun }
}

test "a sentence after the servings is still shown" {
  recipe = read_recipe("{each("Serves 4", "Servings: 4-6", "Serves four people")}. Heat the oven.")
  expect recipe.yield().count == Fraction(4) and recipe.lines[0].content == :note("Heat the oven.")
}
