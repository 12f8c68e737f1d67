fn reads_as(text: Str, size: Fraction, family: Family, rest: Str) -> Bool {
  read_amount(text) == some((Amount { size, family }, rest))
}

expect reads_as("1 1/2 Cups flour", Fraction(72), :teaspoons, " flour")
expect reads_as("1 cup plus 2 tbsp milk", Fraction(54), :teaspoons, " milk")
expect reads_as("2 T oil", Fraction(6), :teaspoons, " oil")
expect reads_as("2 t salt", Fraction(2), :teaspoons, " salt")
expect reads_as("2 T", Fraction(6), :teaspoons, "")
expect reads_as("2 T-bones", Fraction(2), :count(""), " T-bones")
expect reads_as("4 fl oz cream", Fraction(24), :teaspoons, " cream")
expect reads_as("250g butter", Fraction(250), :grams, " butter")
expect reads_as("1.5 l stock", Fraction(1500), :milliliters, " stock")
expect reads_as("1½ lbs beef", Fraction(24), :ounces, " beef")
expect reads_as("3 cloves garlic", Fraction(3), :count("clove"), " garlic")
expect reads_as("3 cloves", Fraction(3), :count(""), " cloves")
expect reads_as("2 large eggs", Fraction(2), :count(""), " large eggs")
expect reads_as("2 gâteaux", Fraction(2), :count(""), " gâteaux")
expect reads_as("1 cup plus 2 g salt", Fraction(48), :teaspoons, " plus 2 g salt")

test "each unit is the size that a kitchen chart gives" {
  (large, small) = each(
    ("1 teaspoon", "16 pinches"),
    ("1 tablespoon", "3 tsp"),
    ("1 fluid ounce", "2 tbsp"),
    ("1 cup", "8 fl oz"),
    ("1 pint", "2 c"),
    ("1 quart", "2 pt"),
    ("1 gallon", "4 qt"),
    ("1 cl", "10 milliliters"),
    ("1 dl", "100 ml"),
    ("1 litre", "10 dl"),
    ("1 kilogram", "1000 grams"),
    ("1 pound", "16 ounces"),
  )
  expect read_amount(large)?.1 == "" and read_amount(large) == read_amount(small)
}
