fn teaspoons(top: Int, bottom: Int = 1) -> Amount {
  Amount { size: Fraction(top, bottom), family: :teaspoons }
}

fn things(top: Int, bottom: Int = 1) -> Amount {
  Amount { size: Fraction(top, bottom), family: :count("") }
}

fn asks(text: Str, request: Request, name: Str) -> Bool { read_request(text) == (request, name) }

test "amounts can be figures or words" {
  expect asks("2 tbsp. of oil", :measured(teaspoons(6)), "oil")
  expect asks("half a cup of milk", :measured(teaspoons(24)), "milk")
  expect asks("a pinch of salt", :measured(teaspoons(1, 16)), "salt")
  expect asks("an egg", :measured(things(1)), "egg")
  expect asks("half an onion", :measured(things(1, 2)), "onion")
}

test "“the” turns an amount into a portion" {
  expect asks("Half the butter", :portion(:share(Fraction(1, 2))), "butter")
  expect asks("2/3 of the dough", :portion(:share(Fraction(2, 3))), "dough")
  expect asks("the other half of the dough", :portion(:share(Fraction(1, 2))), "dough")
  expect asks("all of the sauce", :portion(:share(Fraction(1))), "sauce")
  expect asks("the remaining sauce", :portion(:share_of_rest(Fraction(1))), "sauce")
  expect asks("a third of the rest of the jam", :portion(:share_of_rest(Fraction(1, 3))), "jam")
  expect asks("1/2 cup of the sauce", :portion(:amount(teaspoons(24))), "sauce")
  expect asks("the remaining 2 tbsp butter", :portion(:amount(teaspoons(6))), "butter")
  expect asks("2 of the eggs", :portion(:amount(things(2))), "eggs")
  expect asks("the onions", :mentioned, "onions")
}

test "a name that only looks like an amount stays a name" {
  name = each(
    "half-and-half",
    "half and half",
    "all purpose flour",
    "00 flour",
    "2% milk",
    "a little oil",
    "five spice powder",
    "110°F water",
    "9-inch crust",
    "ten minutes",
    "half an hour",
    "thyme",
  )
  expect asks(name, :unmeasured, name)
}
