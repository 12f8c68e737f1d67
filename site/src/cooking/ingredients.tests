fn used(key: Str, top: Int, bottom: Int, family: Family = :teaspoons) -> Use {
  Use { key, name: key, amount: Amount { size: Fraction(top, bottom), family } }
}

test "uses are added exactly, family by family, in the order they first appear" {
  list = gather([
    used("sugar", 1, 3),
    used("salt", 1, 8),
    used("sugar", 50, 1, :grams),
    used("sugar", 1, 7),
    Use { key: "salt", name: "salt", amount: none },
  ])
  expect list.map(line => (line.key, line.uses.size)) == [("sugar", 3), ("salt", 2)]
  expect list[0].totals == [
    Amount { size: Fraction(10, 21), family: :teaspoons },
    Amount { size: Fraction(50), family: :grams },
  ]
  expect list[1].totals == [Amount { size: Fraction(1, 8), family: :teaspoons }]
}

expect gather([]).is_empty()
