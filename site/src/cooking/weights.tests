fn weight_of(name: Str) -> Fraction? {
  substance_of(Subject { kind: :ingredient, key: nouns.key(name) }).grams_per_cup
}

test "the table has each weight, whatever the capitals and plurals" {
  (grams, names) = each(
    (120, "flour,All-Purpose Flour,plain flour,bread flours,powdered sugar,icing sugar"),
    (200, "Sugar,granulated sugar,caster sugar"),
    (210, "brown sugar,packed brown sugar"),
    (227, "BUTTER,salted butter,unsalted butter"),
    (85, "cocoa powder"),
    (90, "rolled oats,rolled oat"),
    (170, "chocolate chips,Chocolate Chip"),
    (340, "honey"),
  )
  for name in names.split(',') { expect weight_of(name) == Fraction(grams) }
}

expect weight_of(each("almond flour", "peanut butter", "sugar snaps", "oats", "")) is none
