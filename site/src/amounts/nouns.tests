test "nouns change both ways" {
  (one, many) = each(
    ("large egg", "large eggs"),
    ("cherry", "cherries"),
    ("turkey", "turkeys"),
    ("peach", "peaches"),
    ("bay leaf", "bay leaves"),
    ("Tomato", "Tomatoes"),
    ("cookie", "cookies"),
    ("rack of lamb", "racks of lamb"),
    ("shrimp", "shrimp"),
    ("lemon (unwaxed)", "lemons (unwaxed)"),
    ("jalapeño", "jalapeños"),
  )
  expect inflect(one, is_plural: true) == many and inflect(many, is_plural: true) == many
  expect inflect(many, is_plural: false) == one and inflect(one, is_plural: false) == one
}

expect key("Large  Eggs") == key("large egg")
expect key("asparagus") == "asparagus"
expect key("brown sugar") != key("sugar")
