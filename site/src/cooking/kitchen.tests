import ../helpers/plans { list, plan_of }

test "an amount isn't mistaken for a part of the name" {
  (step, listed) = each(
    ("[a heaping tablespoon of sugar]", "sugar: 2 heaping tablespoons"),
    ("[1 cup flour] [another cup of flour]", "flour: 4 cups"),
    ("[1 egg] [another egg]", "egg: 4"),
    ("[an extra large egg]", "extra large egg: 2"),
    ("[1 egg] [an additional 2 eggs]", "egg: 6"),
    ("[1 lemon] [juice of 1/2 a lemon]", "lemon: 3"),
    ("[grated zest of 1 lemon]", "lemon: 2"),
    ("[1\u{2009}½ cups flour]", "flour: 3 cups"),
  )
  expect list(plan_of([step], 2)) == [listed]
}

test "triple sec is listed, and a temperature isn't" {
  expect list(plan_of(["Add [triple sec], and bake at [350°F, fixed]."])) == ["triple sec: "]
}

test "divided butter is listed once, among other notes too" {
  notes = each(", divided use", " (melted, divided)", "; divided")
  plan = plan_of(["Melt [1 cup butter{notes}].", "[1/2 cup butter] [1/2 cup butter]"])
  expect list(plan) == ["butter: 1 cup"] and plan.problems.is_empty()
}
