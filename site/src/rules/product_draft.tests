import ./helpers { lines_of, plan, small_kitchen }

test "a renamed product still matches the recipes that use its old name" {
  var kitchen = small_kitchen()
  _ = plan(edit kitchen, ["1 onion"])
  renamed = Product { ..kitchen.products[0], name: "brown onions" }
  save_product(edit kitchen, "onions", renamed)
  expect lines_of(kitchen)[0].name == "brown onions" and lines_of(kitchen)[0].cents() == 100
}

test "one name can't mean two products" {
  var kitchen = small_kitchen()
  expect save_product(edit kitchen, none, Product {
    name: "shallots",
    other_names: ["Onion"],
  }) fails Mistake { message: "“Onion” already means onions." }
}

test "a conversion can't contradict the units, or have only one side" {
  draft = ProductDraft {
    name: "rice",
    equivalents: each("1 cup = 3 tbsp", "1 cup", "1 cup = lots"),
  }

  expect draft.to_product() fails Mistake { .. }
}

fn time_of(keeps_for: Str) -> Int? {
  ProductDraft { name: "rice", keeps_for }.to_product().keeps_for
}

test "a product keeps for 1 to 52 whole weeks, or always" {
  for weeks in 1..=52 {
    expect time_of("{weeks}") == weeks and time_of(" {weeks} ") == weeks
  }

  expect time_of("") is none and time_of("  ") is none
}

test "any other time is refused" {
  typed = each("0", "53", "1.5", "1/2", "-1", "+2", "1e1", "1 2", "2 days", "two", "9".repeat(30))
  expect time_of(typed) fails Mistake { .. }
}
