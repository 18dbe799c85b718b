import ./helpers { grains, lines_of, plan, small_kitchen, stock }

test "cups and ounces are merged and scaled, less the pantry, and rounded up to packages" {
  var kitchen = small_kitchen()
  _ = plan(edit kitchen, ["2 cups shredded cheddar"], eaters: 6)
  _ = plan(edit kitchen, ["10 oz Cheddar"])
  kitchen.pantry = [stock("1/2 cup cheddar"), stock("1 oz cheddar")]

  [line] = lines_of(kitchen) else panic("expected one line")
  expect line.needed == grains("22 oz") and line.at_home == grains("3 oz")
  expect line.to_buy() == grains("24 oz") and line.cents() == 800
  expect line.left_over() == grains("5 oz")
}

test "a unit that can't be converted gets its own line, which the pantry doesn't cover" {
  var kitchen = small_kitchen()
  _ = plan(edit kitchen, ["4 oz cheddar", "5 slices cheddar"], eaters: 2)
  kitchen.pantry = [stock("2 lb cheddar")]

  [by_weight, slices] = lines_of(kitchen) else panic("expected two lines")
  expect by_weight.to_buy() == 0
  expect slices.loose == grains("3 slices") and slices.picks.is_empty()
}

test "seven sevenths of an onion are one onion" {
  var kitchen = small_kitchen()
  for _ in 0..7 { _ = plan(edit kitchen, ["1 onion"], serves: 7, eaters: 1) }
  expect lines_of(kitchen)[0].to_buy() == grains("1")
}

test "something that's used to taste is bought only if there's none at home" {
  var kitchen = small_kitchen()
  _ = plan(edit kitchen, ["cheddar, to taste"], eaters: 1)
  expect lines_of(kitchen)[0].cents() == 300
  kitchen.pantry = [stock("1 tbsp cheddar")]
  expect lines_of(kitchen)[0].to_buy() == 0
}

test "a staple is never bought, in any unit" {
  var kitchen = small_kitchen()
  _ = plan(edit kitchen, ["2 onions", "3 slices onion", "1 tsp salt"])
  kitchen.staples = ["Onion", "salt"]
  expect lines_of(kitchen).map(line => line.to_buy()) == [0, 0, 0]
}
