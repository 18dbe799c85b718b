import ./amount_reading { read_amount }
import ./helpers { grains, lines_of, package, plan, small_kitchen, stock }
import ./line_text { purchase_text }
import ./units { People }

test "cups and ounces are merged and scaled, less the pantry, and rounded up to packages" {
  var kitchen = small_kitchen()
  _ = plan(edit kitchen, ["2 cups shredded cheddar"], eaters: 6)
  _ = plan(edit kitchen, ["10 oz Cheddar"])
  kitchen.pantry = [stock("1/2 cup cheddar"), stock("1 oz cheddar")]

  [line] = lines_of(kitchen) else panic("expected one line")
  expect line.needed == grains("22 oz") and line.at_home == grains("3 oz")
  expect line.to_buy() == grains("24 oz") and line.cents() == 800
  expect line.left_over() == grains("5 oz")
}

test "a unit that can't be converted gets its own line, which the pantry doesn't cover" {
  var kitchen = small_kitchen()
  _ = plan(edit kitchen, ["4 oz cheddar", "5 slices cheddar"], eaters: 2)
  kitchen.pantry = [stock("2 lb cheddar")]

  [by_weight, slices] = lines_of(kitchen) else panic("expected two lines")
  expect by_weight.to_buy() == 0
  expect slices.loose == grains("3 slices") and slices.picks.is_empty()
}

test "seven sevenths of an onion are one onion" {
  var kitchen = small_kitchen()
  for _ in 0..7 { _ = plan(edit kitchen, ["1 onion"], serves: 7, eaters: 1) }
  expect lines_of(kitchen)[0].to_buy() == grains("1")
  expect lines_of(kitchen)[0].left_over() == 0
}

// The sugar is added up in cups, so a weight seldom comes to a whole number of grains.
fn sugar_kitchen(cup_weighs: Str, bag_weighs: Str) -> Kitchen {
  var kitchen = Kitchen()
  kitchen.products.push(Product {
    name: "sugar",
    equivalents: [read_amount("1 cup"), read_amount(cup_weighs)],
    packages: [package(bag_weighs, "bag", 379)],
  })

  kitchen
}

test "eight pounds are two bags of four" {
  var kitchen = sugar_kitchen("7 oz", "4 lb")
  _ = plan(edit kitchen, ["8 lb sugar"])
  expect purchase_text(lines_of(kitchen)[0]) == "2 × 4 lb bag"
}

test "two half pounds at home are a pound" {
  var kitchen = sugar_kitchen("7 oz", "4 lb")
  _ = plan(edit kitchen, ["1 lb sugar"])
  kitchen.pantry = [stock("8 oz sugar"), stock("8 oz sugar")]
  expect lines_of(kitchen)[0].to_buy() == 0
}

// With thousands, the recipe would ask for over a ton, which the reader refuses.
type Jars = List<u8> where it.size <= 20

test "whatever a cup weighs, an exact fit buys no spare bag, and a gram more buys one" (
  cup: u8,
  bags: u8,
  at_home: Jars,
  is_gram_over: Bool,
) {
  var kitchen = sugar_kitchen("{Int(cup) + 1} g", "500 g")
  jars = [1] + at_home.map(grams => Int(grams) + 1)
  kitchen.pantry = jars.map(grams => stock("{grams} g sugar"))
  wanted = jars.sum() + Int(bags) * 500 + Int(is_gram_over)
  _ = plan(edit kitchen, ["{wanted} g sugar"])

  line = lines_of(kitchen)[0]
  if wanted * grains("1 cup") > (Int(cup) + 1) * grains("1000 liters") {
    // That's too much to convert, so it's all listed by weight.
    expect line.loose >= grains("{wanted} g")
  } else {
    expect line.picks.sum(pick => pick.count) == Int(bags) + Int(is_gram_over)
  }
}

test "a staple is never bought, in any unit" {
  var kitchen = small_kitchen()
  _ = plan(edit kitchen, ["2 onions", "3 slices onion", "1 tsp salt"])
  kitchen.staples = ["Onion", "salt"]
  expect lines_of(kitchen).map(line => line.to_buy()) == [0, 0, 0]
}

test "an amount with no package is never printed as less than is needed" (
  count: u8,
  serves: People,
  eaters: People,
) {
  var kitchen = small_kitchen()
  _ = plan(
    edit kitchen,
    ["{Int(count) + 1} {each("tsp", "tbsp", "oz", "g", "ml", "")} leeks"],
    serves,
    eaters,
  )
  line = lines_of(kitchen)[0]
  expect grains(purchase_text(line)) >= line.needed
}

table CheeseUnit | words: Str    | ounces: F64 {
  weighed        | "oz"          | 1.0
  cups           | "cups grated" | 4.0
  spoons         | "tbsp"        | 0.25
  grams          | "g"           | 0.035274
}

data CheeseDinner { count: u8, unit: CheeseUnit, serves: People, eaters: People, is_removed: Bool }

// This does the sums in ounces, and shares no conversion or scaling with the code.
test "any week's cheese is covered, with less than a block to spare" (
  dinners: List<CheeseDinner>,
  at_home: u8,
) {
  var kitchen = small_kitchen(), short = -F64(at_home) - 1.0
  kitchen.pantry = [stock("{Int(at_home) + 1} oz cheddar")]
  for dinner in dinners {
    count = Int(dinner.count) + 1
    id = plan(edit kitchen, ["{count} {dinner.unit.words} cheddar"], dinner.serves, dinner.eaters)
    if dinner.is_removed {
      kitchen.remove_dinner(id)
    } else {
      short += F64(count) * dinner.unit.ounces * F64(dinner.eaters) / F64(dinner.serves)
    }
  }

  [line] = lines_of(kitchen) else panic("expected one line")
  ounces =
    F64(line.picks.sum(pick => pick.count * (if pick.offer.package.cents == 300 { 8 } else { 16 })))

  // The gram above is given to five figures.
  slack = 0.001 + short.abs() / 100_000.0
  expect short - slack <= ounces <= max(short, 0.0) + 8.0 + slack
}

test "a weight with no package is rounded up to a quarter pound, unless it's in whole eighths" {
  (wanted, listed) = each((41, 44), (42, 42), (43, 44), (44, 44))
  var kitchen = small_kitchen()
  _ = plan(edit kitchen, ["{wanted} oz lentils"])
  expect lines_of(kitchen)[0].loose == grains("{listed} oz")
}
