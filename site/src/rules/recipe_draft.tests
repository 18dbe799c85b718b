// Follows pasted lines all the way to the list, in the sample store.
import sim { one_of }
import ./helpers { bought, lines_of, stock }
import ./lines { Line }
import ./reading_helpers { Count, Household, expect_covered, left_over, planned, spelled, store }
import ./units { Unit }

test "amounts in words, or after a lead-in, are bought for twice as many eaters" {
  kitchen = planned(
    [
      "Two 15-ounce cans black beans",
      "half an onion",
      "About 2 lb ground beef",
      "Juice of 2 lemons",
    ],
    eaters: 8,
  )
  expect bought(kitchen) == [
    "black beans: 4 × 15 oz can, $4.36",
    "onions: 1 loose, $0.89",
    "ground beef: 1 × 3 lb pack + 1 × 1 lb pack, $20.98",
    "lemons: 4 loose, $2.76",
  ]
}

test "a number is covered in words or figures, after any lead-in" (
  count: Count,
  size: Count,
  is_half: Bool,
  home: Household,
) {
  half: Text = one_of(["half", "Half a", "half of a", "a half", "one-half", "½ a", "1/2 of a"])
  (words, number) = if is_half { (half, 0.5) } else { (spelled(count), F64(count)) }
  start = "{one_of(["", "About ", "roughly ", "approx. ", "~"])}{words}"
  part = one_of(["Juice", "Zest", "Zest and juice", "the juice and zest", "Finely grated zest"])

  expect_covered(
    one_of(["{start} onion", "onions: {start}", "Optional: {start} large onion"]),
    number,
    :whole,
    "onions",
    home,
  )
  expect_covered("{part} of {start} lemon", number, :whole, "lemons", home)
  expect_covered(
    one_of(["{start} lb of ground beef", "ground beef ({start} lb)"]),
    number,
    :lb,
    "ground beef",
    home,
  )
  ounces = one_of(["{spelled(size)}-ounce", "({spelled(size)} oz)"])
  expect_covered("{start} {ounces} box spaghetti", number * F64(size), :oz, "spaghetti", home)
  expect_covered("1 egg, plus {start} for the glaze", 1.0 + number, :whole, "eggs", home)
}

test "a dozen, and one and a half, come off the pantry" {
  var kitchen = planned([each("1 dozen eggs", "a dozen eggs"), "1 and 1/2 cups rice"])
  kitchen.pantry = [stock("10 eggs"), stock("5 cups rice")]
  expect bought(kitchen) == ["eggs: 1 × carton of 6, $2.19"]
  expect left_over(kitchen) == ["4", "3½ cups"]
}

test "an amount of several words is covered whole, and leaves the name alone" (
  count: Count,
  other: Count,
  home: Household,
) {
  (words, number) = one_of([
    ("{spelled(count)} dozen", 12.0 * F64(count)),
    ("{one_of(["half a dozen", "a half dozen", "a half-dozen", "1/2 dozen"])}", 6.0),
    (
      "{spelled(count)} {one_of(["and 1/2", "and ½", "& 1/2", "and a half", "and one-half"])}",
      F64(count) + 0.5,
    ),
    ("{spelled(count)} and 3/4", F64(count) + 0.75),
    ("{spelled(count)} and a half dozen", 12.0 * F64(count) + 6.0),
    ("{spelled(count)} or {spelled(other)}", F64(max(count, other))),
    ("{spelled(count)} or {spelled(other)} dozen", 12.0 * F64(max(count, other))),
    ("{spelled(count)} to {spelled(count)} and a half", F64(count) + 0.5),
  ])
  expect_covered(one_of(["{words} eggs", "eggs, {words}"]), number, :whole, "eggs", home)
  expect_covered(one_of(["{words} cups rice", "rice ({words} cups)"]), number, :cup, "rice", home)

  (grams, slash) = (28 * count, one_of(["/", " / ", " or "]))
  expect_covered("{grams}g{slash}{count}oz mushrooms", F64(grams), :gram, "mushrooms", home)
  both = "{count} oz.{slash}{grams} g"
  line = one_of(["{other} x {both} boxes mushrooms", "{other} boxes mushrooms ({both})"])
  expect_covered(line, F64(other * count), :oz, "mushrooms", home)
}

test "a comma between adjectives doesn't cut off the ingredient" {
  expect bought(planned([
    "1 cup cooked, shredded chicken",
    "1 cup cooked, diced ham",
    "2 medium, ripe avocados",
  ]))
    == [
      "cooked chicken: 1 cup, no price",
      "cooked ham: 1 cup, no price",
      "avocados: 2 loose, $2.38",
    ]
}

test "a line buys the same with commas between its adjectives as without" (count: Count) {
  adjectives = List.filled_by(count % 3 + 2, _ => one_of([
    "Cooked", "medium", "cold", "fresh", "finely chopped", "thawed", "bone-in", "lean", "raw",
  ]))
  (label, name) = one_of([("", "shrimp"), ("", "salmon"), ("Filling: ", "salmon")])
  ending = one_of(["", ", cut up", ", plus 2 oz", ", plus 2 oz melted, cooled", ", plus 2 oz milk"])
  [with_commas, without] = [", ", " "].map(between => {
    bought(planned(["{label}{count} oz {adjectives.join(between)} {name}{ending}"]))
  }) else panic("expected two lists")

  expect with_commas == without and with_commas[0].contains(name)
}

test "a pound and a half is two packs" {
  line = each("ground beef, a pound and a half", "A pound and a half of ground beef")
  expect bought(planned([line])) == ["ground beef: 2 × 1 lb pack, $11.98"]
}

test "a half is covered on either side of its unit" (count: Count, home: Household) {
  (word, unit, name, per_word) = one_of([
    ("pounds", Unit.lb, "ground beef", 1.0),
    ("cups", Unit.cup, "milk", 1.0),
    ("cans", Unit.can, "chickpeas", 1.0),
    ("dozen", Unit.whole, "eggs", 12.0),
  ])
  amount = "{spelled(count)} {one_of(["{word} and a half", "and a half {word}"])}"
  line = one_of(["{amount} of {name}", "{name}, {amount}", "{name} ({amount})"])
  expect_covered(line, (F64(count) + 0.5) * per_word, unit, name, home)
}

test "a can of tomatoes isn't seven fresh ones" {
  expect bought(planned(["1 (28 oz) can peeled tomatoes"])) == ["canned tomatoes: 1¾ lb, no price"]
}

test "nothing fresh or frozen is bought for a can, but a bag of it is" (pick: u8, count: Count) {
  product = store[pick % store.size]
  (container, is_can) = one_of([("cans", true), ("tins", true), ("bags", false)])
  line = one_of([
    "{count} (15 oz) {container} {product.name}",
    "{count} x 400g {container} of {product.name}, drained",
    "{count} oz {container} {product.name}",
    "{count} {container} {product.name} (15 oz)",
    "{product.name}, {count} 15-oz {container}",
  ])
  is_other_food = is_can and product.aisle is :produce | :meat | :frozen
  expect (line, lines_of(planned([line]))[0].name)
    == (line, "{if is_other_food { "canned " } else { "" }}{product.name}")
}

test "finely diced tomatoes are the store's can of them, if the line says can" {
  line = each("1 (14.5 oz) can finely diced tomatoes", "1 can peeled diced tomatoes")
  expect bought(planned([line])) == ["diced tomatoes: 1 × 14½ oz can, $1.19"]
}

fn is_fresh_or_frozen(line: Line) -> Bool { line.aisle is :produce | :meat | :frozen }

test "nothing fresh or frozen meets a can of a stated size, wherever the line says can" (pick: u8) {
  product = store[pick % store.size]
  for _ in 0..5 {
    food = "{one_of(["", "", "finely diced "])}{one_of([product.name] + product.other_names)}"
    size = one_of(["15 oz", "14.5-ounce", "400g", "400 g/14 oz", "2 cups", "about 12 fl. oz."])
    can = one_of(["can", "cans", "Can", "tin", "large cans", "can, drained", "can with juices"])
    count = one_of(["1", "2", "one", "a"])
    remark = one_of([
      "{can}", "{count} {can}", "from {count} {can}", "in {count} {can}", "{count} {size} {can}",
      "drained from the {can}", "canned", "Tinned", "canned and drained", "rinsed, canned",
    ])
    line = one_of([
      "{count} ({size} {can}) {food}",
      "{count} [{size} BPA-free {can}] {food}",
      "{count} ({size}-{can}) {food}",
      "{count} ({size} {can}) {food}, or 7 fresh",
      "{count} ({can} of {size}) {food}",
      "{count} {food} ({size} {can})",
      "{count} {food} ({size} per {can})",
      "{count} can {food}, {size}",
      "{count} can {food} ({size})",
      "{size} ({remark}) {food}",
      "{size} {food} ({remark})",
      "{size} {food}, {remark}",
      "{size}/1 can {food}",
      "{food} ({size} {can})",
      "{food} ({remark}), {size}",
      "{food}, {size}, {remark}",
      "{food}: {size} canned",
      "From a can: {size} {food}",
    ])
    written = "{one_of(["", "", "3. ", "Sauce: "])}{line}"
    expect (written, lines_of(planned([written])).any(is_fresh_or_frozen)) == (written, false)
  }
}

test "a can after a plus is never added to fresh food, but is to another can" (pick: u8) {
  product = store[pick % store.size]
  can = one_of(["1 (8 oz) can", "1 (8 oz can)", "an 8 oz can", "8 oz canned", "1 tin (8 oz)"])
  more = one_of([", plus {can}", " + {can}"])
  for line in lines_of(planned(["4 oz {product.name}{more}"])).filter(is_fresh_or_frozen) {
    expect (more, line.needed) == (more, lines_of(planned(["4 oz {product.name}"]))[0].needed)
  }

  // Without the word "can", it's taken for another ingredient, and gets a warning.
  if can == "8 oz canned" { return }
  expect bought(planned(["1 (4 oz can) {product.name}{more}"]))
    == bought(planned(["12 oz can {product.name}"]))
}

test "a remark that only mentions a can leaves the food as it is" (pick: u8) {
  name = store[pick % store.size].name
  remark = one_of([
    "fresh or canned",
    "canned or fresh",
    "fresh, canned, or frozen",
    "not canned",
    "not from a can",
    "or a 14 oz can",
    "canned will do",
    "a 14 oz can is fine",
    "can be frozen",
    "ripe if you can",
    "you can use less",
    "for the tin",
    "to fill a 9-inch tin",
    "cane",
    "in a 9-inch tin",
  ])
  line = one_of(["8 oz {name}, {remark}", "8 oz {name} ({remark})"])
  expect (line, bought(planned([line]))) == (line, bought(planned(["8 oz {name}"])))
}

expect bought(planned(["4 tomatoes, or 1 (14 oz can)"])) == ["tomatoes: 4 loose, $2.36"]

test "a numbered list buys what its lines say" {
  kitchen = planned([
    "1. 2 cups milk",
    "2. 1 lb ground beef",
    "3) 2 eggs",
    "4. 8 oz cheddar",
    "5. 1/2 cup sour cream",
  ])
  expect bought(kitchen) == [
    "milk: 1 × 1 quart carton, $1.79",
    "ground beef: 1 × 1 lb pack, $5.99",
    "eggs: 1 × carton of 6, $2.19",
    "cheddar: 1 × 8 oz block, $2.79",
    "sour cream: 1 × 8 oz tub, $1.59",
  ]
  expect lines_of(kitchen).sum(line => line.cents()) == 1435
}

test "paprika at home meets paprika to taste, unless the week uses it up" {
  var kitchen = planned(["paprika, to taste"])
  kitchen.pantry = [stock("2 oz paprika")]
  expect bought(kitchen) == [] and left_over(kitchen) == ["none", "2 oz"]

  kitchen = planned(["2 tsp paprika", "paprika, to taste"])
  kitchen.pantry = [stock("2 tsp paprika")]
  expect bought(kitchen) == ["paprika: a little, no price"]
}

test "a bag that the recipe empties leaves nothing to dust with" {
  expect bought(planned(["4 lb sugar"])) == ["sugar: 1 × 4 lb bag, $3.79"]
  var kitchen = planned(["4 lb sugar", "sugar, for dusting"])
  expect bought(kitchen) == ["sugar: 2 × 4 lb bag, $7.58"]
  kitchen.pantry = [stock("1 cup sugar")]
  expect bought(kitchen) == ["sugar: 1 × 4 lb bag, $3.79"]
}

test "minced beef isn't sliced beef" {
  expect bought(planned([
    "1 lb minced beef",
    "8 oz sliced beef",
    "2 shallots, minced",
    "2 tsp minced garlic",
  ]))
    == [
      "minced beef: 1 lb, no price",
      "beef: 8 oz, no price",
      "shallots: 2, no price",
      "garlic: 1 head, $0.69",
    ]
}

test "a rib eye isn't a stalk, but a rib of celery is" {
  kitchen = planned(["2 rib eye steaks", "1 rib roast", "2 ribs celery"])
  expect bought(kitchen)
    == ["rib eye steaks: 2, no price", "rib roast: 1, no price", "celery: 1 bunch, $1.99"]
  expect left_over(kitchen) == ["none", "none", "6 stalks"]
}

test "a rib is a stalk of celery in any form, and part of any other name" (
  count: Count,
  home: Household,
) {
  (number, ribs) = (spelled(count), one_of(["rib", "ribs", "Ribs"]))
  celery = one_of([
    "{number} {ribs} celery",
    "{number} large {ribs} of chopped celery, leaves and all",
    "{number} {ribs} (washed) celery",
    "For the stock: {number} {ribs} celery",
    "celery{one_of([",", ":"])} {number} {ribs}",
    "celery ({number} {ribs}), sliced",
    "{number} celery {ribs}",
    "1/2 {ribs} celery, plus {2 * count - 1}/2 {ribs} for the top",
  ])
  expect_covered(celery, F64(count), :stalk, "celery", home)

  name = one_of([
    "{ribs}",
    "{ribs} eye steaks",
    "{ribs}-eye steaks",
    "{ribs} of beef",
    "short {ribs}",
    "{ribs} chops with celery",
  ])
  (line, listed): (Text, Text) = one_of([
    ("{number} {name}", name),
    ("{number} large {name}, with celery", name),
    ("Main: {number} {name} (not celery)", name),
    ("{name}, {count}", name),
    ("lamb, {count} {ribs}", "lamb {ribs}"),
  ])
  expect (line, bought(planned([line]))) == (line, ["{listed}: {count}, no price"])
}
