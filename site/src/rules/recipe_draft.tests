// Follows pasted lines all the way to the list, in the sample store.
import sim { one_of }
import ./helpers { bought, lines_of, stock }
import ./reading_helpers { Count, Household, expect_covered, left_over, planned, spelled }
import ./units { Unit }

test "amounts in words, or after a lead-in, are bought for twice as many eaters" {
  kitchen = planned(
    [
      "Two 15-ounce cans black beans",
      "half an onion",
      "About 2 lb ground beef",
      "Juice of 2 lemons",
    ],
    eaters: 8,
  )
  expect bought(kitchen) == [
    "black beans: 4 × 15 oz can, $4.36",
    "onions: 1 loose, $0.89",
    "ground beef: 1 × 3 lb pack + 1 × 1 lb pack, $20.98",
    "lemons: 4 loose, $2.76",
  ]
}

test "a number is covered in words or figures, after any lead-in" (
  count: Count,
  size: Count,
  is_half: Bool,
  home: Household,
) {
  half: Text = one_of(["half", "Half a", "half of a", "a half", "one-half", "½ a", "1/2 of a"])
  (words, number) = if is_half { (half, 0.5) } else { (spelled(count), F64(count)) }
  start = "{one_of(["", "About ", "roughly ", "approx. ", "~"])}{words}"
  part = one_of(["Juice", "Zest", "Zest and juice", "the juice and zest", "Finely grated zest"])

  expect_covered(
    one_of(["{start} onion", "onions: {start}", "Optional: {start} large onion"]),
    number,
    :whole,
    "onions",
    home,
  )
  expect_covered("{part} of {start} lemon", number, :whole, "lemons", home)
  expect_covered(
    one_of(["{start} lb of ground beef", "ground beef ({start} lb)"]),
    number,
    :lb,
    "ground beef",
    home,
  )
  ounces = one_of(["{spelled(size)}-ounce", "({spelled(size)} oz)"])
  expect_covered("{start} {ounces} box spaghetti", number * F64(size), :oz, "spaghetti", home)
  expect_covered("1 egg, plus {start} for the glaze", 1.0 + number, :whole, "eggs", home)
}

test "a dozen, and one and a half, come off the pantry" {
  var kitchen = planned([each("1 dozen eggs", "a dozen eggs"), "1 and 1/2 cups rice"])
  kitchen.pantry = [stock("10 eggs"), stock("5 cups rice")]
  expect bought(kitchen) == ["eggs: 1 × carton of 6, $2.19"]
  expect left_over(kitchen) == ["4", "3½ cups"]
}

test "an amount of several words is covered whole, and leaves the name alone" (
  count: Count,
  other: Count,
  home: Household,
) {
  (words, number) = one_of([
    ("{spelled(count)} dozen", 12.0 * F64(count)),
    ("{one_of(["half a dozen", "a half dozen", "a half-dozen", "1/2 dozen"])}", 6.0),
    (
      "{spelled(count)} {one_of(["and 1/2", "and ½", "& 1/2", "and a half", "and one-half"])}",
      F64(count) + 0.5,
    ),
    ("{spelled(count)} and 3/4", F64(count) + 0.75),
    ("{spelled(count)} and a half dozen", 12.0 * F64(count) + 6.0),
    ("{spelled(count)} or {spelled(other)}", F64(max(count, other))),
    ("{spelled(count)} or {spelled(other)} dozen", 12.0 * F64(max(count, other))),
    ("{spelled(count)} to {spelled(count)} and a half", F64(count) + 0.5),
  ])
  expect_covered(one_of(["{words} eggs", "eggs, {words}"]), number, :whole, "eggs", home)
  expect_covered(one_of(["{words} cups rice", "rice ({words} cups)"]), number, :cup, "rice", home)

  (grams, slash) = (28 * count, one_of(["/", " / ", " or "]))
  expect_covered("{grams}g{slash}{count}oz mushrooms", F64(grams), :gram, "mushrooms", home)
  both = "{count} oz.{slash}{grams} g"
  line = one_of(["{other} x {both} boxes mushrooms", "{other} boxes mushrooms ({both})"])
  expect_covered(line, F64(other * count), :oz, "mushrooms", home)
}

test "a comma between adjectives doesn't cut off the ingredient" {
  expect bought(planned([
    "1 cup cooked, shredded chicken",
    "1 cup cooked, diced ham",
    "2 medium, ripe avocados",
  ]))
    == [
      "cooked chicken: 1 cup, no price",
      "cooked ham: 1 cup, no price",
      "avocados: 2 loose, $2.38",
    ]
}

test "a line buys the same with commas between its adjectives as without" (count: Count) {
  adjectives = List.filled_by(count % 3 + 2, _ => one_of([
    "Cooked", "medium", "cold", "fresh", "finely chopped", "thawed", "bone-in", "lean", "raw",
  ]))
  (label, name) = one_of([("", "shrimp"), ("", "salmon"), ("Filling: ", "salmon")])
  ending = one_of(["", ", cut up", ", plus 2 oz", ", plus 2 oz melted, cooled", ", plus 2 oz milk"])
  [with_commas, without] = [", ", " "].map(between => {
    bought(planned(["{label}{count} oz {adjectives.join(between)} {name}{ending}"]))
  }) else panic("expected two lists")

  expect with_commas == without and with_commas[0].contains(name)
}

test "a pound and a half is two packs" {
  line = each("ground beef, a pound and a half", "A pound and a half of ground beef")
  expect bought(planned([line])) == ["ground beef: 2 × 1 lb pack, $11.98"]
}

test "a half is covered on either side of its unit" (count: Count, home: Household) {
  (word, unit, name, per_word) = one_of([
    ("pounds", Unit.lb, "ground beef", 1.0),
    ("cups", Unit.cup, "milk", 1.0),
    ("cans", Unit.can, "chickpeas", 1.0),
    ("dozen", Unit.whole, "eggs", 12.0),
  ])
  amount = "{spelled(count)} {one_of(["{word} and a half", "and a half {word}"])}"
  line = one_of(["{amount} of {name}", "{name}, {amount}", "{name} ({amount})"])
  expect_covered(line, (F64(count) + 0.5) * per_word, unit, name, home)
}

test "a numbered list buys what its lines say" {
  kitchen = planned([
    "1. 2 cups milk",
    "2. 1 lb ground beef",
    "3) 2 eggs",
    "4. 8 oz cheddar",
    "5. 1/2 cup sour cream",
  ])
  expect bought(kitchen) == [
    "milk: 1 × 1 quart carton, $1.79",
    "ground beef: 1 × 1 lb pack, $5.99",
    "eggs: 1 × carton of 6, $2.19",
    "cheddar: 1 × 8 oz block, $2.79",
    "sour cream: 1 × 8 oz tub, $1.59",
  ]
  expect lines_of(kitchen).sum(line => line.cents()) == 1435
}

test "paprika at home meets paprika to taste, unless the week uses it up" {
  var kitchen = planned(["paprika, to taste"])
  kitchen.pantry = [stock("2 oz paprika")]
  expect bought(kitchen) == [] and left_over(kitchen) == ["none", "2 oz"]

  kitchen = planned(["2 tsp paprika", "paprika, to taste"])
  kitchen.pantry = [stock("2 tsp paprika")]
  expect bought(kitchen) == ["paprika: a little, no price"]
}

test "a bag that the recipe empties leaves nothing to dust with" {
  expect bought(planned(["4 lb sugar"])) == ["sugar: 1 × 4 lb bag, $3.79"]
  var kitchen = planned(["4 lb sugar", "sugar, for dusting"])
  expect bought(kitchen) == ["sugar: 2 × 4 lb bag, $7.58"]
  kitchen.pantry = [stock("1 cup sugar")]
  expect bought(kitchen) == ["sugar: 1 × 4 lb bag, $3.79"]
}

test "minced beef isn't sliced beef" {
  expect bought(planned([
    "1 lb minced beef",
    "8 oz sliced beef",
    "2 shallots, minced",
    "2 tsp minced garlic",
  ]))
    == [
      "minced beef: 1 lb, no price",
      "beef: 8 oz, no price",
      "shallots: 2, no price",
      "garlic: 1 head, $0.69",
    ]
}
