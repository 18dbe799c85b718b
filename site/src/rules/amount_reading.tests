import sim { one_of }
import ./helpers { bought, stock }
import ./reading_helpers { Count, Household, expect_covered, left_over, planned, spelled }

fn of(top: Int, bottom: Int, unit: Unit) -> Amount {
  Amount { grains: top * unit.grains / bottom, unit }
}

test "one and a half cups, however it's written" {
  written =
    each("1 1/2 cups", "1½ cups", "1 ½ Cups", "1.5 c.", "3/2 cup", "1-1/2 cups", " 1.50cups ")
  expect read_amount(written) == of(3, 2, :cup)
}

test "units are known by their usual names" {
  expect read_amount("400g") == of(400, 1, :gram)
  expect read_amount("8 fl. oz.") == of(8, 1, :fl_oz)
  expect read_amount("14.5-ounce") == of(29, 2, :oz)
  expect read_amount("2 T") == of(2, 1, :tbsp)
  expect read_amount("2 t") == of(2, 1, :tsp)
  expect read_amount("3") == of(3, 1, :whole)
}

test "units agree with each other" {
  expect read_amount("3 tsp").grains == read_amount("1 tbsp").grains
  expect read_amount("16 tbsp").grains == read_amount("8 fl oz").grains
  expect read_amount("1/3 cup").grains * 6 == read_amount("1 pint").grains
  expect read_amount("4 quarts").grains == read_amount("16 cups").grains
  expect read_amount("1 gallon").grains == read_amount("128 fl oz").grains
  expect read_amount("16 oz").grains == read_amount("1 lb").grains
  expect read_amount("453 g").grains < read_amount("1 lb").grains < read_amount(".454 kg").grains
  expect read_amount("236 ml").grains < read_amount("1 cup").grains < read_amount(".237 l").grains
}

test "a range counts as its larger end" {
  expect read_amount(each("2-3 lb", "2 to 3 lb", "2 – 3 lb", "1 1/2-3 lb")) == of(3, 1, :lb)
}

test "a number in the name stays in the name" {
  expect read_leading_amount("1 cup 2% milk") == some((of(1, 1, :cup), "2% milk"))
  expect read_leading_amount("8 6-inch tortillas") == some((of(8, 1, :whole), "6-inch tortillas"))
  expect read_leading_amount("2% milk") is none
}

test "a doubtful number is refused, and not guessed at" {
  written = each("0 cups", "1/0 cup", "-2 cups", "1,5 kg", "1.2.3 oz", "99999999999 g", "2-14 oz")
  expect read_amount(written) fails ReadError.bad_number
}

expect read_amount("5000 gallons") fails ReadError.too_large
expect read_amount("2 handfuls") fails ReadError.no_amount
expect read_amount("") fails ReadError.no_amount

test "no run of numbers and signs makes it panic" (picks: List<u8>) {
  pieces = ["999999", "1", "0", "/", ".", " ", "-", "½", "to ", "gal", "é", "%", "999998/999999"]
  _ = read_leading_amount(picks.map(pick => pieces[pick % pieces.size]).join("")) catch _ { none }
}

test "amounts in words, or after a lead-in, are bought for twice as many eaters" {
  kitchen = planned(
    [
      "Two 15-ounce cans black beans",
      "half an onion",
      "About 2 lb ground beef",
      "Juice of 2 lemons",
    ],
    eaters: 8,
  )
  expect bought(kitchen) == [
    "black beans: 4 × 15 oz can, $4.36",
    "onions: 1 loose, $0.89",
    "ground beef: 1 × 3 lb pack + 1 × 1 lb pack, $20.98",
    "lemons: 4 loose, $2.76",
  ]
}

test "a number is covered in words or figures, after any lead-in" (
  count: Count,
  size: Count,
  is_half: Bool,
  home: Household,
) {
  half: Text = one_of(["half", "Half a", "half of a", "a half", "one-half", "½ a", "1/2 of a"])
  (words, number) = if is_half { (half, 0.5) } else { (spelled(count), F64(count)) }
  start = "{one_of(["", "About ", "roughly ", "approx. ", "~"])}{words}"
  part = one_of(["Juice", "Zest", "Zest and juice", "the juice and zest", "Finely grated zest"])

  expect_covered(
    one_of(["{start} onion", "onions: {start}", "Optional: {start} large onion"]),
    number,
    :whole,
    "onions",
    home,
  )
  expect_covered("{part} of {start} lemon", number, :whole, "lemons", home)
  expect_covered(
    one_of(["{start} lb of ground beef", "ground beef ({start} lb)"]),
    number,
    :lb,
    "ground beef",
    home,
  )
  ounces = one_of(["{spelled(size)}-ounce", "({spelled(size)} oz)"])
  expect_covered("{start} {ounces} box spaghetti", number * F64(size), :oz, "spaghetti", home)
  expect_covered("1 egg, plus {start} for the glaze", 1.0 + number, :whole, "eggs", home)
}

test "a dozen, and one and a half, come off the pantry" {
  var kitchen = planned([each("1 dozen eggs", "a dozen eggs"), "1 and 1/2 cups rice"])
  kitchen.pantry = [stock("10 eggs"), stock("5 cups rice")]
  expect bought(kitchen) == ["eggs: 1 × carton of 6, $2.19"]
  expect left_over(kitchen) == ["4", "3½ cups"]
}

test "an amount of several words is covered whole, and leaves the name alone" (
  count: Count,
  other: Count,
  home: Household,
) {
  (words, number) = one_of([
    ("{spelled(count)} dozen", 12.0 * F64(count)),
    ("{one_of(["half a dozen", "a half dozen", "a half-dozen", "1/2 dozen"])}", 6.0),
    (
      "{spelled(count)} {one_of(["and 1/2", "and ½", "& 1/2", "and a half", "and one-half"])}",
      F64(count) + 0.5,
    ),
    ("{spelled(count)} and 3/4", F64(count) + 0.75),
    ("{spelled(count)} and a half dozen", 12.0 * F64(count) + 6.0),
    ("{spelled(count)} or {spelled(other)}", F64(max(count, other))),
    ("{spelled(count)} or {spelled(other)} dozen", 12.0 * F64(max(count, other))),
    ("{spelled(count)} to {spelled(count)} and a half", F64(count) + 0.5),
  ])
  expect_covered(one_of(["{words} eggs", "eggs, {words}"]), number, :whole, "eggs", home)
  expect_covered(one_of(["{words} cups rice", "rice ({words} cups)"]), number, :cup, "rice", home)

  (grams, slash) = (28 * count, one_of(["/", " / ", " or "]))
  expect_covered("{grams}g{slash}{count}oz mushrooms", F64(grams), :gram, "mushrooms", home)
  both = "{count} oz.{slash}{grams} g"
  line = one_of(["{other} x {both} boxes mushrooms", "{other} boxes mushrooms ({both})"])
  expect_covered(line, F64(other * count), :oz, "mushrooms", home)
}

test "a pound and a half is two packs" {
  line = each("ground beef, a pound and a half", "A pound and a half of ground beef")
  expect bought(planned([line])) == ["ground beef: 2 × 1 lb pack, $11.98"]
}

test "a half is covered on either side of its unit" (count: Count, home: Household) {
  (word, unit, name, per_word) = one_of([
    ("pounds", Unit.lb, "ground beef", 1.0),
    ("cups", Unit.cup, "milk", 1.0),
    ("cans", Unit.can, "chickpeas", 1.0),
    ("dozen", Unit.whole, "eggs", 12.0),
  ])
  amount = "{spelled(count)} {one_of(["{word} and a half", "and a half {word}"])}"
  line = one_of(["{amount} of {name}", "{name}, {amount}", "{name} ({amount})"])
  expect_covered(line, (F64(count) + 0.5) * per_word, unit, name, home)
}
