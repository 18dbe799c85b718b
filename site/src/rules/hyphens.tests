// What a hyphen between two numbers means.
import sim { one_of }
import test_tabs
import ../page_helpers { groceries, open, plan_recipe, sample_store, total }
import ./amount_reading { ReadError, read_amount }
import ./helpers { bought }
import ./reading_helpers {
  Count, Household, expect_covered, is_flagged, parts, planned, readings, summary,
}

test "two numbers with a hyphen are a range only if the second is larger" {
  expect summary("8-6 oz salmon fillets") == "48 oz · salmon"
  expect summary("4-4 oz chicken thighs") == "16 oz · chicken thighs"
  expect summary("3-2 onions") == "3 · onions (check)"
  expect summary("14-14 oz cans black beans") == "14 oz · black beans (check)"
  expect summary("8-10 oz salmon fillets") == "10 oz · salmon"
  expect summary("1-1/2 cups rice") == "1½ cups · rice"
}

expect summary("8-6.5 oz salmon fillets") == "52 oz · salmon"

expect summary("2-1 1/2 lb chicken thighs") == "3 lb · chicken thighs"

test "a hyphen that doesn't rise is a count and a size, or gets a warning, wherever it stands" (
  seed: u8,
) {
  for _ in 0..10 {
    count = seed % 20 + 1
    size = Sim.below(count) + 1
    unit = one_of(["oz", "lb", "g", "cups", "fl oz", "", "cans", "slices", "dozen"])
    pair = "{count}{one_of(["-", " - ", "–"])}{size} {unit}"
    pattern = one_of([
      "# cheddar",
      "About # salmon fillets",
      "# bags rice",
      "Sauce: # cheddar, grated",
      "cheddar, #",
      "cheddar (#)",
      "2 boxes (#) cheddar",
      "2 x # cheddar",
      "1 {unit} cheddar, plus #",
      "1 {unit} # cheddar",
      "{count * size} {unit}/# cheddar",
      "{count * size} {unit} cheddar (#)",
    ])
    line = pattern.replace("#", pair)
    if count <= 12 and unit is "oz" | "lb" | "g" | "cups" | "fl oz" {
      expect (line, summary(line)) == (line, summary(pattern.replace("#", "{count * size} {unit}")))
    } else {
      expect (line, is_flagged(readings([line])[0])) == (line, true)
    }
  }
}

expect parts(each("two 1/2 lb steaks", "2 half-pound steaks", "Two - 1/2 lb steaks"))
  == "1 lb | steaks"

test "a hyphen between a count and a size buys every can" {
  expect bought(planned(["4-15 oz cans black beans", "2 - 6 oz cans tomato paste"]))
    == ["black beans: 4 × 15 oz can, $4.36", "tomato paste: 2 × 6 oz can, $1.98"]
}

test "any count and size are covered with a hyphen between them, and a range stays a range" (
  count: Count,
  size: Count,
  home: Household,
) {
  dash = one_of(["-", " - ", " – "])
  both = "{count}{dash}{size}{one_of([" oz", "oz.", "-ounce"])}"
  containers = one_of(["cans", "blocks", "boxes", "large bags", "pkgs."])
  line = one_of(["{both} {containers} cheddar", "cheddar, {both} {containers}"])
  expect_covered(line, F64(count * size), :oz, "cheddar", home)
  if size >= 2 * count {
    expect_covered("{both} pkg cheddar", F64(count * size), :oz, "cheddar", home)
  }

  if count <= 6 {
    expect_covered("{both} salmon fillets, skinned", F64(count * size), :oz, "salmon", home)
  }

  range = "{count}{dash}{count + 1}"
  (other, ounces) = one_of([
    ("{range} oz cheddar", count + 1),
    ("{range} oz block cheddar", count + 1),
    ("{size} {range} oz blocks cheddar", size * (count + 1)),
    ("{size} ({range} oz) blocks cheddar", size * (count + 1)),
    ("{range} {size}-oz blocks cheddar", size * (count + 1)),
    ("{count}-1/2 oz blocks cheddar, plus 1/2 oz", count + 1),
  ])
  expect_covered(other, F64(ounces), :oz, "cheddar", home)
  expect_covered("{range} lb salmon fillets", F64(count + 1), :lb, "salmon", home)
}

test "the pantry and the store take a hyphen as a range only if it rises" (first: u8, second: u8) {
  (low, high) = (Int(first) % 4 + 1, Int(second) % 4 + 1)
  typed = "{low}-{high} {each("oz", "")}"
  if high > low {
    expect read_amount(typed, end: :smaller).grains == low * read_amount(typed).unit.grains
  } else {
    expect read_amount(typed, end: :smaller) fails ReadError.no_amount
  }
}

test "a hyphen before a number that's no larger joins a count to a size" with test_tabs {
  tab = open("list", sample_store())
  expect plan_recipe(tab, ["8-6 oz salmon fillets", "4-4 oz chicken thighs"]) == []
  expect groceries(tab)
    == ["chicken thighs | 1 × 1½ lb pack | $5.49", "salmon | 4 × 12 oz pack | $35.96"]
  expect total(tab) == "$41.45"
}
