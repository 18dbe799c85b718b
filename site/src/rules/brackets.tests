// A size in brackets, as in "2 cans beans (15 oz)".
import sim { one_of }
import ./helpers { bought }
import ./reading_helpers { Count, Household, expect_covered, parts, planned }

test "containers of a stated size count as what's in them" {
  line = each("2 (15 oz) cans beans, drained", "2 15-ounce cans of beans", "2 cans (15 oz) beans")
  expect parts(line) == "30 oz | beans"
  expect parts("4 (6 oz) salmon fillets") == "24 oz | salmon fillets"
  expect parts("2 cans beans") == "2 cans | beans"
}

test "brackets that aren't a container's size leave the amount alone" {
  expect parts(
    each(
      "2 cans beans (1 cup for the top)",
      "2 cans beans (1 drained)",
      "2 cans beans (1 can drained)",
    )
  ) == "2 cans | beans"
  expect parts(each("2 avocados (6 oz each)", "2 (about 1 lb) avocados")) == "2 | avocados"
  expect parts("2 (15 oz) cans beans (425 g)") == "30 oz | beans"
  expect parts("chicken (2 lb), 1-inch cubes") == "2 lb | chicken"
}

expect parts(each("2 packs (10) tortillas", "2 bags tortillas (10 count)")) == "20 | tortillas"

expect parts("6 packs (6 count) pitas") == "36 | pitas"

expect parts(each("a dozen (12) eggs", "twelve (12) eggs")) == "12 | eggs"

expect parts("two (2) cans beans") == "2 cans | beans"

expect parts("1 can tomatoes (28 oz with juices)") == "28 oz | tomatoes"

expect parts("1 lb brick cheese") == "1 lb | brick cheese"

test "a size in brackets is bought, after the name or after a box" {
  line = each("1 can diced tomatoes (28 oz)", "2 cans diced tomatoes (28 oz total)")
  expect bought(planned([line])) == ["diced tomatoes: 2 × 14½ oz can, $2.38"]
  expect bought(planned(["2 cans diced tomatoes (28 oz each)"]))
    == ["diced tomatoes: 4 × 14½ oz can, $4.76"]
  expect bought(planned(["1 box (16 oz) spaghetti"])) == ["spaghetti: 1 × 1 lb box, $1.49"]
}

test "any container's size is covered, wherever its brackets stand" (
  count: Count,
  size: Count,
  is_total: Bool,
  home: Household,
) {
  container = one_of([
    "can", "cans", "tins", "jars", "box", "boxes", "bags", "large bags", "bottles", "cartons",
    "blocks", "packages", "packets", "pkg.", "tubs", "containers", "pouches",
  ])
  ounces = "{size}{one_of([" oz", "-ounce", "oz.", " ounces"])}"
  inside = if is_total {
    one_of(["{ounces} total", "about {ounces} in total", "total {ounces}", "{ounces}, total"])
  } else {
    one_of([ounces, "{ounces} each", "about {ounces}", "{ounces}, grated", "sharp, {ounces}"])
  }

  note = one_of(["({inside})", "[{inside}]"])
  line = one_of([
    "{count} {note} {container} cheddar",
    "{count} {container} {note} of cheddar",
    "{count} {container} cheddar {note}",
    "{count} {container} of cheddar{note}, grated",
    "{count} {container} cheddar (sharp), grated {note}",
    "cheddar: {count} {container} {note}",
    "cheddar, {count} {note} {container}",
    "cheddar {note}, {count} {container}",
  ])
  expect_covered(line, F64(if is_total { size } else { count * size }), :oz, "cheddar", home)
}

test "two cans that come to about three cups are two cans" {
  line = each("2 cans black beans (about 3 cups)", "2 cans black beans (1 1/2 cups)")
  expect bought(planned([line])) == ["black beans: 2 × 15 oz can, $2.18"]
  expect bought(planned(["2 cartons chicken broth (4 cups)"]))
    == ["chicken broth: 2 × 1 quart carton, $4.98"]
}

// A can of black beans is 24 tbsp in the sample store. Eighths of it are exact as floats.
test "cups or spoons after the name restate the cans if they're near, and else are each can's" (
  count: Count,
  percent: u8,
  home: Household,
) {
  tbsp = 3 * max(8 * count * Int(percent) / 100, 1)
  volume = one_of(["{tbsp} tbsp", "about {3 * tbsp} tsp", "{tbsp}/16 cups", "{tbsp} T drained"])
  is_near = 100 * (tbsp - 24 * count).abs() <= 34 * 24 * count
  (as_each, as_total) = (F64(count * tbsp) / 24.0, F64(tbsp) / 24.0)
  plain = if is_near { F64(count) } else { as_each }

  (line, cans) = one_of([
    ("{count} cans black beans ({volume})", plain),
    ("Filling: {count} large tins of black beans, rinsed [{volume}]", plain),
    ("{count} cans (low salt) black beans ({volume})", plain),
    ("black beans, {count} cans ({volume})", plain),
    ("black beans ({volume}): {count} cans", plain),
    ("{count} cans ({volume}) black beans", as_each),
    ("{count} ({volume}) cans black beans", as_each),
    ("{count} cans black beans ({volume}{one_of([" each", ", each", " per can"])})", as_each),
    ("{count} cans black beans ({volume}{one_of([" total", ", total"])})", as_total),
    ("{count} cans black beans ({tbsp}/2 fl oz)", as_each),
    ("{count} bags black beans ({volume})", as_each),
  ])
  expect_covered(line, cans, :can, "black beans", home)
}

test "cans that are restated in cups can have a size too, or another can after a plus" {
  line = each(
    "3 cans black beans (4 1/2 cups, 1 liter)",
    "3 cans black beans (about 4 cups, 15 oz each)",
    "3 cans black beans (about 4 cups) (15 oz)",
    "3 (15 oz) cans black beans (about 5 cups)",
    "1 can black beans (1 1/2 cups), plus 2 cans (about 3 cups)",
  )
  expect bought(planned([line])) == ["black beans: 3 × 15 oz can, $3.27"]
}

// The store's count is of onions, and says nothing of a bag.
expect bought(planned(["2 bags onions (2 cups)"])) == ["onions: 1 × 3 lb bag, $3.49"]
