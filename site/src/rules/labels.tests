// Words before a colon, as in "For the sauce: 2 cups milk".
import sim { one_of }
import ./helpers { bought }
import ./reading_helpers { Count, Household, expect_covered, parts, planned }

test "the words before a colon are the name, if no other follows" {
  expect parts(each("farro: 2 cups, rinsed", "farro: 2 cups cooked", "Salad: farro: 2 cups"))
    == "2 cups | farro"
  expect parts(each("leeks: 2 large, sliced", "leeks: 2 for the stock")) == "2 | leeks"
  expect parts(each("tofu: 14 oz firm", "tofu: 14 oz smoked")) == "14 oz | tofu"
  expect parts("1 cup ale: 1 bottle is plenty") == "1 cup | ale: 1 bottle is plenty"
}

test "what follows a label is bought, and the label isn't" {
  expect bought(planned([
    "For the sauce: 2 cups milk",
    "Optional: 1 avocado",
    "rice: 2 cups, rinsed",
  ]))
    == ["milk: 1 × 1 quart carton, $1.79", "avocados: 1 loose, $1.19", "rice: 1 × 2 lb bag, $2.49"]
}

test "a line is covered under any label, but a product before a colon isn't a label" (
  count: Count,
  home: Household,
) {
  label = one_of([
    "For the sauce", "Optional", "For the rice", "Cheese", "Step 2", "Topping (optional)",
    "A quick topping", "Oil + cheese, to finish", "To serve: optional",
  ])
  line = one_of([
    "{count} oz cheddar",
    "{count} (1 oz) bags of cheddar, grated",
    "cheddar, {count} oz",
    "cheddar: {count} oz",
    "{count} oz cheddar, plus more (note: 2 cups milk will do)",
  ])
  expect_covered("{label}{one_of([": ", ":", " : "])}{line}", F64(count), :oz, "cheddar", home)

  remark = one_of(["", ", grated", " sharp", " of any hard cheese"])
  expect_covered(
    "{one_of(["cheddar", "Grated cheddar cheese (aged)"])}: {count} oz{remark}",
    F64(count),
    :oz,
    "cheddar",
    home,
  )
}
