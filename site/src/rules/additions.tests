// More after a plus, as in "2 cups cheddar, plus 1 cup for topping".
import sim { one_of }
import ./helpers { bought }
import ./reading_helpers { Count, Household, expect_covered, left_over, parts, planned }

test "a plus can stand before the name, or add another container" {
  expect parts(each("1 cup (240 ml) + 2 tbsp milk", "1 cup (plus 2 tbsp) milk")) == "1⅛ cups | milk"
  expect parts("1 cup milk, plus more (plus 1 cup)") == "2 cups | milk"
  expect parts("2 eggs, plus 1 for the glaze") == "3 | eggs"
  expect parts("1 can beans (28 oz), plus 1 can (14 oz)") == "42 oz | beans"
  expect parts("2 boxes pasta (24 oz total), plus 1 more box") == "36 oz | pasta"
}

test "a plus doesn't always add" {
  expect parts("2 onions, plus 1 bag") == "2 | onions"
  expect parts("10 tbsp butter (1 stick plus 2 tbsp)") == "10 tbsp | butter"
  expect parts("salt + pepper, 1 tsp") == "1 tsp | salt + pepper"
}

expect parts("1 cup milk plus an egg") == "1 cup | milk plus an egg"

test "an adjective after a plus or a colon can still be followed by a remark" {
  expect parts("1 cup lard, plus 1 cup cold, cut up") == "2 cups | lard"
  expect parts("lard: 2 cups cold, cut up") == "2 cups | lard"
}

test "an amount after plus is bought, and plus more adds nothing" {
  kitchen = planned(["2 cups cheddar, plus 1 cup for topping"])
  expect bought(kitchen) == ["cheddar: 1 × 1 lb block, $4.99"] and left_over(kitchen) == ["4 oz"]
  expect bought(planned(["2 cups cheddar, plus more for topping"]))
    == ["cheddar: 1 × 8 oz block, $2.79"]
}

type Addition = cups(Count) | spoons(Count) | more | other_unit | other_ingredient

test "every amount after a plus is covered, if it's of the same ingredient and kind of unit" (
  first: Count,
  additions: List<Addition>,
  home: Household,
) {
  var line =
    one_of(["{first} cups cheddar", "cheddar: {first} cups", "{first} cups cheddar, grated"])
  var cups = F64(first)
  for addition in additions.first_items(3) {
    purpose = one_of([
      "",
      " for topping",
      " more",
      " extra to serve",
      ", shredded",
      " grated cheddar cheese",
      " of cheddar for the eggs",
    ])
    words: Text = match addition {
      :cups(count) => "{one_of(["", "about ", "an extra ", "another "])}{count} cups{purpose}"
      :spoons(count) => "{count} tbsp{purpose}"
      :more => "{one_of(["more", "extra", "a little more"])}{purpose}"
      :other_unit => "4 oz{purpose}"
      :other_ingredient => "1 cup {one_of(["Parmesan", "Gruyère for topping", "cheddar crackers"])}"
    }

    plus = one_of(["plus ", "+ ", "+"])
    line.add(one_of([", {plus}{words}", " {plus}{words}", "; {plus}{words}", " ({plus}{words})"]))
    if addition is :cups(count) { cups += F64(count) }
    if addition is :spoons(count) { cups += F64(count) / 16.0 }
  }

  expect_covered(line, 4.0 * cups, :oz, "cheddar", home)
}
